// The laws that take several calls to state. This file is only here for its proofs.
import ./delay { Arrivals, Delay, Gap, brings, tips, worst_delay }
import ./history { Bucket, Entry, History, Part, are_ascending }
import ./errorbudget { Alert, Interval, Objective, Rate, Rule, Spacing, Tracker, Verdict }
import ./objective { end_of_time }
import ./restore {
  are_acceptable, are_written_as, keeps_all_from, kept_total, splits_nothing, still_counts,
}
import ./snapshot { Snapshot }
import ./traffic {
  Report, Traffic, fail_evenly, failed, filled_is_steady, happened, spaced_is_steady,
}

// The interval that a refusal offers is accepted, whatever has been recorded in the meantime.
pub fn offer_is_accepted(
  take earlier: Tracker<Int>,
  take later: Tracker<Int>,
  interval: Interval,
) -> Bool {
  require later.objective == earlier.objective
  require interval.end.micros() + earlier.objective.bucket.micros() <= end_of_time

  claim result

  earlier.add_maintenance(interval) catch refusal {
    if refusal is :splits_bucket(wider) {
      later.add_maintenance(wider) catch _ { return false }
    }
  }

  true
}

// Whatever `now` a call is given, it can't cost more history than a real pause of `max_pause`
// would. If `time` would still be in the period after such a pause, then no outcome from then on is
// lost, and none becomes too old to report.
pub fn wrong_clock_keeps_history(
  edit tracker: Tracker<Int>,
  outcome: Int,
  at: Moment,
  now: Moment,
  time: Moment,
) {
  proved require tracker.trusted_time is some(trusted)
    and tracker.objective.max_pause is some(max_pause)
    and tracker.maintenance.uptime(trusted, time + tracker.objective.period) > max_pause.micros()

  claim every entry in (old tracker).history.entries {
    entry.at < time or tracker.history.entries.has(entry)
  }

  claim tracker.history.kept_from
    <= max((old tracker).history.kept_from, tracker.objective.bucket_at(time))

  _ = tracker.record(outcome, at, now) catch _ {}
}

// A caller who doesn't pause isn't told that the clock has jumped. Once an outcome is accepted
// outside maintenance, whatever the judge says of it, a call within `max_pause` of that one is
// believed.
pub fn no_pause_is_no_jump(
  edit tracker: Tracker<Int>,
  outcome: Int,
  at: Moment,
  now: Moment,
  next_outcome: Int,
  next_at: Moment,
  next_now: Moment,
) -> Bool {
  proved require tracker.objective.max_pause is some(max_pause) and next_now - now <= max_pause

  claim result

  recorded = tracker.record(outcome, at, now) catch _ { return true }
  if recorded == :in_maintenance { return true }
  _ = tracker.record(next_outcome, next_at, next_now) catch refusal {
    return refusal != :clock_jumped
  }

  true
}

// An outcome that's recorded by a clock up to `max_pause` ahead of `now` silences no rule at `now`.
// The tracker is left as this requires, so the same goes for any number of them.
pub fn fast_clock_silences_no_rule(
  edit tracker: Tracker<Int>,
  outcome: Int,
  at: Moment,
  clock: Moment,
  now: Moment,
) -> List<Alert> {
  proved require forgot_in_time(tracker.history, tracker.objective, now)
  proved require tracker.objective.max_pause is some(max_pause) and clock - now <= max_pause

  claim forgot_in_time(tracker.history, tracker.objective, now)
  claim misses_no_rule(result, tracker, now)

  _ = tracker.record(outcome, at, clock) catch _ {}
  tracker.alerts(now)
}

// Nor does restoring replicas that have had such clocks.
pub fn fast_replica_silences_no_rule(
  replicas: [Tracker<Int>],
  sources: [Text],
  like: Tracker<Int>,
  now: Moment,
) -> Tracker<Int>? {
  require sources.size == replicas.size
  proved require like.objective.max_pause is not none
  proved require every replica in replicas { forgot_in_time(replica.history, like.objective, now) }

  claim if result is some(whole) { forgot_in_time(whole.history, whole.objective, now) }
  claim if result is some(whole) and whole.alerts(now) returns alerts {
    misses_no_rule(alerts, whole, now)
  }

  replicas_add_up(replicas, sources, like, now, Part { from: 0, to: 0, only_failures: false })
}

// Whether it has forgotten no more than a clock that's `max_pause` ahead of `now` would have it
// forget. A new tracker has forgotten nothing, and only `record` and `restore` ever do.
pub spec fn forgot_in_time(history: History, objective: Objective, now: Moment) -> Bool {
  objective.bucket > 0s
    and objective.max_pause is some(max_pause)
    and history.kept_from <= objective.period_start(now + max_pause)
}

// Whether each rule has all of its long window, and is among the alerts if the counts call for it.
pub spec fn misses_no_rule(alerts: [Alert], tracker: Tracker<Int>, now: Moment) -> Bool {
  every rule in tracker.objective.rules {
    is_due = tracker.exceeds(rule.long, rule.threshold, now)
      and tracker.exceeds(rule.short, rule.threshold, now)
      and tracker.failures_in(rule.long, now) >= rule.min_failures
    tracker.history.kept_from <= tracker.objective.window_start(rule.long, now)
      and (not is_due or alerts.map(alert => alert.rule).has(rule))
  }
}

// Records those of an incident's `outcomes` that have arrived by `now`, in the order of `reports`,
// and then asks for the alerts. A rule is firing at every moment from `check_every` before its
// stated delay is up, for as long as the incident goes on. So one of the caller's checks sees it in
// time.
pub fn incident_is_detected(
  before: Tracker<Int>,
  index: Size,
  rate: Rate,
  check_every: Spacing,
  said: Arrivals,
  traffic: Traffic,
  outcomes: [Report],
  reports: [Report],
  onset: Moment,
  now: Moment,
) -> List<Alert> {
  spec objective = before.objective
  spec bucket = objective.bucket.micros()
  spec to = objective.settled_until(now)

  proved require index < objective.rules.size

  spec first = objective.window_start(objective.rules[index].long, now)

  proved require stated(before, index, rate, check_every, said) is :within(delay)
    and now.micros() >= onset.micros() + delay.micros() - check_every.micros()

  // The clock hasn't stepped back, and there's been no maintenance since the onset.
  proved require before.history.kept_from <= first
  proved require every time: Moment {
    time < onset or time >= now or not before.maintenance.lists(time)
  }

  // The reports are all of the long window's traffic. Each takes at most `lateness` to arrive, or
  // has arrived anyway.
  proved require before.history.outcomes_in(first, to) == 0 and is_permutation(reports, outcomes)
  proved require every report in reports {
    is_on_time(report, objective.lateness, now)
      and before.judge(report.outcome) == verdict_of(report)
  }

  // Outcomes are evenly spaced and as frequent as the caller said, or else every bucket is alike.
  proved require match traffic.arrivals {
    :spaced(gap) => said == traffic.arrivals
      and traffic.comes_every(gap)
      and traffic.spaces(outcomes, onset.micros(), to * bucket)
      and fail_evenly(outcomes, rate.units, onset.micros())
    :ideal =>
      traffic.per == bucket and traffic.fills(outcomes, rate.units, onset.micros(), first, to)
  }

  // Even buckets that are alike can't bring a minimum in time if they're thinner than the caller
  // said.
  proved require if objective.rules[index].min_failures > 1 and said is :spaced(gap) {
    traffic.comes_every(gap)
  }

  claim result.map(alert => alert.rule).has(objective.rules[index])

  var tracker = copy before
  record_all(edit tracker, reports, now)
  prove every from in first..to {
    traffic.limits((to - from) * bucket, tracker.history.outcomes_in(from, to))
      and (from * bucket < onset.micros()
        or traffic.fails_at(
          rate.units,
          (to - from) * bucket,
          tracker.history.failures_in(from, to),
        ))
      and if traffic.arrivals is :ideal and rate > 0 and from * bucket >= onset.micros() {
        tracker.history.failures_in(from, to) >= to - from
      }
  } by {
    mul_monotonic(from, to, bucket)
    prove before.history.outcomes_in(from, to) == 0
    prove before.history.failures_in(from, to) == 0
    counts_follow_outcomes(before, reports, outcomes, onset, now, from)
    if traffic.arrivals is :spaced(_) {
      spaced_is_steady(traffic, outcomes, rate.units, onset.micros(), from * bucket, to * bucket)
    } else {
      filled_is_steady(traffic, outcomes, rate.units, onset.micros(), from, to)
    }

    mul_monotonic(
      tracker.history.outcomes_in(from, to),
      happened(outcomes, from * bucket, to * bucket),
      traffic.per,
    )
    prove from * bucket < onset.micros()
      or tracker.history.failures_in(from, to) == failed(outcomes, from * bucket, to * bucket)
  }

  proof delays_are_met(tracker, index, rate, check_every, said, traffic, onset, now)
  tracker.alerts(now)
}

// What a caller is told of a rule.
fn stated(
  tracker: Tracker<Int>,
  index: Size,
  rate: Rate,
  check_every: Spacing,
  said: Arrivals,
) -> Delay {
  require index < tracker.objective.rules.size

  match said {
    :spaced(gap) => tracker.detection_delays(rate, check_every, gap)[index].delay
    :ideal => tracker.ideal_detection_delays(rate, check_every)[index].delay
  }
}

spec fn is_on_time(report: Report, lateness: Duration, now: Moment) -> Bool {
  report.at <= report.recorded
    and (report.recorded - report.at <= lateness or report.recorded <= now)
}

spec fn verdict_of(report: Report) -> Verdict {
  if report.is_failure { :bad } else { :good }
}

// Whether a report has arrived, is in the buckets from..to, and is outside maintenance.
spec fn counts_in(tracker: Tracker<Int>, report: Report, from: Int, to: Int, now: Moment) -> Bool {
  report.recorded <= now
    and from <= tracker.objective.bucket_at(report.at) < to
    and not tracker.maintenance.lists(report.at)
}

// In whatever order reports come, each one that has arrived counts once, if it's in the period and
// outside maintenance. The clock is right here, so a pause that's taken for a jump is confirmed.
fn record_all(edit tracker: Tracker<Int>, reports: [Report], now: Moment) {
  proved require every report in reports {
    report.at <= report.recorded and tracker.judge(report.outcome) == verdict_of(report)
  }

  claim has_added(old tracker, tracker, reports, now)

  for index, report in reports {
    invariant has_added(old tracker, tracker, reports[..index], now)

    if report.recorded > now { continue }
    _ = tracker.record(report.outcome, report.at, report.recorded) catch refusal {
      if refusal == :clock_jumped {
        tracker.confirm_time(report.recorded)
        _ = tracker.record(report.outcome, report.at, report.recorded) catch _ {}
      }
    }
  }
}

spec fn has_added(
  before: Tracker<Int>,
  after: Tracker<Int>,
  reports: [Report],
  now: Moment,
) -> Bool {
  objective = before.objective
  oldest = max(before.history.kept_from, objective.period_start(now))
  after.objective == objective
    and identical(after.judge, before.judge)
    and after.history.kept_from <= oldest
    and (every time: Moment {
      objective.bucket_at(time) < oldest
        or after.maintenance.lists(time) == before.maintenance.lists(time)
    })
    and every from: Int {
      every to: Int {
        if from >= oldest {
          after.history.outcomes_in(from, to)
              == before.history.outcomes_in(from, to)
                + reports.count(report => counts_in(before, report, from, to, now))
            and after.history.failures_in(from, to)
              == before.history.failures_in(from, to) + reports.count(
                report => counts_in(before, report, from, to, now) and report.is_failure
              )
        }
      }
    }
}

// Maintenance before the onset only takes outcomes away, and none of the incident's failures. Nor
// is any of them still on its way, since the windows end `lateness` ago.
proof fn counts_follow_outcomes(
  tracker: Tracker<Int>,
  reports: [Report],
  outcomes: [Report],
  onset: Moment,
  now: Moment,
  from: Int,
) {
  spec bucket = tracker.objective.bucket.micros()
  spec to = tracker.objective.settled_until(now)

  require is_permutation(reports, outcomes)
  require every report in reports { is_on_time(report, tracker.objective.lateness, now) }
  require every time: Moment {
    time < onset or time >= now or not tracker.maintenance.lists(time)
  }

  claim reports.count(report => counts_in(tracker, report, from, to, now))
    <= happened(outcomes, from * bucket, to * bucket)
  claim if from * bucket >= onset.micros() {
    reports.count(report => counts_in(tracker, report, from, to, now) and report.is_failure)
      == failed(outcomes, from * bucket, to * bucket)
  }

  prove every report in reports {
    (from <= tracker.objective.bucket_at(report.at) < to)
      == (from * bucket <= report.at.micros() < to * bucket)
  }

  prove happened(reports, from * bucket, to * bucket)
    == happened(outcomes, from * bucket, to * bucket)
  prove failed(reports, from * bucket, to * bucket) == failed(outcomes, from * bucket, to * bucket)
}

// The same promise, for any tracker whose counts are those of steady traffic.
pub proof fn delays_are_met(
  tracker: Tracker<Int>,
  index: Size,
  rate: Rate,
  check_every: Spacing,
  said: Arrivals,
  traffic: Traffic,
  onset: Moment,
  now: Moment,
) {
  spec objective = tracker.objective
  spec bucket = objective.bucket.micros()
  spec to = objective.settled_until(now)

  require index < objective.rules.size
  require stated(tracker, index, rate, check_every, said) is :within(delay)
    and now.micros() >= onset.micros() + delay.micros() - check_every.micros()

  // Outcomes come at least as often as the caller said, and the clock hasn't stepped back.
  require traffic.is_as_even_as(said)
  require objective.window_start(objective.rules[index].long, now) >= tracker.history.kept_from
  require every from in objective.window_start(objective.rules[index].long, now)..to {
    traffic.limits((to - from) * bucket, tracker.history.outcomes_in(from, to))
      and (from * bucket < onset.micros()
        or traffic.fails_at(
          rate.units,
          (to - from) * bucket,
          tracker.history.failures_in(from, to),
        ))
  }

  // A minimum needs failures and not just a rate, so there has to be enough of any kind of traffic.
  require if objective.rules[index].min_failures > 1 {
    if said is :spaced(gap) {
      traffic.comes_every(gap)
    } else {
      every from in objective.window_start(objective.rules[index].long, now)..to {
        if rate > 0 and from * bucket >= onset.micros() {
          tracker.history.failures_in(from, to) >= to - from
        }
      }
    }
  }

  claim if tracker.alerts(now) returns alerts {
    alerts.map(alert => alert.rule).has(objective.rules[index])
  }

  rule = objective.rules[index]
  prove stated(tracker, index, rate, check_every, said)
    == worst_delay(objective, rule, rate, check_every, said)
  if worst_delay(objective, rule, rate, check_every, said) is :within(delay) {
    waiting = objective.lateness.micros() + check_every.micros()
    failing = (delay.micros() - waiting - bucket) / bucket
    trigger = rule.threshold.units * objective.permitted.units
    long = rule.long / objective.bucket
    short = rule.short / objective.bucket
    prove failing >= 1 and failing * bucket == delay.micros() - waiting - bucket
    prove long * bucket == rule.long.micros() and short * bucket == rule.short.micros()

    // The last `failing` buckets all come after the onset, and they're enough to tip both windows.
    prove (to - failing) * bucket >= onset.micros()
    window_tips(
      tracker.history, traffic, rate.units, trigger, said, bucket, to, failing, short, long, long,
    )
    window_tips(
      tracker.history, traffic, rate.units, trigger, said, bucket, to, failing, short, long, short,
    )

    // They also bring the rule's minimum.
    failures = tracker.history.failures_in(to - failing, to)
    prove failing <= long
    prove tracker.failures_in(rule.long, now) >= failures
    if rule.min_failures > 1 and said is :spaced(gap) {
      counts_bring(traffic, rate.units, rule.min_failures, gap, bucket, failing * bucket, failures)
    }

    prove tracker.failures_in(rule.long, now) >= rule.min_failures
  }
}

// A window of `window` buckets is over the trigger once its last `failing` ones have been failing.
proof fn window_tips(
  history: History,
  traffic: Traffic,
  rate: Int,
  trigger: Int,
  said: Arrivals,
  bucket: Int,
  to: Int,
  failing: Int,
  short: Int,
  long: Int,
  window: Int,
) {
  require rate >= 0, trigger >= 0, bucket > 0, failing >= 1, 1 <= short <= window <= long
  require traffic.is_as_even_as(said)
  require tips(rate * 1_000_000, trigger, said, long * bucket, failing * bucket)
  require tips(rate * 1_000_000, trigger, said, short * bucket, short * bucket)
  require traffic.limits(window * bucket, history.outcomes_in(to - window, to))
  require traffic.fails_at(
    rate,
    min(failing, window) * bucket,
    history.failures_in(to - min(failing, window), to),
  )

  claim history.failures_in(to - window, to) * 1_000_000_000_000_000
    > history.outcomes_in(to - window, to) * trigger

  part = min(failing, window)

  counts_tip(
    traffic,
    rate,
    trigger,
    said,
    window * bucket,
    part * bucket,
    history.outcomes_in(to - window, to),
    history.failures_in(to - part, to),
  )
}

// The margin in `tips` makes up for the slack in the counts.
proof fn counts_tip(
  traffic: Traffic,
  rate: Int,
  trigger: Int,
  said: Arrivals,
  window: Int,
  failing: Int,
  outcomes: Int,
  failures: Int,
) {
  require rate >= 0, trigger >= 0
  require traffic.is_as_even_as(said)
  require tips(rate * 1_000_000, trigger, said, window, failing)
  require traffic.limits(window, outcomes), traffic.fails_at(rate, failing, failures)

  claim failures * 1_000_000_000_000_000 > outcomes * trigger

  mul_monotonic((outcomes - traffic.slack()) * traffic.per, traffic.outcomes * window, trigger)
  spare = rate * 1_000_000 * failing - trigger * window
  one_of_each = trigger + rate * 1_000_000 + 1_000_000_000_000_000
  if traffic.arrivals is :ideal {
    prove spare > 0
    prove traffic.outcomes * spare > 0
  } else if said is :spaced(gap) {
    mul_monotonic(traffic.per, traffic.outcomes * gap.micros(), one_of_each)
    prove traffic.outcomes * spare > traffic.per * one_of_each
  }

  prove failures * 1_000_000_000_000_000 * traffic.per > outcomes * trigger * traffic.per
}

// So does the one in `brings`.
proof fn counts_bring(
  traffic: Traffic,
  rate: Int,
  minimum: Int,
  gap: Gap,
  bucket: Int,
  failing: Int,
  failures: Int,
) {
  require rate >= 0, minimum >= 1
  require traffic.comes_every(gap)
  require brings(rate * 1_000_000, minimum, :spaced(gap), bucket, failing)
  require traffic.fails_at(rate, failing, failures)

  claim failures >= minimum

  mul_monotonic(traffic.per, traffic.outcomes * gap.micros(), minimum * 1_000_000_000 + rate)
}

// A tracker's own snapshot is accepted, whatever clocks it has seen, and brings back all that the
// tracker holds.
pub fn restart_changes_nothing(tracker: Tracker<Int>, source: Str, now: Moment) -> Tracker<Int>? {
  proved require tracker.history.all_buckets().sum(bucket => bucket.tally.outcomes) <= 1 << 62

  claim result is some(restarted)
    and restarted.objective == tracker.objective
    and identical(restarted.judge, tracker.judge)
    and restarted.history.all_buckets() == tracker.history.all_buckets()
    and restarted.history.kept_from == tracker.history.kept_from
    and restarted.maintenance.intervals == tracker.maintenance.intervals
    and restarted.trusted_time == tracker.trusted_time

  saved: List<Snapshot> = [tracker.saved_as(source)]
  snapshots: List<List<u8>> = [tracker.snapshot(source)]
  proof tracker.history.buckets.is_ascending_when_valid()
  prove are_written_as(saved, snapshots) and are_acceptable(saved, tracker.objective, now)
  Tracker<Int>.restore(tracker.objective, tracker.judge, snapshots, now) catch _ { return none }
}

// Saves some replicas, and restores them together. Each of their outcomes counts exactly once,
// unless one of them has forgotten its bucket, or has maintenance at its time.
pub fn replicas_add_up(
  replicas: [Tracker<Int>],
  sources: [Text],
  like: Tracker<Int>,
  now: Moment,
  part: Part,
) -> Tracker<Int>? {
  require sources.size == replicas.size

  claim if result is some(whole) {
    whole.history.count(part) == replicas.sum(replica => surviving(replica, replicas, part))
  }

  // It has forgotten only what one of them had.
  claim if result is some(whole) {
    whole.objective == like.objective
      and (whole.history.kept_from == Int.min_value()
        or any replica in replicas { whole.history.kept_from <= replica.history.kept_from })
  }

  var snapshots = List<List<u8>>(), saved = List<Snapshot>()
  for place, replica in replicas {
    invariant saved.size == place and are_written_as(saved, snapshots)

    saved.push(replica.saved_as(sources[place]))
    snapshots.push(replica.snapshot(sources[place]))
  }

  whole = Tracker<Int>.restore(like.objective, like.judge, snapshots, now) catch _ { return none }
  proof snapshots_stand_for(replicas, saved, part, saved.size)
  whole
}

pub spec fn survives(entry: Entry, replicas: [Tracker<Int>]) -> Bool {
  every replica in replicas {
    entry.number >= replica.history.kept_from and not replica.maintenance.lists(entry.at)
  }
}

pub spec fn surviving(replica: Tracker<Int>, replicas: [Tracker<Int>], part: Part) -> Int {
  replica.history.entries.count(entry => part.has(entry) and survives(entry, replicas))
}

// What's kept of the first few snapshots' buckets is what survives of their replicas' outcomes.
proof fn snapshots_stand_for(replicas: [Tracker<Int>], saved: [Snapshot], part: Part, count: Int) {
  require saved.size == replicas.size, 0 <= count <= saved.size, splits_nothing(saved)
  require every index, one in saved { replicas[index].is_saved_in(one) }

  claim kept_total(saved[..count].flat_map(snapshot => snapshot.buckets), saved, part)
    == replicas[..count].sum(replica => surviving(replica, replicas, part))

  if count > 0 {
    snapshots_stand_for(replicas, saved, part, count - 1)
    snapshot_stands_for(replicas, saved, part, count - 1)
  }
}

proof fn snapshot_stands_for(replicas: [Tracker<Int>], saved: [Snapshot], part: Part, place: Int) {
  require saved.size == replicas.size, 0 <= place < saved.size, splits_nothing(saved)
  require every index, one in saved { replicas[index].is_saved_in(one) }

  claim kept_total(saved[place].buckets, saved, part) == surviving(replicas[place], replicas, part)

  buckets = saved[place].buckets
  history = replicas[place].history
  prove replicas[place].is_saved_in(saved[place])
  history.buckets.is_ascending_when_valid()
  prove every entry in history.entries {
    survives(entry, replicas) == still_counts(saved, entry.number, entry.at)
  }

  prove every entry in history.entries { not saved[place].lists(entry.at) }
  prove every bucket in buckets { bucket.sums_up(history.entries) }
  prove every entry in history.entries { has_number(buckets, entry.number) }
  buckets_stand_for(buckets, history.entries, saved, part)
}

spec fn has_number(buckets: [Bucket], number: Int) -> Bool {
  any bucket in buckets { bucket.number == number }
}

proof fn buckets_stand_for(buckets: [Bucket], entries: [Entry], saved: [Snapshot], part: Part) {
  require are_ascending(buckets)
  require every bucket in buckets { bucket.sums_up(entries) }
  require every bucket in buckets { shares_one_fate(bucket, entries, saved) }

  claim kept_total(buckets, saved, part) == entries.count(
    entry => has_number(buckets, entry.number)
      and part.has(entry)
      and still_counts(saved, entry.number, entry.at)
  )

  if buckets.last() is some(last) {
    earlier = buckets[..buckets.size - 1]
    buckets_stand_for(earlier, entries, saved, part)
    bucket_stands_for(last, entries, saved, part)
    prove kept_total(buckets, saved, part)
      == kept_total(earlier, saved, part) + kept_total([last], saved, part)
    prove not has_number(earlier, last.number)
    prove every entry in entries {
      has_number(buckets, entry.number)
        == (has_number(earlier, entry.number) or entry.number == last.number)
    }
  }
}

spec fn shares_one_fate(bucket: Bucket, entries: [Entry], saved: [Snapshot]) -> Bool {
  every entry in entries {
    entry.number != bucket.number
      or still_counts(saved, entry.number, entry.at)
        == still_counts(saved, bucket.number, bucket.earliest)
  }
}

proof fn bucket_stands_for(bucket: Bucket, entries: [Entry], saved: [Snapshot], part: Part) {
  require bucket.sums_up(entries), shares_one_fate(bucket, entries, saved)

  claim kept_total([bucket], saved, part) == entries.count(
    entry => entry.number == bucket.number
      and part.has(entry)
      and still_counts(saved, entry.number, entry.at)
  )
}
