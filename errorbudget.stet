// Tracks the error budget of an objective, and alerts when it burns too fast.
//
// A Tracker never reads a clock. Each call that depends on the time takes it as `now`.

pub module

must only panic explicitly

import ./calendar { Calendar }
import ./delay { Arrivals }
import ./forecast
import ./history { Bucket, Entry, History }
import ./objective as objectives { end_of_time }
import ./outlook { Outlook }
import ./restore
import ./snapshot { Snapshot }
import ./tally { Tally }

pub type Rate = objectives.Rate
pub type Burn = objectives.Burn
pub type Rule = objectives.Rule
pub type Objective = objectives.Objective
pub type InvalidObjective = objectives.InvalidObjective
pub type Interval = calendar.Interval
pub type Forecast = forecast.Forecast
pub type Spacing = delay.Spacing
pub type Gap = delay.Gap
pub type Delay = delay.Delay
pub type BadSnapshot = restore.BadSnapshot

// What a judge says of an outcome. One that's `ignored` counts neither way.
pub type Verdict = good | bad | ignored

// What became of an outcome.
pub type Recorded = counted | ignored | in_maintenance

// Why an outcome was refused.
pub type BadTimestamp = in_future | clock_jumped | too_old

BadTimestamp is Shown {
  fn text(self) -> Text {
    match self {
      :in_future => "the outcome's time is later than now"
      :clock_jumped => "now is more than max_pause after the trusted time: if the clock is right, call confirm_time"
      :too_old => "the outcome's time has already left the period"
    }
  }
}

// Why maintenance was refused. `splits_bucket` holds the same interval, widened to whole buckets.
pub type BadMaintenance = ends_before_start | splits_bucket(Interval)

BadMaintenance is Shown {
  fn text(self) -> Text {
    match self {
      :ends_before_start => "the maintenance ends before it starts"
      :splits_bucket(wider) => "the maintenance covers part of a bucket's counted outcomes: try {wider.start} to {wider.end}"
    }
  }
}

pub data Budget {
  since: Moment,  // Outcomes from this time on are included.
  outcomes: Int,
  failures: Int,
  // How many more of the outcomes could have failed. Below 0 if overspent.
  remaining_failures: Int,
  remaining_share: F64,  // 1 if nothing has failed, 0 if it's all spent, and below 0 if overspent.
}

// A rule that's firing, and how fast its windows burn, as multiples of the permitted rate.
pub data Alert { rule: Rule, long_burn: F64, short_burn: F64 }

// A rule, and the longest that it can take to be seen firing.
pub data Detection { rule: Rule, delay: Delay }

// Tracks one objective, for outcomes of the user's own type.
//
// An importer's release checks these methods again for its type, and has to prove their guards
// without the claims below. So what they call asks for a sound objective by `proved require`, and
// never by `require` (slow/importer.sh).
pub type Tracker<Outcome> {
  pub readonly objective: Objective,
  internal readonly judge: fn(Outcome) -> Verdict,
  internal readonly history: History,
  internal readonly maintenance: Calendar,
  // The objective's `max_pause` is measured from here.
  internal readonly trusted_time: Moment? = none,
}
  claim @objective.is_valid()

  // Each counted outcome is in the bucket of its own time, and none is in maintenance.
  claim @history.follows(@objective, @maintenance)

  // It holds at most a period's buckets, and the one that's open.
  claim @history.ends_by(@history.kept_from + @objective.period / @objective.bucket)
  claim @history.buckets.size <= @objective.period / @objective.bucket + 1

  // It holds no maintenance that ended before those buckets.
  claim @maintenance.ends_after(@objective.start_of(@history.kept_from))

pub fn Tracker.new(
  take objective: Objective,
  take judge: fn(Outcome) -> Verdict,
) -> Tracker<Outcome> fails InvalidObjective {
  claim succeeds == (old objective).is_valid()
  claim if succeeds {
    result.objective == old objective
      and result.history.buckets.size == 0
      and result.history.entries.size == 0
      and result.maintenance.intervals.size == 0
      and result.trusted_time is none
  }

  // It uses the caller's judge, and has forgotten nothing, so it accepts any outcome in the period.
  claim if succeeds {
    identical(result.judge, old judge) and result.history.kept_from == Int.min_value()
  }

  objective.check()
  Tracker { objective, judge, history: History.new(), maintenance: Calendar.new() }
}

// All that the tracker has counted and been told, as bytes to store or send. `source` names whose
// outcomes they are.
pub fn Tracker.snapshot(self, source: Str) -> List<u8> {
  claim if @saved_as(source) returns saved { saved.is_written_as(result) }

  @saved_as(source).encode()
}

internal fn Tracker.saved_as(self, source: Str) -> Snapshot {
  claim result.is_valid() and @is_saved_in(result)

  Snapshot {
    source,
    bucket: @objective.bucket,
    period: @objective.period,
    kept_from: @history.kept_from,
    trusted_time: @trusted_time,
    maintenance: @maintenance.intervals,
    buckets: @history.buckets.values(),
  }
}

// A tracker with the outcomes and the maintenance of all these snapshots. One snapshot is a
// restart, and several are a whole service. Only the objective's bucket and period have to be as
// they were.
pub fn Tracker.restore(
  take objective: Objective,
  take judge: fn(Outcome) -> Verdict,
  snapshots: [List<u8>],
  now: Moment,
) -> Tracker<Outcome> fails InvalidObjective | BadSnapshot {
  claim if succeeds {
    result.objective == old objective and identical(result.judge, old judge)
  }

  claim every written: List<Snapshot> {
    if succeeds and restore.are_written_as(written, snapshots) {
      restore.Joined {
        history: result.history,
        maintenance: result.maintenance,
        trusted_time: result.trusted_time,
      }.is_of(written, result.objective, now)
    }
  }

  claim (fails InvalidObjective) == (not (old objective).is_valid())
  claim every written: List<Snapshot> {
    if (old objective).is_valid()
        and restore.are_written_as(written, snapshots)
        and restore.are_acceptable(written, old objective, now) {
      succeeds
    }
  }

  objective.check()
  joined = restore.from_bytes(snapshots, objective, now)
  proof history.size_is_limited(joined.history, objective.period / objective.bucket)
  Tracker {
    objective,
    judge,
    history: joined.history,
    maintenance: joined.maintenance,
    trusted_time: joined.trusted_time,
  }
}

// Judges an outcome that happened at `at`, and counts it there, however late it's reported.
pub fn Tracker.record(edit self, outcome: Outcome, at: Moment, now: Moment) -> ignorable Recorded
    fails BadTimestamp {
  spec is_counted = succeeds and result == :counted
  spec is_ignored = succeeds and result == :ignored
  spec is_jump = old @trusted_time is some(trusted)
    and (old @objective).max_pause is some(max_pause)
    and (old @maintenance).uptime(trusted, now) > max_pause.micros()

  claim fails == (at > now or is_jump or @objective.bucket_at(at) < (old self).oldest_bucket(now))
  claim (fails :in_future) == (at > now)
  claim (fails :clock_jumped) == (at <= now and is_jump)
  claim is_counted
    == (succeeds and not (old @maintenance).lists(at) and @judge(outcome) != :ignored)
  claim is_ignored
    == (succeeds and not (old @maintenance).lists(at) and @judge(outcome) == :ignored)
  claim is_counted or is_ignored or identical(self, old self)
  claim if is_ignored {
    identical(self, Tracker { ..old self, trusted_time: @trusted_time })
  }

  claim @objective == old @objective and identical(@judge, old @judge)
  claim if is_counted { @history.kept_from == (old self).oldest_bucket(now) }
  claim if is_counted or is_ignored {
    @trusted_time
      == if old @trusted_time is some(trusted) and trusted > now { trusted } else { now }
  }

  // It's counted once, in its own bucket, and no other count in the period changes.
  claim if is_counted {
    @history.entries
      == (old @history.entries).filter(entry => entry.number >= (old self).oldest_bucket(now))
        + [Entry { number: @objective.bucket_at(at), at, is_failure: @judge(outcome) == :bad }]
  }

  claim every from: Int {
    every to: Int {
      if is_counted and from >= (old self).oldest_bucket(now) {
        added = if from <= @objective.bucket_at(at) < to { 1 } else { 0 }
        failed = if @judge(outcome) == :bad { added } else { 0 }
        @history.outcomes_in(from, to) == (old @history).outcomes_in(from, to) + added
          and @history.failures_in(from, to) == (old @history).failures_in(from, to) + failed
      }
    }
  }

  // Maintenance is remembered for as long as an outcome in it could be accepted.
  claim every time: Moment {
    @objective.bucket_at(time) < @history.kept_from
      or @maintenance.lists(time) == (old @maintenance).lists(time)
  }

  claim @maintenance.intervals.size <= (old @maintenance).intervals.size

  // Only `now` moves the period on, so one wrong timestamp can't wipe out the history.
  if at > now { fail :in_future }
  if @has_jumped(now) { fail :clock_jumped }
  bucket = @objective.bucket_at(at)
  oldest = @oldest_bucket(now)
  if bucket < oldest { fail :too_old }
  if @maintenance.has(at) { return :in_maintenance }

  verdict = @judge(outcome)
  @trusted_time = max(@trusted_time else now, now)
  if verdict == :ignored { return :ignored }

  @history.forget_before(oldest)
  @maintenance.forget_before(@objective.start_of(oldest))
  @history.add(bucket, at, is_failure: verdict == :bad)
  proof history.size_is_limited(@history, @objective.period / @objective.bucket)
  :counted
}

// A wrong clock looks just like a real pause, so it's only their length that decides.
fn Tracker.has_jumped(self, now: Moment) -> Bool {
  max_pause = @objective.max_pause else return false
  trusted = @trusted_time else return false
  @maintenance.time_outside(trusted, now) > max_pause
}

// Says that the clock is right. Call it after a real pause that's longer than the objective's
// `max_pause`, or at the start to guard the first outcome.
pub fn Tracker.confirm_time(edit self, now: Moment) {
  claim identical(self, Tracker { ..old self, trusted_time: now })

  @trusted_time = now
}

// Excludes the outcomes in an interval, including those that have already been counted. If that
// can't be done exactly, it fails and changes nothing.
pub fn Tracker.add_maintenance(edit self, interval: Interval) fails BadMaintenance {
  claim succeeds or identical(self, old self)
  claim @objective == old @objective and identical(@judge, old @judge)
  claim @history.kept_from == old @history.kept_from and @trusted_time == old @trusted_time

  // It takes back every outcome in the interval, and no other.
  claim if succeeds {
    @history.entries == (old @history.entries).filter(entry => not interval.has(entry.at))
  }

  claim if succeeds {
    every time: Moment {
      time < @objective.start_of(@history.kept_from)
        or @maintenance.lists(time)
          == ((old @maintenance).lists(time) or interval.start <= time < interval.end)
    }
  }

  claim @maintenance.intervals.size <= (old @maintenance).intervals.size + 1

  // It's refused only if it's backward, or one of its ends falls among a bucket's outcomes.
  claim (fails :ends_before_start) == (interval.end < interval.start)
  claim if fails :splits_bucket(_) {
    (old @history).straddles(interval.start) or (old @history).straddles(interval.end)
  }

  // So it's accepted if it's declared ahead of its outcomes, or again, or in whole buckets.
  spec is_ahead = every entry in old @history.entries { entry.at < interval.start }
  spec is_repeated = every time: Moment { not interval.has(time) or (old @maintenance).lists(time) }
  spec is_whole =
    (old @objective).is_boundary(interval.start) and (old @objective).is_boundary(interval.end)

  claim if interval.start <= interval.end and (is_ahead or is_repeated or is_whole) { succeeds }

  // The offer is whole buckets, unless time ends before the last of them does.
  claim if fails :splits_bucket(wider) {
    0s <= interval.start - wider.start < @objective.bucket
      and 0s <= wider.end - interval.end < @objective.bucket
      and @objective.is_boundary(wider.start)
      and (@objective.is_boundary(wider.end) or wider.end.micros() == end_of_time)
  }

  if interval.end < interval.start { fail :ends_before_start }
  if interval.end == interval.start { return }

  // Its outcomes are forgotten, and no more can be accepted, so it would only take up memory.
  if interval.end <= @objective.start_of(@history.kept_from) { return }

  // A bucket keeps only totals. Keeping it would count outcomes from the maintenance, and dropping
  // it would hide failures from outside it.
  touched =
    @history.between(@objective.bucket_at(interval.start), @objective.bucket_at(interval.end) + 1)
  if touched.any(bucket => splits(interval, bucket, @maintenance)) {
    fail :splits_bucket(widened(interval, @objective.bucket))
  }

  @history.remove_within(interval)
  @maintenance.add(interval)
}

// Whether an interval may hold some of a bucket's outcomes, but not all. There can't be any in
// maintenance that was already known, so declaring the same interval again is harmless.
fn splits(interval: Interval, bucket: Bucket, known: Calendar) -> Bool {
  first = max(interval.start, bucket.earliest)
  last = min(interval.end - 1us, bucket.latest)
  first <= last and not bucket.is_within(interval) and not known.covers(first, last)
}

// The whole buckets that an interval touches.
fn widened(interval: Interval, bucket: Duration) -> Interval {
  proved require bucket > 0s

  Interval { start: interval.start.round_down(bucket), end: interval.end.round_up(bucket) }
}

// The budget for the bucket that `now` is in, and a whole period before that.
pub fn Tracker.budget(self, now: Moment) -> Budget {
  spec end = @objective.bucket_at(now) + 1
  spec allowed = result.failures + result.remaining_failures

  claim result.outcomes == @history.outcomes_in(@oldest_bucket(now), end)
  claim result.failures == @history.failures_in(@oldest_bucket(now), end)
  claim allowed == result.outcomes * @objective.permitted.units / 1_000_000_000

  // `since` divides the outcomes that are in the period from those that have left it.
  claim every entry in @history.entries {
    entry.number >= end or (entry.at >= result.since) == (entry.number >= @oldest_bucket(now))
  }

  oldest = @oldest_bucket(now)
  tally = @history.total(oldest, @objective.bucket_at(now) + 1)
  Budget {
    since: @objective.start_of(oldest),
    outcomes: tally.outcomes,
    failures: tally.failures,
    remaining_failures: tally.allowance(@objective.permitted) - tally.failures,
    remaining_share: 1.0 - tally.burn_rate(@objective.permitted),
  }
}

// When the budget would run out, if outcomes went on as they did in the objective's pace window.
pub fn Tracker.forecast(self, now: Moment) -> Forecast {
  spec end = @objective.settled_until(now)
  spec recent = @history.outcomes_in(end - @objective.pace_window / @objective.bucket, end)

  claim never panics except [Tally.plus]
  claim if @budget(now) returns budget { (result == :overspent) == (budget.remaining_failures < 0) }
  claim (result == :no_recent_traffic) == (result != :overspent and recent == 0)
  claim result.is_true_of(Outlook {
    objective: @objective,
    history: @history,
    maintenance: @maintenance,
    now,
  })

  forecast.project(@objective, @history, @maintenance, now)
}

// The rules that are firing, in the objective's order.
pub fn Tracker.alerts(self, now: Moment) -> List<Alert> {
  claim result.map(alert => alert.rule) == @objective.rules.filter(rule => @should_fire(rule, now))

  // Nobody is alerted while failures in either window are within the permitted rate.
  claim every alert in result {
    @exceeds(alert.rule.long, 1, now) and @exceeds(alert.rule.short, 1, now)
  }

  // Nor while the long window holds fewer failures than the rule's minimum.
  claim every alert in result {
    @failures_in(alert.rule.long, now) >= alert.rule.min_failures
  }

  var alerts = List<Alert>()
  for rule in @objective.rules {
    if @alert(rule, now) is some(alert) { alerts.push(alert) }
  }

  alerts
}

// For each rule, the longest time from the start of a sustained failure rate until a caller who
// asks for alerts every `check_every` sees it fire. It assumes steady traffic, reports that take
// at most the objective's `lateness` to arrive, and no maintenance in that time.
//
// `outcome_every` is the longest time between two outcomes. It has no default, since no delay holds
// for all traffic.
pub fn Tracker.detection_delays(
  self,
  failure_rate: Rate,
  check_every: Spacing,
  outcome_every: Gap,
) -> List<Detection> {
  claim @are_delays_for(result, failure_rate, check_every, :spaced(outcome_every))

  @detections(failure_rate, check_every, :spaced(outcome_every))
}

// The delays in ideal traffic, where every bucket has the same number of outcomes and shows the
// failure rate by itself. Real traffic can take much longer, or never fire the rule.
pub fn Tracker.ideal_detection_delays(
  self,
  failure_rate: Rate,
  check_every: Spacing,
) -> List<Detection> {
  claim @are_delays_for(result, failure_rate, check_every, :ideal)

  @detections(failure_rate, check_every, :ideal)
}

fn Tracker.detections(
  self,
  failure_rate: Rate,
  check_every: Spacing,
  arrivals: Arrivals,
) -> List<Detection> {
  @objective.rules.map(rule => Detection {
    rule,
    delay: delay.worst_delay(@objective, rule, failure_rate, check_every, arrivals),
  })
}

fn Tracker.alert(self, rule: Rule, now: Moment) -> Alert? {
  proved require @objective.allows(rule)

  claim (result is not none) == @should_fire(rule, now)
  claim if result is some(alert) {
    alert.rule == rule and @exceeds(rule.long, 1, now) and @exceeds(rule.short, 1, now)
  }

  // The default minimum never holds an alert back.
  claim if rule.min_failures == 1 { (result is not none) == @burns_too_fast(rule, now) }

  // If the clock has stepped back, part of a window may be forgotten, and the rest could mislead.
  if @objective.window_start(rule.long, now) < @history.kept_from { return none }

  permitted = @objective.permitted
  short = @window(rule.short, now)
  if not short.burns_faster(rule.threshold, permitted) { return none }
  long = @window(rule.long, now)
  if not long.burns_faster(rule.threshold, permitted) { return none }
  if long.failures < rule.min_failures { return none }
  Alert { rule, long_burn: long.burn_rate(permitted), short_burn: short.burn_rate(permitted) }
}

// A window leaves out the bucket of `now`. So it has exactly its stated length, and the first few
// outcomes of an unfinished bucket can't tip it.
fn Tracker.window(self, length: Duration, now: Moment) -> Tally {
  @history.total(@objective.window_start(length, now), @objective.window_end(now))
}

// Where the period starts. If the clock has stepped back, that leaves out what was forgotten.
fn Tracker.oldest_bucket(self, now: Moment) -> Int {
  spec span = (@objective.bucket_at(now) - result) * @objective.bucket.micros()

  claim result >= @history.kept_from and span <= @objective.period.micros()
  claim result == @history.kept_from or span == @objective.period.micros()

  max(@objective.period_start(now), @history.kept_from)
}

internal spec fn Tracker.is_saved_in(self, saved: Snapshot) -> Bool {
  saved.kept_from == @history.kept_from
    and saved.trusted_time == @trusted_time
    and saved.maintenance == @maintenance.intervals
    and saved.buckets == @history.all_buckets()
}

internal spec fn Tracker.are_delays_for(
  self,
  detections: [Detection],
  failure_rate: Rate,
  check_every: Spacing,
  arrivals: Arrivals,
) -> Bool {
  detections.size == @objective.rules.size and every index, rule in @objective.rules {
    detections[index].rule == rule
      and detections[index].delay
        == delay.worst_delay(@objective, rule, failure_rate, check_every, arrivals)
  }
}

// The same, for importers' claims, which can't name Arrivals and give 0s for ideal traffic. Nothing
// in the package uses it.
pub spec fn Tracker.are_worst_delays(
  self,
  detections: [Detection],
  failure_rate: Rate,
  check_every: Spacing,
  outcome_every: Spacing,
) -> Bool {
  arrivals: Arrivals = if outcome_every > 0s { :spaced(outcome_every) } else { :ideal }
  @are_delays_for(detections, failure_rate, check_every, arrivals)
}

pub spec fn Tracker.should_fire(self, rule: Rule, now: Moment) -> Bool {
  @burns_too_fast(rule, now) and @failures_in(rule.long, now) >= rule.min_failures
}

pub spec fn Tracker.burns_too_fast(self, rule: Rule, now: Moment) -> Bool {
  @exceeds(rule.long, rule.threshold, now)
    and @exceeds(rule.short, rule.threshold, now)
    and @objective.window_start(rule.long, now) >= @history.kept_from
}

// The failures in a window of this length.
pub spec fn Tracker.failures_in(self, length: Duration, now: Moment) -> Int {
  to = @objective.settled_until(now)
  @history.failures_in(to - length / @objective.bucket, to)
}

// Whether a window's failure rate is more than `burn` times the permitted one.
pub spec fn Tracker.exceeds(self, length: Duration, burn: Burn, now: Moment) -> Bool {
  to = @objective.settled_until(now)
  from = to - length / @objective.bucket
  @history.failures_in(from, to) * 1_000_000_000_000_000
    > @history.outcomes_in(from, to) * @objective.permitted.units * burn.units
}
