// The steps that prove the laws in delays.stet.
part of proved

// Whether a report has arrived, is in the buckets from..to, and is outside maintenance.
spec fn counts_in(tracker: Tracker<Int>, report: Report, from: Int, to: Int, now: Moment) -> Bool {
  report.recorded <= now
    and from <= tracker.objective.bucket_at(report.at) < to
    and not tracker.maintenance.lists(report.at)
}

// In whatever order reports come, each one that has arrived counts once, if it's in the period and
// outside maintenance. The clock is right here, so a pause that's taken for a jump is confirmed.
fn record_all(edit tracker: Tracker<Int>, reports: [Report], now: Moment) {
  proved require every report in reports {
    report.at <= report.recorded and tracker.judge(report.outcome) == verdict_of(report)
  }

  claim has_added(old tracker, tracker, reports, now)

  for index, report in reports {
    invariant has_added(old tracker, tracker, reports[..index], now)

    if report.recorded > now { continue }
    _ = tracker.record(report.outcome, report.at, report.recorded) catch refusal {
      if refusal == :clock_jumped {
        tracker.confirm_time(report.recorded)
        _ = tracker.record(report.outcome, report.at, report.recorded) catch _ {}
      }
    }
  }
}

spec fn has_added(
  before: Tracker<Int>,
  after: Tracker<Int>,
  reports: [Report],
  now: Moment,
) -> Bool {
  objective = before.objective
  oldest = max(before.history.kept_from, objective.period_start(now))
  after.objective == objective
    and identical(after.judge, before.judge)
    and after.history.kept_from <= oldest
    and (every time: Moment {
      objective.bucket_at(time) < oldest
        or after.maintenance.lists(time) == before.maintenance.lists(time)
    })
    and every from: Int {
      every to: Int {
        if from >= oldest {
          after.history.outcomes_in(from, to)
              == before.history.outcomes_in(from, to)
                + reports.count(report => counts_in(before, report, from, to, now))
            and after.history.failures_in(from, to)
              == before.history.failures_in(from, to) + reports.count(
                report => counts_in(before, report, from, to, now) and report.is_failure
              )
        }
      }
    }
}

// Maintenance before the onset only takes outcomes away, and none of the incident's failures. Nor
// is any of them still on its way, since the windows end `lateness` ago.
proof fn counts_follow_outcomes(
  tracker: Tracker<Int>,
  reports: [Report],
  outcomes: [Report],
  onset: Moment,
  now: Moment,
  from: Int,
) {
  spec bucket = tracker.objective.bucket.micros()
  spec to = tracker.objective.settled_until(now)

  require is_permutation(reports, outcomes)
  require every report in reports { is_on_time(report, tracker.objective.lateness, now) }
  require every time: Moment {
    time < onset or time >= now or not tracker.maintenance.lists(time)
  }

  claim reports.count(report => counts_in(tracker, report, from, to, now))
    <= happened(outcomes, from * bucket, to * bucket)
  claim if from * bucket >= onset.micros() {
    reports.count(report => counts_in(tracker, report, from, to, now) and report.is_failure)
      == failed(outcomes, from * bucket, to * bucket)
  }

  prove every report in reports {
    (from <= tracker.objective.bucket_at(report.at) < to)
      == (from * bucket <= report.at.micros() < to * bucket)
  }

  prove happened(reports, from * bucket, to * bucket)
    == happened(outcomes, from * bucket, to * bucket)
  prove failed(reports, from * bucket, to * bucket) == failed(outcomes, from * bucket, to * bucket)
}

// A history whose last `failing` buckets before `to` have been failing at `rate`, and a rule whose
// windows are `short` and `long` buckets. A bucket is `bucket` microseconds.
spec data Outage {
  history: History,
  traffic: Traffic,
  said: Arrivals,
  rate: Int,
  trigger: Int,
  bucket: Int,
  to: Int,
  failing: Int,
  short: Int,
  long: Int,
}

// If that's enough failing buckets for the long window, it takes any from `short` to `long` over
// the trigger.
proof fn window_tips(outage: Outage, window: Int) {
  spec bucket = outage.bucket
  spec failing = min(outage.failing, window)
  spec outcomes = outage.history.outcomes_in(outage.to - window, outage.to)
  spec failures = outage.history.failures_in(outage.to - failing, outage.to)

  require outage.rate >= 0, outage.trigger >= 0, bucket > 0, outage.failing >= 1
  require 1 <= outage.short <= window <= outage.long
  require outage.tips(outage.long, outage.failing), outage.tips(outage.short, outage.short)
  require outage.traffic.is_as_even_as(outage.said)
  require outage.traffic.limits(window * bucket, outcomes)
  require outage.traffic.fails_at(outage.rate, failing * bucket, failures)

  claim outage.history.failures_in(outage.to - window, outage.to) * 1_000_000_000_000_000
    > outcomes * outage.trigger

  // A shorter window needs no more failing buckets, and a longer one has more room for the margin.
  if outage.failing <= window {
    mul_monotonic(window * bucket, outage.long * bucket, outage.trigger)
  } else {
    prove outage.rate * 1_000_000 > outage.trigger
    mul_monotonic(outage.short * bucket, window * bucket, outage.rate * 1_000_000 - outage.trigger)
  }

  counts_tip(outage, window * bucket, failing * bucket, outcomes, failures)
}

spec fn Outage.tips(self, window: Int, failing: Int) -> Bool {
  tips(@rate * 1_000_000, @trigger, @said, window * @bucket, failing * @bucket)
}

// The margin in `tips` makes up for the slack in the counts.
proof fn counts_tip(outage: Outage, window: Int, failing: Int, outcomes: Int, failures: Int) {
  spec traffic = outage.traffic
  spec said = outage.said
  spec rate = outage.rate
  spec trigger = outage.trigger

  require rate >= 0, trigger >= 0
  require traffic.is_as_even_as(said)
  require tips(rate * 1_000_000, trigger, said, window, failing)
  require traffic.limits(window, outcomes), traffic.fails_at(rate, failing, failures)

  claim failures * 1_000_000_000_000_000 > outcomes * trigger

  mul_monotonic((outcomes - traffic.slack()) * traffic.per, traffic.outcomes * window, trigger)
  spare = rate * 1_000_000 * failing - trigger * window
  one_of_each = trigger + rate * 1_000_000 + 1_000_000_000_000_000
  if traffic.arrivals is :ideal {
    prove spare > 0
    prove traffic.outcomes * spare > 0
  } else if said is :spaced(gap) {
    mul_monotonic(traffic.per, traffic.outcomes * gap.micros(), one_of_each)
    prove traffic.outcomes * spare > traffic.per * one_of_each
  }

  prove failures * 1_000_000_000_000_000 * traffic.per > outcomes * trigger * traffic.per
}

// So does the one in `brings`.
proof fn counts_bring(
  traffic: Traffic,
  rate: Int,
  minimum: Int,
  gap: Gap,
  bucket: Int,
  failing: Int,
  failures: Int,
) {
  require rate >= 0, minimum >= 1
  require traffic.comes_every(gap)
  require brings(rate * 1_000_000, minimum, :spaced(gap), bucket, failing)
  require traffic.fails_at(rate, failing, failures)

  claim failures >= minimum

  mul_monotonic(traffic.per, traffic.outcomes * gap.micros(), minimum * 1_000_000_000 + rate)
}
