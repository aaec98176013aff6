// The laws that take several calls to state. This file is only here for its proofs.
import ./delay { tips, worst_delay }
import ./history { History }
import ./errorbudget { Interval, Rate, Rule, Spacing, Tracker }
import ./objective { end_of_time }
import ./traffic { Traffic }

// The interval that a refusal offers is accepted, whatever has been recorded in the meantime.
pub fn offer_is_accepted(
  take earlier: Tracker<Int>,
  take later: Tracker<Int>,
  interval: Interval,
) -> Bool {
  require later.objective == earlier.objective
  require interval.end.micros() + earlier.objective.bucket.micros() <= end_of_time

  claim result

  earlier.add_maintenance(interval) catch refusal {
    if refusal is :splits_bucket(wider) {
      later.add_maintenance(wider) catch _ { return false }
    }
  }

  true
}

// A rule is firing at every moment from `check_every` before its stated delay is up, for as long as
// the incident goes on. So one of the caller's checks sees it in time.
pub proof fn delays_are_met(
  tracker: Tracker<Int>,
  index: Size,
  rate: Rate,
  check_every: Spacing,
  outcome_every: Spacing,
  traffic: Traffic,
  onset: Moment,
  now: Moment,
) {
  spec objective = tracker.objective
  spec bucket = objective.bucket.micros()
  spec to = objective.bucket_at(now)

  require index < objective.rules.size
  require tracker.detection_delays(rate, check_every, outcome_every)[index].delay is :within(delay)
    and now.micros() >= onset.micros() + delay.micros() - check_every.micros()

  // Outcomes come at least as often as the caller said, and the clock hasn't stepped back.
  require traffic.slack * traffic.per <= traffic.outcomes * outcome_every.micros()
  require objective.window_start(objective.rules[index].long, now) >= tracker.history.kept_from
  require every from in objective.window_start(objective.rules[index].long, now)..to {
    traffic.limits((to - from) * bucket, tracker.history.outcomes_in(from, to))
      and (from * bucket < onset.micros()
        or traffic.fails_at(
          rate.units,
          (to - from) * bucket,
          tracker.history.failures_in(from, to),
        ))
  }

  claim if tracker.alerts(now) returns alerts {
    alerts.map(alert => alert.rule).has(objective.rules[index])
  }

  rule = objective.rules[index]
  prove tracker.detection_delays(rate, check_every, outcome_every)[index].delay
    == worst_delay(objective, rule, rate, check_every, outcome_every)
  if worst_delay(objective, rule, rate, check_every, outcome_every) is :within(stated) {
    failing = (stated.micros() - check_every.micros() - bucket) / bucket
    trigger = rule.threshold.units * objective.permitted.units
    long = rule.long / objective.bucket
    short = rule.short / objective.bucket
    prove failing >= 1 and failing * bucket == stated.micros() - check_every.micros() - bucket
    prove long * bucket == rule.long.micros() and short * bucket == rule.short.micros()
    prove 1 <= short <= long

    // The last `failing` buckets all come after the onset, and they're enough to tip both windows.
    prove (to - failing) * bucket >= onset.micros()
    window_tips(
      tracker.history,
      traffic,
      rate.units,
      trigger,
      outcome_every.micros(),
      bucket,
      to,
      failing,
      short,
      long,
      long,
    )
    window_tips(
      tracker.history,
      traffic,
      rate.units,
      trigger,
      outcome_every.micros(),
      bucket,
      to,
      failing,
      short,
      long,
      short,
    )
  }
}

// A window of `window` buckets is over the trigger once its last `failing` ones have been failing.
proof fn window_tips(
  history: History,
  traffic: Traffic,
  rate: Int,
  trigger: Int,
  outcome_every: Int,
  bucket: Int,
  to: Int,
  failing: Int,
  short: Int,
  long: Int,
  window: Int,
) {
  require rate >= 0,
    trigger >= 0,
    outcome_every >= 0,
    bucket > 0,
    failing >= 1,
    1 <= short <= window <= long
  require traffic.slack * traffic.per <= traffic.outcomes * outcome_every
  require tips(rate * 1_000_000, trigger, outcome_every, long * bucket, failing * bucket)
  require tips(rate * 1_000_000, trigger, outcome_every, short * bucket, short * bucket)
  require traffic.limits(window * bucket, history.outcomes_in(to - window, to))
  require traffic.fails_at(
    rate,
    min(failing, window) * bucket,
    history.failures_in(to - min(failing, window), to),
  )

  claim history.failures_in(to - window, to) * 1_000_000_000_000_000
    > history.outcomes_in(to - window, to) * trigger

  part = min(failing, window)

  counts_tip(
    traffic,
    rate,
    trigger,
    outcome_every,
    window * bucket,
    part * bucket,
    history.outcomes_in(to - window, to),
    history.failures_in(to - part, to),
  )
}

// The margin in `tips` makes up for the slack in the counts.
proof fn counts_tip(
  traffic: Traffic,
  rate: Int,
  trigger: Int,
  outcome_every: Int,
  window: Int,
  failing: Int,
  outcomes: Int,
  failures: Int,
) {
  require rate >= 0, trigger >= 0, outcome_every >= 0
  require traffic.slack * traffic.per <= traffic.outcomes * outcome_every
  require tips(rate * 1_000_000, trigger, outcome_every, window, failing)
  require traffic.limits(window, outcomes), traffic.fails_at(rate, failing, failures)

  claim failures * 1_000_000_000_000_000 > outcomes * trigger

  weight = trigger + rate * 1_000_000 + 1_000_000_000_000_000
  mul_monotonic(traffic.slack * traffic.per, traffic.outcomes * outcome_every, weight)
  mul_monotonic((outcomes - traffic.slack) * traffic.per, traffic.outcomes * window, trigger)
}
