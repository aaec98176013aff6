// The laws that a rule fires within the delay that it states.
part of proved

// Records those of an incident's `outcomes` that have arrived by `now`, in the order of `reports`,
// and then asks for the alerts. A rule is firing at every moment from `check_every` before its
// stated delay is up, for as long as the incident goes on. So one of the caller's checks sees it in
// time.
pub fn incident_is_detected(
  before: Tracker<Int>,
  index: Size,
  rate: Rate,
  check_every: Spacing,
  said: Arrivals,
  traffic: Traffic,
  outcomes: [Report],
  reports: [Report],
  onset: Moment,
  now: Moment,
) -> List<Alert> {
  spec objective = before.objective
  spec bucket = objective.bucket.micros()
  spec to = objective.settled_until(now)

  proved require index < objective.rules.size

  spec first = objective.window_start(objective.rules[index].long, now)

  proved require stated(before, index, rate, check_every, said) is :within(delay)
    and now.micros() >= onset.micros() + delay.micros() - check_every.micros()

  // The clock hasn't stepped back, and there's been no maintenance since the onset.
  proved require before.history.kept_from <= first
  proved require every time: Moment {
    time < onset or time >= now or not before.maintenance.lists(time)
  }

  // The reports are all of the long window's traffic. Each takes at most `lateness` to arrive, or
  // has arrived anyway.
  proved require before.history.outcomes_in(first, to) == 0 and is_permutation(reports, outcomes)
  proved require every report in reports {
    is_on_time(report, objective.lateness, now)
      and before.judge(report.outcome) == verdict_of(report)
  }

  // Outcomes are evenly spaced and as frequent as the caller said, or else every bucket is alike.
  proved require match traffic.arrivals {
    :spaced(gap) => said == traffic.arrivals
      and traffic.comes_every(gap)
      and traffic.spaces(outcomes, onset.micros(), to * bucket)
      and fail_evenly(outcomes, rate.units, onset.micros())
    :ideal =>
      traffic.per == bucket and traffic.fills(outcomes, rate.units, onset.micros(), first, to)
  }

  // Even buckets that are alike can't bring a minimum in time if they're thinner than the caller
  // said.
  proved require if objective.rules[index].min_failures > 1 and said is :spaced(gap) {
    traffic.comes_every(gap)
  }

  claim result.map(alert => alert.rule).has(objective.rules[index])

  var tracker = copy before
  record_all(edit tracker, reports, now)
  prove every from in first..to {
    traffic.limits((to - from) * bucket, tracker.history.outcomes_in(from, to))
      and (from * bucket < onset.micros()
        or traffic.fails_at(
          rate.units,
          (to - from) * bucket,
          tracker.history.failures_in(from, to),
        ))
      and if traffic.arrivals is :ideal and rate > 0 and from * bucket >= onset.micros() {
        tracker.history.failures_in(from, to) >= to - from
      }
  } by {
    mul_monotonic(from, to, bucket)
    prove before.history.outcomes_in(from, to) == 0
    prove before.history.failures_in(from, to) == 0
    counts_follow_outcomes(before, reports, outcomes, onset, now, from)
    if traffic.arrivals is :spaced(_) {
      spaced_is_steady(traffic, outcomes, rate.units, onset.micros(), from * bucket, to * bucket)
    } else {
      filled_is_steady(traffic, outcomes, rate.units, onset.micros(), from, to)
    }

    mul_monotonic(
      tracker.history.outcomes_in(from, to),
      happened(outcomes, from * bucket, to * bucket),
      traffic.per,
    )
    prove from * bucket < onset.micros()
      or tracker.history.failures_in(from, to) == failed(outcomes, from * bucket, to * bucket)
  }

  proof delays_are_met(tracker, index, rate, check_every, said, traffic, onset, now)
  tracker.alerts(now)
}

// What a caller is told of a rule.
fn stated(
  tracker: Tracker<Int>,
  index: Size,
  rate: Rate,
  check_every: Spacing,
  said: Arrivals,
) -> Delay {
  require index < tracker.objective.rules.size

  match said {
    :spaced(gap) => tracker.detection_delays(rate, check_every, gap)[index].delay
    :ideal => tracker.ideal_detection_delays(rate, check_every)[index].delay
  }
}

spec fn is_on_time(report: Report, lateness: Duration, now: Moment) -> Bool {
  report.at <= report.recorded
    and (report.recorded - report.at <= lateness or report.recorded <= now)
}

spec fn verdict_of(report: Report) -> Verdict {
  if report.is_failure { :bad } else { :good }
}

// The same promise, for any tracker whose counts are those of steady traffic.
pub proof fn delays_are_met(
  tracker: Tracker<Int>,
  index: Size,
  rate: Rate,
  check_every: Spacing,
  said: Arrivals,
  traffic: Traffic,
  onset: Moment,
  now: Moment,
) {
  spec objective = tracker.objective
  spec bucket = objective.bucket.micros()
  spec to = objective.settled_until(now)

  require index < objective.rules.size
  require stated(tracker, index, rate, check_every, said) is :within(delay)
    and now.micros() >= onset.micros() + delay.micros() - check_every.micros()

  // Outcomes come at least as often as the caller said, and the clock hasn't stepped back.
  require traffic.is_as_even_as(said)
  require objective.window_start(objective.rules[index].long, now) >= tracker.history.kept_from
  require every from in objective.window_start(objective.rules[index].long, now)..to {
    traffic.limits((to - from) * bucket, tracker.history.outcomes_in(from, to))
      and (from * bucket < onset.micros()
        or traffic.fails_at(
          rate.units,
          (to - from) * bucket,
          tracker.history.failures_in(from, to),
        ))
  }

  // A minimum needs failures and not just a rate, so there has to be enough of any kind of traffic.
  require if objective.rules[index].min_failures > 1 {
    if said is :spaced(gap) {
      traffic.comes_every(gap)
    } else {
      every from in objective.window_start(objective.rules[index].long, now)..to {
        if rate > 0 and from * bucket >= onset.micros() {
          tracker.history.failures_in(from, to) >= to - from
        }
      }
    }
  }

  claim if tracker.alerts(now) returns alerts {
    alerts.map(alert => alert.rule).has(objective.rules[index])
  }

  rule = objective.rules[index]
  prove stated(tracker, index, rate, check_every, said)
    == worst_delay(objective, rule, rate, check_every, said)
  if worst_delay(objective, rule, rate, check_every, said) is :within(delay) {
    waiting = objective.lateness.micros() + check_every.micros()
    failing = (delay.micros() - waiting - bucket) / bucket
    trigger = rule.threshold.units * objective.permitted.units
    long = rule.long / objective.bucket
    short = rule.short / objective.bucket
    prove failing >= 1 and failing * bucket == delay.micros() - waiting - bucket
    prove long * bucket == rule.long.micros() and short * bucket == rule.short.micros()

    // The last `failing` buckets all come after the onset, and they're enough to tip both windows.
    prove (to - failing) * bucket >= onset.micros()
    outage = Outage {
      history: tracker.history,
      traffic,
      said,
      rate: rate.units,
      trigger,
      bucket,
      to,
      failing,
      short,
      long,
    }

    window_tips(outage, window: long)
    window_tips(outage, window: short)

    // They also bring the rule's minimum.
    failures = tracker.history.failures_in(to - failing, to)
    prove failing <= long
    prove tracker.failures_in(rule.long, now) >= failures
    if rule.min_failures > 1 and said is :spaced(gap) {
      counts_bring(traffic, rate.units, rule.min_failures, gap, bucket, failing * bucket, failures)
    }

    prove tracker.failures_in(rule.long, now) >= rule.min_failures
  }
}
