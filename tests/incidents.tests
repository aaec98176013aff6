// Plays random incidents through trackers with several random rules, and holds each rule to the
// delay that it states. Times are in microseconds, so that every moment can be looked at.
import errorbudget { Burn, Gap, Objective, Rate, Rule, Verdict }
import random
import ./helpers { between, firing, time, tracker_for }

data Incident {
  objective: Objective,
  outcomes: Int,  // This many are evenly spaced in each `per`.
  per: Int,
  outcome_every: Gap?,  // What the caller says of that traffic, or none if it's ideal.
  check_every: Int,
  onset: Int,
  percent: Int,
  maintenance: (Int, Int),
  least_lag: Int = 0,  // A report takes from this long to arrive, up to the objective's lateness.
}

fn random_objective(edit rng: random.Rng) -> Objective {
  bucket = 1us * (1 + rng.below(12))
  var rules = List<Rule>()
  for index in 0..4 {
    long = 1 + rng.below(16)
    rules.push(Rule {
      name: "rule {index}",
      long: bucket * long,
      short: bucket * (1 + rng.below(long)),
      threshold: Burn.units(1_000_000 + rng.below(3_000_000)),
    })
  }

  permitted = Rate.units(1 + rng.below(200_000_000))
  Objective { permitted, period: bucket * 16, bucket, pace_window: bucket, rules }
}

// Outcomes keep any pace, which needn't fit the buckets. Half the incidents have maintenance, which
// may come before the onset, around it or after it.
fn thin_incident(edit rng: random.Rng) -> Incident {
  outcomes = 1 + rng.below(3)
  per = 1 + rng.below(9)
  start = rng.below(300)
  Incident {
    objective: random_objective(edit rng),
    outcomes,
    per,
    outcome_every: 1us * per.ceil_div(outcomes),
    check_every: 1 + rng.below(20),
    onset: rng.below(400),
    percent: 1 + rng.below(100),
    maintenance: if rng.below(2) == 0 { (0, 0) } else { (start, start + rng.below(100)) },
  }
}

// Every bucket has 20 outcomes, and shows the failure rate by itself.
fn ideal_incident(edit rng: random.Rng) -> Incident {
  thin = thin_incident(edit rng)
  per = thin.objective.bucket.micros()
  Incident { ..thin, outcomes: 20, per, outcome_every: none, percent: thin.percent.round_up(5) }
}

// Every report is as late as it may be, or else they take any time up to that, and overtake others.
fn reported_late(incident: Incident, edit rng: random.Rng) -> Incident {
  prompt = incident.objective
  lateness = prompt.bucket * (1 + rng.below(8))
  Incident {
    ..incident,
    objective: Objective { ..prompt, period: prompt.period + lateness, lateness },
    least_lag: rng.below(2) * lateness.micros(),
  }
}

fn with_minimums(take incident: Incident, edit rng: random.Rng) -> Incident {
  for edit rule in incident.objective.rules { rule.min_failures = 1 + rng.below(12) }
  if rng.below(2) == 0 { incident } else { reported_late(incident, edit rng) }
}

data Report { at: Int, arrives: Int, verdict: Verdict }

// A rule has to be firing from a checking interval before its delay is up, or some caller's checks
// would miss it. Returns how many rules stated a delay.
fn play(incident: Incident) -> Int {
  var tracker = tracker_for(incident.objective), sent = 0, since_onset = 0
  tracker.add_maintenance(between(1us * incident.maintenance.0, 1us * incident.maintenance.1))
  rate = Rate.units(incident.percent * 10_000_000)
  begins = max(incident.onset, incident.maintenance.1)

  detections = match incident.outcome_every {
    some(gap) => tracker.detection_delays(rate, 1us * incident.check_every, gap)
    none => tracker.ideal_detection_delays(rate, 1us * incident.check_every)
  }

  var deadlines = List<(Text, Int)>(), end = 0
  for detection in detections {
    :within(delay) = detection.delay else continue
    deadlines.push((detection.rule.name, begins + delay.micros() - incident.check_every))
    end = max(end, begins + (delay + detection.rule.long).micros())
  }

  var on_the_way = List<Report>(), lags = random.new(incident.onset)
  lag_spread = incident.objective.lateness.micros() - incident.least_lag
  for now in 0..end {
    names = firing(tracker, 1us * now)
    expect deadlines.all(((name, deadline)) => now < deadline or names.has(name))

    while sent * incident.per / incident.outcomes == now {
      sent += 1
      var verdict = Verdict.good
      if now >= incident.onset {
        // Each failure comes as late as the rate allows.
        since_onset += 1
        if since_onset * incident.percent % 100 < incident.percent { verdict = :bad }
      }

      arrives = now + incident.least_lag + lags.below(lag_spread + 1)
      on_the_way.push(Report { at: now, arrives, verdict })
    }

    for report in on_the_way {
      if report.arrives == now {
        tracker.record(report.verdict, time(1us * report.at), time(1us * now))
      }
    }

    on_the_way.retain(report => report.arrives > now)
  }

  deadlines.size
}

// Each test also expects many of its 100 rules to state a delay, or "may never fire" would pass.

test "every rule meets its delay in thin traffic" {
  var rng = random.new(each(0..20)), stated = 0
  for _ in 0..25 { stated += play(thin_incident(edit rng)) }
  expect stated > 25
}

test "every rule meets its delay in ideal traffic" {
  var rng = random.new(each(0..20)), stated = 0
  for _ in 0..25 { stated += play(ideal_incident(edit rng)) }
  expect stated > 50
}

test "every rule meets its delay in thin traffic that's reported late" {
  var rng = random.new(each(0..20)), stated = 0
  for _ in 0..25 {
    stated += play(reported_late(thin_incident(edit rng), edit rng))
  }

  expect stated > 25
}

test "every rule meets its delay in ideal traffic that's reported late" {
  set_time_limit(120s)
  var rng = random.new(each(0..20)), stated = 0
  for _ in 0..25 {
    stated += play(reported_late(ideal_incident(edit rng), edit rng))
  }

  expect stated > 50
}

test "every rule with a minimum meets its delay in thin traffic" {
  var rng = random.new(each(0..20)), stated = 0
  for _ in 0..25 {
    stated += play(with_minimums(thin_incident(edit rng), edit rng))
  }

  expect stated > 15
}

test "every rule with a minimum meets its delay in ideal traffic, however thin" {
  var rng = random.new(each(0..20)), stated = 0
  for _ in 0..25 {
    // Each bucket has just one failure.
    outcomes = [1, 2, 4, 5][rng.below(4)]
    incident = Incident { ..ideal_incident(edit rng), outcomes, percent: 100 / outcomes }
    stated += play(with_minimums(incident, edit rng))
  }

  expect stated > 25
}
