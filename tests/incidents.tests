// Plays random incidents through trackers with several random rules, and holds each rule to the
// delay that it states. Times are in microseconds, so that every moment can be looked at.
import errorbudget { Burn, Gap, Objective, Rate, Rule }
import random
import ./helpers { tracker_for }
import ./player { Incident, percent_rate, play }

// The two kinds of traffic, as in delay.stet. These tests can't import its private type.
type Arrivals = ideal | spaced(Gap)

// An incident, and what its caller says when asking for the delays.
data Trial { incident: Incident, arrivals: Arrivals, check_every: Int }

fn random_objective(edit rng: random.Rng) -> Objective {
  bucket = 1us * (1 + rng.below(12))
  var rules = List<Rule>()
  for index in 0..4 {
    long = 1 + rng.below(16)
    rules.push(Rule {
      name: "rule {index}",
      long: bucket * long,
      short: bucket * (1 + rng.below(long)),
      threshold: Burn.units(1_000_000 + rng.below(3_000_000)),
    })
  }

  permitted = Rate.units(1 + rng.below(200_000_000))
  Objective { permitted, period: bucket * 16, bucket, pace_window: bucket, rules }
}

// Outcomes keep any pace, which needn't fit the buckets. Half the incidents have maintenance, which
// may come before the onset, around it or after it.
fn thin_trial(edit rng: random.Rng) -> Trial {
  outcomes = 1 + rng.below(3)
  per = 1 + rng.below(9)
  start = rng.below(300)
  objective = random_objective(edit rng)
  check_every = 1 + rng.below(20)
  incident = Incident {
    objective,
    tick: 1us,
    outcomes,
    per,
    onset: rng.below(400),
    percent: 1 + rng.below(100),
    maintenance: if rng.below(2) == 0 { (0, 0) } else { (start, start + rng.below(100)) },
  }

  Trial { incident, arrivals: :spaced(1us * per.ceil_div(outcomes)), check_every }
}

// Every bucket has 20 outcomes, and shows the failure rate by itself.
fn ideal_trial(edit rng: random.Rng) -> Trial {
  trial = thin_trial(edit rng)
  thin = trial.incident
  per = thin.objective.bucket.micros()
  incident = Incident { ..thin, outcomes: 20, per, percent: thin.percent.round_up(5) }
  Trial { ..trial, incident, arrivals: :ideal }
}

// Every bucket has just one failure.
fn thinnest_ideal_trial(edit rng: random.Rng) -> Trial {
  outcomes = [1, 2, 4, 5][rng.below(4)]
  trial = ideal_trial(edit rng)
  Trial { ..trial, incident: Incident { ..trial.incident, outcomes, percent: 100 / outcomes } }
}

// Every report is as late as it may be, or else they take any time up to that, and overtake others.
fn reported_late(take trial: Trial, edit rng: random.Rng) -> Trial {
  edit incident = trial.incident
  lateness = incident.objective.bucket * (1 + rng.below(8))
  incident.objective.lateness = lateness
  incident.objective.period += lateness
  incident.least_lag = rng.below(2) * lateness.micros()
  trial
}

fn with_minimums(take trial: Trial, edit rng: random.Rng) -> Trial {
  for edit rule in trial.incident.objective.rules { rule.min_failures = 1 + rng.below(12) }
  if rng.below(2) == 0 { trial } else { reported_late(trial, edit rng) }
}

// A rule has to be firing from a checking interval before its delay is up, or some caller's checks
// would miss it. Returns how many rules stated a delay.
fn hold_to_delays(trial: Trial) -> Int {
  incident = trial.incident
  tracker = tracker_for(incident.objective)
  rate = percent_rate(incident.percent)
  detections = match trial.arrivals {
    :spaced(gap) => tracker.detection_delays(rate, 1us * trial.check_every, gap)
    :ideal => tracker.ideal_detection_delays(rate, 1us * trial.check_every)
  }

  begins = max(incident.onset, incident.maintenance.1)
  var deadlines = List<(Text, Int)>(), end = 0
  for detection in detections {
    :within(delay) = detection.delay else continue
    deadlines.push((detection.rule.name, begins + delay.micros() - trial.check_every))
    end = max(end, begins + (delay + detection.rule.long).micros())
  }

  for now, names in play(incident, end) {
    expect deadlines.all(((name, deadline)) => now < deadline or names.has(name))
  }

  deadlines.size
}

// Draws 25 trials from each of 20 seeds. Of a seed's 100 rules, over `stated_over` have to state a
// delay, or "may never fire" would pass.
fn expect_delays_met(stated_over: Int, draw: fn(edit random.Rng) -> Trial) {
  var rng = random.new(each(0..20)), stated = 0
  for _ in 0..25 { stated += hold_to_delays(draw(edit rng)) }
  expect stated > stated_over
}

test "every rule meets its delay in thin traffic" {
  expect_delays_met(stated_over: 25, draw: thin_trial)
}

test "every rule meets its delay in ideal traffic" {
  expect_delays_met(stated_over: 50, draw: ideal_trial)
}

test "every rule meets its delay in thin traffic that's reported late" {
  expect_delays_met(
    stated_over: 25,
    draw: (edit rng) => reported_late(thin_trial(edit rng), edit rng),
  )
}

test "every rule meets its delay in ideal traffic that's reported late" {
  set_time_limit(120s)
  expect_delays_met(
    stated_over: 50,
    draw: (edit rng) => reported_late(ideal_trial(edit rng), edit rng),
  )
}

test "every rule with a minimum meets its delay in thin traffic" {
  expect_delays_met(
    stated_over: 15,
    draw: (edit rng) => with_minimums(thin_trial(edit rng), edit rng),
  )
}

test "every rule with a minimum meets its delay in ideal traffic, however thin" {
  expect_delays_met(
    stated_over: 25,
    draw: (edit rng) => with_minimums(thinnest_ideal_trial(edit rng), edit rng),
  )
}
