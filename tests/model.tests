// Compares a Tracker with a model that keeps every outcome and every interval, and works each
// answer out afresh. Times are a few microseconds apart, so that they often tie and land on
// boundaries.
import errorbudget { Forecast, Interval, Objective, Rule, Tracker, Verdict }
import random
import ./helpers { tracker_for }

const bucket = 4
const period = 24
const pace_window = 8

// A quarter of the outcomes may fail.
const objective = Objective {
  permitted: 0.25,
  period: 24us,
  bucket: 4us,
  pace_window: 8us,
  rules: [
    Rule { name: "fast", long: 12us, short: 4us, threshold: 2 },
    Rule { name: "slow", long: 24us, short: 8us, threshold: 1 },
  ],
}

data Outcome { at: Int, is_failure: Bool }

type Model {
  now: Int = -30,  // Runs start before 1970, and cross it.
  forgotten_before: Int = -1_000_000,
  outcomes: List<Outcome> = [],
  maintenance: List<(Int, Int)> = [],
}

fn moment(micros: Int) -> Moment { Moment.epoch() + 1us * micros }
fn rounded(time: Int) -> Int { time - time.floor_mod(bucket) }

fn Model.is_maintenance(self, time: Int) -> Bool {
  @maintenance.any(((start, end)) => start <= time < end)
}

fn Model.counted(self, from: Int, to: Int) -> List<Outcome> {
  @outcomes.filter(outcome => from <= outcome.at < to and not @is_maintenance(outcome.at))
}

fn Model.since(self) -> Int { max(rounded(@now) - period, @forgotten_before) }
fn Model.in_period(self) -> List<Outcome> { @counted(@since(), rounded(@now) + bucket) }
fn failures(outcomes: [Outcome]) -> Int { outcomes.count(outcome => outcome.is_failure) }

// What's left of the allowance, in quarters of a failure.
fn spare(outcomes: [Outcome]) -> Int { outcomes.size - 4 * failures(outcomes) }

fn Model.fires(self, rule: Rule) -> Bool {
  [rule.long, rule.short].all(length => {
    from = rounded(@now) - length.micros()
    outcomes = @counted(from, rounded(@now))
    from >= @forgotten_before
      and 4 * failures(outcomes) > rule.threshold.to_int(:down) * outcomes.size
  })
}

// Steps through the future, until the budget is overspent within the next microsecond.
fn Model.forecast(self) -> Forecast {
  outcomes = @in_period()
  if spare(outcomes) < 0 { return :overspent }
  recent = @counted(max(rounded(@now) - pace_window, @since()), rounded(@now))
  if recent.is_empty() { return :no_recent_traffic }

  first = outcomes.map(outcome => outcome.at).min() else panic("the recent ones are among them")
  var measured = 0, elapsed = 0
  for time in max(rounded(@now) - pace_window, rounded(first))..rounded(@now) {
    if not @is_maintenance(time) { measured += 1 }
  }

  for time in @now..@now + 1000 {
    left = spare(outcomes.filter(outcome => outcome.at >= rounded(time) - period)) * measured
    if left + spare(recent) * elapsed < 0 { return :runs_out(moment(time)) }
    if not @is_maintenance(time) { elapsed += 1 }
    if left + spare(recent) * elapsed < 0 { return :runs_out(moment(time)) }
    if time > @now + 2 * period and spare(recent) >= 0 { break }
  }

  :lasts
}

type Offset = Int where -30 <= it <= 3
type Length = Int where 0 <= it <= 12

// Offsets are from the time now.
type Step = report(Offset, Verdict) | maintain(Offset, Length) | wait(Length) | step_back(Length)

fn report(edit tracker: Tracker<Verdict>, edit model: Model, at: Int, verdict: Verdict) {
  now = moment(model.now)
  if at > model.now {
    expect tracker.record(verdict, moment(at), now) fails :in_future
  } else if at < model.since() {
    expect tracker.record(verdict, moment(at), now) fails :too_old
  } else if model.is_maintenance(at) {
    expect tracker.record(verdict, moment(at), now) == :in_maintenance
  } else if verdict == :ignored {
    expect tracker.record(verdict, moment(at), now) == :ignored
  } else {
    expect tracker.record(verdict, moment(at), now) == :counted
    model.forgotten_before = model.since()
    model.outcomes.push(Outcome { at, is_failure: verdict == :bad })
  }
}

fn maintain(edit tracker: Tracker<Verdict>, edit model: Model, start: Int, end: Int) {
  tracker.add_maintenance(Interval {
    start: moment(start),
    end: moment(end),
  }) catch :splits_bucket(wider) {
    // A refusal needs a bucket with outcomes on both sides of the interval's start or its end.
    expect [start, end].any(
      edge => model.counted(rounded(edge), edge).size > 0
        and model.counted(edge, rounded(edge) + bucket).size > 0
    )
    expect wider
      == Interval { start: moment(rounded(start)), end: moment(rounded(end + bucket - 1)) }
    return
  }

  model.maintenance.push((start, end))
}

fn compare(steps: [Step]) {
  var tracker = tracker_for(objective), model = Model {}
  for step in steps {
    match step {
      :report(offset, verdict) => report(edit tracker, edit model, model.now + offset, verdict)
      :maintain(offset, length) => {
        start = model.now + offset + 10
        maintain(edit tracker, edit model, start, start + length)
      }
      :wait(length) => model.now += length
      :step_back(length) => model.now -= length
    }

    now = moment(model.now)
    budget = tracker.budget(now)
    outcomes = model.in_period()
    expect budget.since == moment(model.since())
    expect budget.outcomes == outcomes.size and budget.failures == failures(outcomes)
    expect budget.remaining_failures == spare(outcomes).floor_div(4)
    expect tracker.alerts(now).map(alert => alert.rule)
      == objective.rules.filter(rule => model.fires(rule))
    expect tracker.forecast(now) == model.forecast()
  }
}

test "a tracker agrees with the model" (steps: List<Step>) { compare(steps) }

// Generated lists are short, and seldom fill a period with traffic that's near the permitted rate.
test "a tracker agrees with the model on long, busy runs" {
  var rng = random.new(each(0..60)), steps = List<Step>()
  for _ in 0..400 {
    verdict: Verdict = if rng.below(5) == 0 { :bad } else { :good }
    steps.push(match rng.below(50) {
      0 => :step_back(rng.below(13))
      1..=2 => :maintain(rng.below(34) - 30, rng.below(9))
      3..=9 => :report(rng.below(34) - 30, verdict)
      10..=21 => :wait(rng.below(4))
      else => :report(0, verdict)
    })
  }

  compare(steps)
}
