// Compares a Tracker with a model that keeps every outcome and every interval, and works each
// answer out afresh. Times are a few microseconds apart, so that they often tie and land on
// boundaries.
import errorbudget {
  BadSnapshot, Burn, Forecast, Interval, Objective, Rate, Rule, Tracker, Verdict,
}
import random
import ./helpers { restored, tracker_for }

const one_in_four = Objective {
  permitted: 0.25,
  period: 24us,
  bucket: 4us,
  pace_window: 8us,
  rules: [
    Rule { name: "fast", long: 12us, short: 4us, threshold: 2 },
    Rule { name: "slow", long: 24us, short: 8us, threshold: 1 },
  ],
}

// A few outcomes can tie with some of these exactly, and miss others by the last digit.
const rates: List<Rate> = [
  0.25, 0.1, 0.2, 0.333333333, 0.333333334, 0.4, 0.5, 0.75, 0.000000001, 0.999999999,
]

const thresholds: List<Burn> = [1, 1.000001, 1.25, 1.333333, 1.333334, 1.5, 1.999999, 2, 2.5, 3.7]

fn random_objective(edit rng: random.Rng) -> Objective {
  bucket = 1us * (1 + rng.below(5))
  buckets = 1 + rng.below(8)
  var rules = List<Rule>()
  for index in 0..rng.below(5) {
    long = 1 + rng.below(buckets)
    rules.push(Rule {
      name: "rule {index}",
      long: bucket * long,
      short: bucket * (1 + rng.below(long)),
      threshold: thresholds[rng.below(thresholds.size)],
    })
  }

  lateness = if rng.below(2) == 0 { 0s } else { bucket * (1 + rng.below(3)) }
  Objective {
    permitted: rates[rng.below(rates.size)],
    period: bucket * buckets + lateness,
    bucket,
    pace_window: bucket * (1 + rng.below(buckets)),
    rules,
    lateness,
  }
}

data Outcome { at: Int, is_failure: Bool }

type Model {
  objective: Objective,
  now: Int = -30,  // Runs start before 1970, and cross it.
  forgotten_before: Int = -1_000_000,
  outcomes: List<Outcome> = [],
  maintenance: List<(Int, Int)> = [],
  remembered: Set<Int> = Set(),  // The microseconds of maintenance that a tracker has room for.
  trusted: Int? = none,
}

fn moment(micros: Int) -> Moment { Moment.epoch() + 1us * micros }
fn Model.bucket(self) -> Int { @objective.bucket.micros() }
fn Model.period(self) -> Int { @objective.period.micros() }
fn Model.rounded(self, time: Int) -> Int { time - time.floor_mod(@bucket()) }

fn Model.is_maintenance(self, time: Int) -> Bool {
  @maintenance.any(((start, end)) => start <= time < end)
}

fn Model.declare(edit self, start: Int, end: Int) {
  @maintenance.push((start, end))
  if end <= @forgotten_before { return }
  for time in start..end { @remembered.add(time) }
}

// A stretch of maintenance is forgotten once all of it has left the period.
fn Model.forget_before(edit self, since: Int) {
  @forgotten_before = since
  var first = @forgotten_before
  while @remembered.has(first) and @remembered.has(first - 1) { first -= 1 }
  @remembered.retain(time => time >= first)
}

fn Model.trust_now(edit self) {
  if not (@trusted is some(trusted) and trusted > @now) { @trusted = @now }
}

fn Model.has_jumped(self) -> Bool {
  trusted = @trusted else return false
  max_pause = @objective.max_pause else return false
  var pause = 0us
  for time in trusted..@now {
    if not @remembered.has(time) { pause += 1us }
  }

  pause > max_pause
}

fn Model.counted(self, from: Int, to: Int) -> List<Outcome> {
  @outcomes.filter(outcome => from <= outcome.at < to and not @is_maintenance(outcome.at))
}

fn Model.since(self) -> Int { max(@rounded(@now) - @period(), @forgotten_before) }
fn Model.in_period(self) -> List<Outcome> { @counted(@since(), @rounded(@now) + @bucket()) }
fn failures(outcomes: [Outcome]) -> Int { outcomes.count(outcome => outcome.is_failure) }

// What's left of the allowance, in billionths of a failure.
fn Model.spare(self, outcomes: [Outcome]) -> Int {
  outcomes.size * @objective.permitted.units - failures(outcomes) * 1_000_000_000
}

fn Model.burn(self, outcomes: [Outcome]) -> F64 {
  if outcomes.is_empty() { return 0.0 }
  F64(failures(outcomes)) / F64(outcomes.size) / F64(@objective.permitted)
}

fn Model.window_end(self) -> Int { @rounded(@now) - @objective.lateness.micros() }

fn Model.window(self, length: Duration) -> List<Outcome> {
  @counted(@window_end() - length.micros(), @window_end())
}

fn Model.fires(self, rule: Rule) -> Bool {
  if failures(@window(rule.long)) < rule.min_failures { return false }
  [rule.long, rule.short].all(length => {
    outcomes = @window(length)
    tolerated = i128(outcomes.size) * @objective.permitted.units * rule.threshold.units
    @window_end() - length.micros() >= @forgotten_before
      and failures(outcomes) > tolerated / 1_000_000_000 / 1_000_000
  })
}

// Steps through the future, until the budget is overspent within the next microsecond.
fn Model.forecast(self) -> Forecast {
  outcomes = @in_period()
  if @spare(outcomes) < 0 { return :overspent }
  pace_start = @window_end() - @objective.pace_window.micros()
  recent = @counted(max(pace_start, @since()), @window_end())
  if recent.is_empty() { return :no_recent_traffic }

  first = outcomes.map(outcome => outcome.at).min() else panic("the recent ones are among them")
  var measured = 0, paced = List<Int>()  // The microseconds to come that bring traffic.
  for time in max(pace_start, @rounded(first))..@window_end() {
    if not @is_maintenance(time) { measured += 1 }
  }

  for time in @now..@now + 1000 {
    since = @rounded(time) - @period()
    left = @spare(outcomes.filter(outcome => outcome.at >= since)) * measured
    paced.retain(at => at >= since)
    if left + @spare(recent) * paced.size < 0 { return :runs_out(moment(time)) }
    if not @is_maintenance(time) { paced.push(time) }
    if left + @spare(recent) * paced.size < 0 { return :runs_out(moment(time)) }
    if time > @now + 2 * @period() and @spare(recent) >= 0 { break }
  }

  :lasts
}

type Offset = Int where -30 <= it <= 3
type Length = Int where 0 <= it <= 12
type ClockError = Int where -50 <= it <= 50

// Offsets are from the time now.
type Step =
  | report(Offset, Verdict)
  | maintain(Offset, Length, IfRefused)
  | wait(Length)
  | step_back(Length)
  | report_by_wrong_clock(ClockError, Offset, Verdict)
  | confirm(ClockError)

type IfRefused = give_up | take_offer

fn report(edit tracker: Tracker<Verdict>, edit model: Model, at: Int, verdict: Verdict) {
  now = moment(model.now)
  if at > model.now {
    expect tracker.record(verdict, moment(at), now) fails :in_future
  } else if model.has_jumped() {
    expect tracker.record(verdict, moment(at), now) fails :clock_jumped
  } else if at < model.since() {
    expect tracker.record(verdict, moment(at), now) fails :too_old
  } else if model.is_maintenance(at) {
    expect tracker.record(verdict, moment(at), now) == :in_maintenance
  } else if verdict == :ignored {
    expect tracker.record(verdict, moment(at), now) == :ignored
    model.trust_now()
  } else {
    expect tracker.record(verdict, moment(at), now) == :counted
    model.forget_before(model.since())
    model.trust_now()
    model.outcomes.push(Outcome { at, is_failure: verdict == :bad })
  }
}

fn maintain(
  edit tracker: Tracker<Verdict>,
  edit model: Model,
  start: Int,
  end: Int,
  if_refused: IfRefused,
) {
  tracker.add_maintenance(Interval {
    start: moment(start),
    end: moment(end),
  }) catch :splits_bucket(wider) {
    // A refusal needs a bucket with outcomes on both sides of the interval's start or its end.
    expect [start, end].any(
      edge => model.counted(model.rounded(edge), edge).size > 0
        and model.counted(edge, model.rounded(edge) + model.bucket()).size > 0
    )
    expect wider == Interval {
      start: moment(model.rounded(start)),
      end: moment(model.rounded(end + model.bucket() - 1)),
    }

    if if_refused == :take_offer {
      expect tracker.add_maintenance(wider) succeeds
      model.declare(wider.start.micros(), wider.end.micros())
    }

    return
  }

  model.declare(start, end)
}

// The model divides in another order, so its floats may differ in the last few bits.
fn is_close(actual: F64, expected: F64) -> Bool {
  (actual - expected).abs() <= 8.0 * F64.epsilon() * max(1.0, expected.abs())
}

fn compare_answers(tracker: Tracker<Verdict>, model: Model) {
  now = moment(model.now)
  budget = tracker.budget(now)
  outcomes = model.in_period()
  spare = model.spare(outcomes)
  expect budget.since == moment(model.since())
  expect budget.outcomes == outcomes.size and budget.failures == failures(outcomes)
  expect budget.remaining_failures == spare.floor_div(1_000_000_000)
  expect is_close(budget.remaining_share, 1.0 - model.burn(outcomes))
  expect (budget.remaining_share == 1.0) == (failures(outcomes) == 0)
  expect (budget.remaining_share == 0.0) == (spare == 0 and outcomes.size > 0)
  expect (budget.remaining_share < 0.0) == (spare < 0)

  alerts = tracker.alerts(now)
  expect alerts.map(alert => alert.rule) == model.objective.rules.filter(rule => model.fires(rule))
  for alert in alerts {
    expect is_close(alert.long_burn, model.burn(model.window(alert.rule.long)))
    expect is_close(alert.short_burn, model.burn(model.window(alert.rule.short)))
  }

  expect tracker.forecast(now) == model.forecast()
}

fn compare(objective: Objective, steps: [Step]) {
  var tracker = tracker_for(objective), model = Model { objective }
  play(edit tracker, edit model, steps)
}

fn play(edit tracker: Tracker<Verdict>, edit model: Model, steps: [Step]) {
  for step in steps {
    match step {
      :report(offset, verdict) => report(edit tracker, edit model, model.now + offset, verdict)
      :maintain(offset, length, if_refused) => {
        start = model.now + offset + 10
        maintain(edit tracker, edit model, start, start + length, if_refused)
      }
      :wait(length) => model.now += length
      :step_back(length) => model.now -= length
      :report_by_wrong_clock(error, offset, verdict) => {
        model.now += error
        report(edit tracker, edit model, model.now + offset, verdict)
        model.now -= error
      }
      :confirm(error) => {
        tracker.confirm_time(moment(model.now + error))
        model.trusted = model.now + error
      }
    }

    compare_answers(tracker, model)
  }
}

// Generated lists are short, and seldom fill a period with traffic that's near the permitted rate.
fn busy_steps(edit rng: random.Rng, percent_bad: Int) -> List<Step> {
  var steps = List<Step>()
  for _ in 0..400 {
    verdict: Verdict = if rng.below(100) < percent_bad { :bad } else { :good }
    steps.push(match rng.below(50) {
      0 => :step_back(rng.below(13))
      1 => :maintain(rng.below(34) - 30, rng.below(9), :give_up)
      2 => :maintain(rng.below(34) - 30, rng.below(9), :take_offer)
      3..=9 => :report(rng.below(34) - 30, verdict)
      10..=21 => :wait(rng.below(4))
      else => :report(0, verdict)
    })
  }

  steps
}

// The clock is wrong for one call now and then, and the time is confirmed, not always rightly.
fn with_clock_trouble(steps: [Step], edit rng: random.Rng) -> List<Step> {
  var troubled = List<Step>()
  for step in steps {
    troubled.push(step)
    match rng.below(40) {
      0..=2 => troubled.push(:report_by_wrong_clock(rng.below(101) - 50, rng.below(34) - 30, :good))
      3 => troubled.push(:confirm(rng.below(101) - 50))
      4..=6 => troubled.push(:confirm(0))
      7 => troubled.push(:report_by_wrong_clock(rng.below(101) - 50, rng.below(34) - 30, :ignored))
      8..=10 => troubled.push(:report(0, :ignored))
      else => {}
    }
  }

  troubled
}

// To make room for it, either the period grows just enough, or the rules that don't fit are left
// out.
fn with_max_pause(take objective: Objective, edit rng: random.Rng) -> Objective {
  pause = 1us * (1 + rng.below(30))
  margin =
    objective.lateness + objective.bucket * pause.micros().ceil_div(objective.bucket.micros())
  if rng.below(2) == 0 {
    for rule in objective.rules { objective.period = max(objective.period, rule.long + margin) }
  }

  rules = objective.rules.filter(rule => rule.long + margin <= objective.period)
  Objective { ..objective, rules, max_pause: pause }
}

fn with_minimums(take objective: Objective, edit rng: random.Rng) -> Objective {
  for edit rule in objective.rules { rule.min_failures = 1 + rng.below(6) }
  objective
}

test "a tracker agrees with the model" (steps: List<Step>, seed: Int) {
  var rng = random.new(seed)
  compare(one_in_four, steps)
  compare(random_objective(edit rng), steps)
  compare(with_max_pause(random_objective(edit rng), edit rng), steps)
  compare(with_minimums(random_objective(edit rng), edit rng), steps)
}

test "a tracker agrees with the model on long, busy runs" {
  var rng = random.new(each(0..60))
  compare(one_in_four, busy_steps(edit rng, percent_bad: 20))
}

test "a tracker agrees with the model on long, busy runs of other objectives" {
  set_time_limit(120s)
  var rng = random.new(each(0..300))
  objective = random_objective(edit rng)

  // Failures come at between half the permitted rate and twice it, so that every answer comes up.
  percent_permitted = objective.permitted.units / 10_000_000
  compare(objective, busy_steps(edit rng, 1 + percent_permitted * (1 + rng.below(4)) / 2))
}

test "a tracker agrees with the model on long, busy runs with a clock that's sometimes wrong" {
  set_time_limit(120s)
  var rng = random.new(each(0..150))
  objective = with_max_pause(random_objective(edit rng), edit rng)
  compare(objective, with_clock_trouble(busy_steps(edit rng, percent_bad: 20), edit rng))
}

test "a tracker agrees with the model on long, busy runs, with minimums that a restart changes" {
  set_time_limit(120s)
  var rng = random.new(each(0..60))
  objective = with_minimums(random_objective(edit rng), edit rng)
  var tracker = tracker_for(objective), model = Model { objective }
  for steps in busy_steps(edit rng, percent_bad: 50).chunks(100) {
    play(edit tracker, edit model, steps)
    model.objective = with_minimums(objective, edit rng)
    tracker = restored(model.objective, [tracker.snapshot("a")], moment(model.now))
  }
}

test "a tracker that keeps restarting agrees with a model that never does" {
  set_time_limit(120s)
  var rng = random.new(each(0..60))
  objective = with_max_pause(random_objective(edit rng), edit rng)
  var tracker = tracker_for(objective), model = Model { objective }
  for step in with_clock_trouble(busy_steps(edit rng, percent_bad: 20), edit rng) {
    play(edit tracker, edit model, [step])
    snapshot = tracker.snapshot("a")
    tracker = restored(objective, [snapshot], moment(model.now))
    expect tracker.snapshot("a") == snapshot
  }
}

// The outcomes that it still counts, whatever the time is.
fn Model.held(self) -> List<Outcome> { @counted(@forgotten_before, 1_000_000) }

fn whole_service(objective: Objective, replicas: [Model], now: Int) -> Model {
  var whole = Model { objective, now }
  for replica in replicas {
    whole.outcomes.extend(replica.outcomes)
    whole.maintenance.extend(replica.maintenance)
    whole.remembered.add_all(replica.remembered)
    whole.forgotten_before = max(whole.forgotten_before, replica.forgotten_before)
    if replica.trusted is some(time) { whole.trusted = max(whole.trusted else time, time) }
  }

  whole.forget_before(whole.forgotten_before)
  whole
}

fn Model.splits(self, replica: Model, start: Int) -> Bool {
  times = replica.counted(start, start + @bucket()).map(outcome => outcome.at)
  first = times.min() else return false
  last = times.max() else return false
  var is_covered = true, is_touched = false
  for time in first..=last {
    is_covered = is_covered and @is_maintenance(time)
    is_touched = is_touched or (@is_maintenance(time) and not replica.is_maintenance(time))
  }

  is_touched and not is_covered
}

// Each replica's name is its place in the list.
fn Model.refusal(self, replicas: [Model]) -> BadSnapshot? {
  limit = @objective.max_pause.map(pause => @now + pause.micros()) else 1_000_000
  for place, replica in replicas {
    is_ahead = (replica.trusted else limit) > limit or replica.held().any(one => one.at > limit)
    if is_ahead and replicas.size > 1 { return :from_future("{place}") }
  }

  held = replicas.flat_map(replica => replica.held())
  var split = List<Interval>()
  for start in held.map(outcome => @rounded(outcome.at)).sorted() {
    if start >= @forgotten_before and replicas.any(replica => @splits(replica, start)) {
      _ = split.push_unique(Interval { start: moment(start), end: moment(start + @bucket()) })
    }
  }

  if not split.is_empty() { return :splits_bucket(split) }

  safe = held.filter(one => one.at >= @rounded(limit) - @period() and not @is_maintenance(one.at))
  eraser = try replicas.find_where(replica => safe.any(one => one.at < replica.forgotten_before))
  :from_future("{eraser}")
}

// Restores the trackers together, takes any offer, and goes on with the tracker that results.
fn compare_restore(
  edit trackers: [Tracker<Verdict>],
  edit replicas: [Model],
  objective: Objective,
  now: Int,
  edit rng: random.Rng,
) {
  for has_taken_offer in [false, true] {
    var model = whole_service(objective, replicas, now)
    snapshots = List.filled_by(trackers.size, place => trackers[place].snapshot("{place}"))
    var whole = restored(objective, snapshots, moment(now)) catch BadSnapshot(reason) {
      expect reason == model.refusal(replicas)
      :splits_bucket(offers) = reason else return
      expect not has_taken_offer
      chosen = rng.below(trackers.size)
      for offer in offers {
        trackers[chosen].add_maintenance(offer)
        replicas[chosen].declare(offer.start.micros(), offer.end.micros())
      }

      continue
    }

    expect model.refusal(replicas) is none
    var shuffled = copy snapshots
    rng.shuffle(edit shuffled)
    expect restored(objective, shuffled, moment(now + 500)).snapshot("") == whole.snapshot("")

    compare_answers(whole, model)
    play(edit whole, edit model, busy_steps(edit rng, percent_bad: 20).first_items(30))
    return
  }
}

test "replicas that are restored together agree with a model of the whole service" {
  set_time_limit(120s)
  var rng = random.new(each(0..600))
  drawn = random_objective(edit rng)
  guarded = with_max_pause(drawn, edit rng)
  plain = Objective { ..drawn, period: guarded.period }
  var trackers = List<Tracker<Verdict>>(), replicas = List<Model>()
  for _ in 0..1 + rng.below(4) {
    var tracker = tracker_for(plain), model = Model { objective: plain }
    var steps = busy_steps(edit rng, percent_bad: 20)
    if rng.below(4) == 0 { steps = with_clock_trouble(steps, edit rng) }
    play(edit tracker, edit model, steps.first_items(rng.below(100)))
    trackers.push(tracker)
    replicas.push(model)
  }

  objective = if rng.below(3) == 0 { plain } else { guarded }
  compare_restore(edit trackers, edit replicas, objective, rng.below(40) - 25, edit rng)
}
