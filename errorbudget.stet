// Tracks the error budget of an objective, and alerts when it burns too fast.
//
// A Tracker never reads a clock. Each call that depends on the time takes it as `now`.

pub module

import ./core/history { History }
import ./core/objective as objectives

pub type Rate = objectives.Rate
pub type Burn = objectives.Burn
pub type Rule = objectives.Rule
pub type Objective = objectives.Objective
pub type InvalidObjective = objectives.InvalidObjective

// What a judge says of an outcome. One that's `ignored` counts neither way.
pub type Verdict = good | bad | ignored

// What became of an outcome.
pub type Recorded = counted | ignored

// Why an outcome was refused.
pub type BadTimestamp = in_future | too_old

BadTimestamp is Shown {
  fn text(self) -> Text {
    match self {
      :in_future => "the outcome's time is later than now"
      :too_old => "the outcome's time has already left the period"
    }
  }
}

pub data Budget {
  since: Moment,  // Outcomes from this time on are included.
  outcomes: Int,
  failures: Int,
  // How many more of the outcomes could have failed. Below 0 if overspent.
  remaining_failures: Int,
  remaining_share: F64,  // 1 if nothing has failed, 0 if it's all spent, and below 0 if overspent.
}

// Tracks one objective, for outcomes of the user's own type.
pub type Tracker<Outcome> {
  pub readonly objective: Objective,
  judge: fn(Outcome) -> Verdict,
  history: History,
}

pub fn Tracker.new(
  take objective: Objective,
  take judge: fn(Outcome) -> Verdict,
) -> Tracker<Outcome> fails InvalidObjective {
  objective.check()
  Tracker { objective, judge, history: History.new() }
}

// Judges an outcome that happened at `at`, and counts it there, however late it's reported.
pub fn Tracker.record(edit self, outcome: Outcome, at: Moment, now: Moment) -> ignorable Recorded
    fails BadTimestamp {
  // Only `now` moves the period on, so one wrong timestamp can't wipe out the history.
  if at > now { fail :in_future }
  bucket = @objective.bucket_at(at)
  oldest = @oldest_bucket(now)
  if bucket < oldest { fail :too_old }

  is_failure = match @judge(outcome) {
    :good => false
    :bad => true
    :ignored => return :ignored
  }

  @history.forget_before(oldest)
  @history.add(bucket, is_failure)
  :counted
}

// The budget for the bucket that `now` is in, and a whole period before that.
pub fn Tracker.budget(self, now: Moment) -> Budget {
  oldest = @oldest_bucket(now)
  tally = @history.total(oldest, @objective.bucket_at(now) + 1)
  Budget {
    since: @objective.start_of(oldest),
    outcomes: tally.outcomes,
    failures: tally.failures,
    remaining_failures: tally.allowance(@objective.permitted) - tally.failures,
    remaining_share: 1.0 - tally.burn_rate(@objective.permitted),
  }
}

// Where the period starts. If the clock has stepped back, that leaves out what was forgotten.
fn Tracker.oldest_bucket(self, now: Moment) -> Int {
  max(@objective.window_start(@objective.period, now), @history.kept_from)
}
