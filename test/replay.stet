// Fills a new tracker from a year of stored outcomes, as a program does when it restarts. A
// database may return them in any order, and that should change neither the answers nor, by much,
// the time.
import errorbudget { Objective, Tracker, Verdict }

const minutes = 365 * 24 * 60
const objective = Objective { permitted: 0.001, period: 1m * minutes }
const now = Moment.epoch() + objective.period

fn judge(minute: Int) -> Verdict {
  if minute % 2_000 == 0 { :bad } else { :good }
}

// Records an outcome for each minute, in strides that wrap around, and returns how long that took.
fn replay(stride: Int) -> Duration {
  var tracker = Tracker<Int>.new(objective, judge)
  start = Clock.monotonic()
  for index in 0..minutes {
    minute = index * stride % minutes
    tracker.record(minute, Moment.epoch() + 1m * minute, now)
  }

  took = Clock.monotonic() - start
  budget = tracker.budget(now)
  if budget.outcomes != minutes or budget.failures != minutes.ceil_div(2_000) {
    panic("with a stride of {stride}, the budget is {budget}")
  }

  took
}

fn main() {
  in_order = replay(1)
  for stride in [minutes - 1, 100_003] {
    took = replay(stride)

    // The limit is generous, so that a busy machine meets it, and only quadratic work doesn't.
    if took > in_order * 100 + 5s {
      panic("with a stride of {stride} it took {took}, and in order {in_order}")
    }
  }
}
