// Saves a full 30 days of busy traffic, and restores fifty replicas of it together. It does that
// again with replicas that each have a great deal of maintenance of their own.
import errorbudget { Interval, Objective, Rule, Tracker, Verdict }

const minutes = 43_200

const objective = Objective {
  permitted: 0.001,
  period: 1m * minutes,
  rules: [Rule { name: "page", long: 1h, short: 5m, threshold: 14.4 }],
  max_pause: 24h,
}

const start = Moment.from_seconds(1_798_761_600)
const end = start + objective.period

fn judge(index: Int) -> Verdict {
  if index == 0 { :bad } else { :good }
}

fn expect_outcomes(snapshots: [List<u8>], expected: Int) {
  began = Clock.monotonic()
  budget = Tracker<Int>.restore(objective, judge, snapshots, end).budget(end)
  took = Clock.monotonic() - began
  Console.print("{snapshots.sum(snapshot => snapshot.size)} bytes were restored in {took}")
  if budget.outcomes != expected { panic("the budget is {budget}") }
  if took > 5s { panic("restoring took {took}") }
}

fn busy_replicas() {
  var tracker = Tracker<Int>.new(objective, judge)
  for minute in 0..minutes {
    for index in 0..1_000 {
      now = start + 1m * minute + 60ms * index
      tracker.record(index, now, now)
    }
  }

  snapshots = List.filled_by(50, replica => tracker.snapshot("replica {replica}"))
  if snapshots.any(snapshot => snapshot.size > 2_000_000) { panic("a snapshot is over 2 MB") }
  expect_outcomes(snapshots, 2_160_000_000)
}

// Its intervals fall between those of every other replica, and touch none of them.
fn with_maintenance(replica: Int) -> List<u8> {
  var tracker = Tracker<Int>.new(objective, judge)
  first = start + 1s * replica
  for minute in 0..minutes by 4 {
    now = first + 1m * minute
    tracker.add_maintenance(Interval { start: now + 1ms, end: now + 2ms })
  }

  for minute in 0..minutes { tracker.record(minute, first + 1m * minute, end) }
  tracker.snapshot("replica {replica}")
}

fn main() {
  busy_replicas()
  expect_outcomes(List.filled_by(50, with_maintenance), 50 * minutes)
}
