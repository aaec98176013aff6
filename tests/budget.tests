import errorbudget { Budget, Objective, Tracker, Verdict }
import ./helpers { feed, hourly, time, tracker_for }

test "the budget is a share of the outcomes in the period" {
  var tracker = tracker_for(hourly)
  feed(edit tracker, 70m, good: 399, bad: 1)
  expect tracker.budget(time(70m + 5s)) == Budget {
    since: time(10m),
    outcomes: 400,
    failures: 1,
    remaining_failures: 3,
    remaining_share: 0.75,
  }
}

test "a budget can be untouched, spent or overspent" {
  var tracker = tracker_for(hourly)
  expect tracker.budget(time(0s)) is Budget { remaining_failures: 0, .. }
  expect tracker.budget(time(0s)).remaining_share == 1.0
  feed(edit tracker, 0s, good: 99, bad: 1)
  expect tracker.budget(time(0s)) is Budget { remaining_failures: 0, .. }
  expect tracker.budget(time(0s)).remaining_share == 0.0
  feed(edit tracker, 0s, bad: 1)
  expect tracker.budget(time(0s)).remaining_failures == -1
  expect tracker.budget(time(0s)).remaining_share < 0.0
}

test "an outcome counts for the whole period, and at most one bucket more" {
  var tracker = tracker_for(hourly)
  feed(edit tracker, each(0s, 1m - 1us), bad: 1)
  expect tracker.budget(time(61m - 1us)).failures == 1
  expect tracker.budget(time(61m)).failures == 0
}

test "a late report counts at its own time, while that's in the period" {
  var tracker = tracker_for(hourly)
  feed(edit tracker, 70m, good: 1)
  expect tracker.record(:bad, at: time(10m), now: time(70m)) == :counted
  expect tracker.record(:bad, at: time(10m - 1us), now: time(70m)) fails :too_old
  expect tracker.budget(time(70m)).failures == 1
  expect tracker.budget(time(71m)).failures == 0
}

test "a timestamp in the future is refused, and costs no history" {
  var tracker = tracker_for(hourly)
  feed(edit tracker, 0s, bad: 1)
  expect tracker.record(:good, at: time(each(1us, 1_000_000h)), now: time(0s)) fails :in_future
  expect tracker.budget(time(0s)).outcomes == 1
}

test "after the clock steps back, the budget says what it still covers" {
  var tracker = tracker_for(hourly)
  feed(edit tracker, 5m, bad: 1)
  feed(edit tracker, 80m, bad: 1)
  feed(edit tracker, 30m, good: 1)
  budget = tracker.budget(time(30m))
  expect budget.since == time(20m) and budget.outcomes == 1 and budget.failures == 0
  expect tracker.record(:bad, at: time(5m), now: time(30m)) fails :too_old
}

data Parcel { took: Duration, was_canceled: Bool = false }

fn on_time(parcel: Parcel, promised: Duration) -> Verdict {
  if parcel.was_canceled { :ignored } else if parcel.took <= promised { :good } else { :bad }
}

test "the user's function judges the user's own outcomes" {
  var tracker = Tracker<Parcel>.new(hourly, on_time(_, 48h))
  now = time(0s)
  expect tracker.record(Parcel { took: 48h }, now, now) == :counted
  expect tracker.record(Parcel { took: 49h }, now, now) == :counted
  expect tracker.record(Parcel { took: 49h, was_canceled: true }, now, now) == :ignored
  expect tracker.budget(now) is Budget { outcomes: 2, failures: 1, .. }
}

expect tracker_for(Objective { ..hourly, permitted: 0 }) fails :bad_permitted_rate
