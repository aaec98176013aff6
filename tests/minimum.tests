import errorbudget { InvalidObjective, Objective, Rule, Tracker, Verdict }
import ./helpers { between, burns, feed, needing, page, restored, time, tracker_for, web }

const note = Rule { ..page, name: "note" }
const page_at_three = Rule { ..page, min_failures: 3 }

test "a minimum is 1 unless it's set, and may be anything from there up" {
  expect page.min_failures == 1
  expect tracker_for(needing(each(1, 3, Int.max_value()))) succeeds
  expect tracker_for(needing(each(0, -1, Int.min_value()))) fails :bad_min_failures("page")
}

const two_bad_minimums = Objective {
  ..web,
  rules: [Rule { ..page, min_failures: 0 }, Rule { ..note, min_failures: -1 }],
}

test "the first rule with a bad minimum is named, for a new tracker and for a restore" {
  expect tracker_for(two_bad_minimums) fails :bad_min_failures("page")
  snapshot = tracker_for(web).snapshot("a")
  expect restored(two_bad_minimums, [snapshot], time(0s)) fails :bad_min_failures("page")

  only_second = Objective { ..web, rules: [page, Rule { ..note, min_failures: 0 }] }
  expect tracker_for(only_second) fails :bad_min_failures("note")
}

test "every other reason to reject an objective comes before a bad minimum" {
  var too_low = copy two_bad_minimums
  too_low.rules[1].threshold = 0.5
  expect tracker_for(too_low) fails :threshold_too_low("note")
  expect tracker_for(Objective { ..two_bad_minimums, lateness: 30s }) fails :bad_lateness
  expect tracker_for(Objective { ..two_bad_minimums, max_pause: 0s }) fails :bad_max_pause
}

expect "{InvalidObjective.bad_min_failures("page")}"
  == "rule page: min_failures has to be 1 or more"

// An outcome at each even minute of the first hour, which is bad at the minutes that are listed.
fn quiet(objective: Objective, bad_minutes: [Int]) -> Tracker<Verdict> {
  var tracker = tracker_for(objective)
  for minute in 0..60 by 2 {
    at = time(1m * minute)
    tracker.record(if bad_minutes.has(minute) { :bad } else { :good }, at, at)
  }

  tracker
}

test "a rule waits for its minimum, and exactly that many is enough" {
  expect burns(quiet(needing(3), [58]), 1h) == []
  expect burns(quiet(needing(3), [10, 58]), 1h) == []
  expect burns(quiet(needing(3), [10, 20, 58]), 1h) == [(page_at_three, 100.0, 500.0)]
  expect burns(quiet(needing(Int.max_value()), [10, 20, 58]), 1h) == []
}

test "a failure that's too few to fire still spends the budget" {
  tracker = quiet(needing(3), [58])
  budget = tracker.budget(time(1h))
  expect budget.outcomes == 30 and budget.failures == 1 and budget.remaining_failures == -1
  expect tracker.forecast(time(1h)) == :overspent
}

test "a rule stops when a failure that it needs leaves the long window" {
  tracker = quiet(needing(3), [0, 30, 58])
  expect burns(tracker, 1h) == [(page_at_three, 100.0, 500.0)]
  expect burns(tracker, 61m) == []
  expect burns(quiet(web, [0, 30, 58]), 61m) == [(page, 2000.0 / 29.0, 500.0)]
}

test "a failure in the open bucket doesn't count toward the minimum yet" {
  var tracker = quiet(needing(3), [30, 58])
  feed(edit tracker, 1h + 10s, bad: 1)
  expect burns(tracker, 1h + 30s) == []
  expect burns(tracker, 61m) == [(page_at_three, 100.0, 2000.0 / 3.0)]
}

test "a failure that lateness keeps out of the window doesn't count toward the minimum yet" {
  tracker = quiet(Objective { ..needing(3), lateness: 2m }, [10, 56, 58])
  expect burns(tracker, 1h + 30s) == []
  expect burns(tracker, 61m) == [(page_at_three, 100.0, 2000.0 / 3.0)]
}

test "the minimum fires nothing unless both windows burn too fast" {
  var busy = tracker_for(needing(3))
  feed(edit busy, 10s, good: 997, bad: 3)
  expect burns(busy, 1m) == []
  expect burns(quiet(needing(3), [10, 20, 30]), 1h) == []
}

test "a failure that maintenance takes back doesn't count toward the minimum" {
  var tracker = quiet(needing(3), [10, 20, 58])
  tracker.add_maintenance(between(10m, 11m))
  expect burns(tracker, 1h) == []
}

test "a minimum that's set at a restore counts every replica's failures" {
  var replica = tracker_for(web)
  feed(edit replica, 10s, bad: 1)
  var snapshots = ["a", "b", "c"].map(name => replica.snapshot(name))
  expect burns(restored(needing(3), snapshots, time(1m)), 1m) == [(page_at_three, 1000.0, 1000.0)]
  _ = snapshots.remove(each(0..3))
  expect burns(restored(needing(3), snapshots, time(1m)), 1m) == []
}

test "each rule has its own minimum" {
  objective = Objective { ..web, rules: [page_at_three, note] }
  expect burns(quiet(objective, [58]), 1h) == [(note, 1000.0 / 30.0, 500.0)]
}
