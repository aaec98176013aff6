import errorbudget { Alert, Objective, Rule }
import ./helpers { between, feed, firing, run, time, tracker_for }

const fast = Rule { name: "fast", long: 10m, short: 2m, threshold: 5 }
const slow = Rule { name: "slow", long: 1h, short: 10m, threshold: 1 }
const objective = Objective { permitted: 0.01, period: 1h, rules: [fast, slow] }

test "a rule needs its long window to start firing, and its short one to go on" {
  var tracker = tracker_for(objective)
  run(edit tracker, 0, 60, bad: 0)
  run(edit tracker, 60, 62, bad: 20)
  expect firing(tracker, 62m) == []
  run(edit tracker, 62, 63, bad: 20)
  expect tracker.alerts(time(63m)) == [Alert { rule: fast, long_burn: 6.0, short_burn: 20.0 }]
  run(edit tracker, 63, 64, bad: 20)
  expect firing(tracker, 64m) == ["fast", "slow"]
  run(edit tracker, 64, 66, bad: 0)
  expect firing(tracker, 66m) == ["slow"]
}

test "burning at exactly the threshold doesn't fire, and one more failure does" {
  var tracker = tracker_for(objective)
  run(edit tracker, 0, 60, bad: 1)
  expect firing(tracker, 60m) == []
  tracker.record(:bad, at: time(59m), now: time(60m))
  expect firing(tracker, 60m) == ["slow"]
}

test "a bucket joins the windows when it ends, and an empty window doesn't fire" {
  var tracker = tracker_for(objective)
  expect firing(tracker, 0s) == []
  feed(edit tracker, 0s, bad: 1)
  expect firing(tracker, 1m - 1us) == []
  expect firing(tracker, each(1m, 3m - 1us)) == ["fast", "slow"]
  expect firing(tracker, 3m) == ["slow"]
  expect firing(tracker, 11m) == []
}

test "failures during maintenance fire nothing" {
  var tracker = tracker_for(objective)
  tracker.add_maintenance(between(10m, 20m))
  run(edit tracker, 0, 10, bad: 0)
  run(edit tracker, 10, 21, bad: 100)
  expect firing(tracker, 20m) == []
  expect firing(tracker, 21m) == ["fast", "slow"]
  tracker.add_maintenance(between(20m, 21m))
  expect firing(tracker, 21m) == []
}

test "successes during maintenance don't hide failures outside it" {
  var tracker = tracker_for(objective)
  tracker.add_maintenance(between(0s, 30s))
  feed(edit tracker, 0s, good: 1000)
  feed(edit tracker, 30s, good: 9, bad: 1)
  expect firing(tracker, 1m) == ["fast", "slow"]
}

test "a window that's partly forgotten doesn't fire" {
  var tracker = tracker_for(objective)
  feed(edit tracker, 0s, good: 1000)
  feed(edit tracker, 5m, bad: 1)
  feed(edit tracker, 63m, good: 1)
  expect firing(tracker, 6m) == []
}

test "a threshold that no failure rate can pass is accepted, and never fires" {
  rule = Rule { ..fast, threshold: each(100, 9_000_000_000_000) }
  var tracker = tracker_for(Objective { ..objective, rules: [rule] })
  run(edit tracker, 0, 10, bad: 100)
  expect firing(tracker, 10m) == []
}
