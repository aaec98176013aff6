import errorbudget { Budget }
import ./helpers { between, feed, hourly, time, tracker_for }

test "maintenance is excluded to the microsecond, even inside a bucket" {
  var tracker = tracker_for(hourly)
  tracker.add_maintenance(between(10s, 20s))
  now = time(1m)
  expect tracker.record(:bad, time(10s - 1us), now) == :counted
  expect tracker.record(each(:good, :bad), time(10s), now) == :in_maintenance
  expect tracker.record(:bad, time(20s - 1us), now) == :in_maintenance
  expect tracker.record(:good, time(20s), now) == :counted
  expect tracker.budget(now) is Budget { outcomes: 2, failures: 1, .. }
}

test "maintenance that's declared afterward takes back its outcomes" {
  var tracker = tracker_for(hourly)
  feed(edit tracker, 30s, good: 5)
  feed(edit tracker, 1m + 30s, good: 2, bad: 7)
  feed(edit tracker, 2m + 10s, bad: 9)
  feed(edit tracker, 3m, bad: 1)
  tracker.add_maintenance(each(between(1m, 3m), between(31s, 2m + 11s)))
  expect tracker.budget(time(3m)) is Budget { outcomes: 6, failures: 1, .. }
}

test "maintenance that would split a bucket is refused, with an interval that would do" {
  var tracker = tracker_for(hourly)
  feed(edit tracker, 10s, bad: 1)
  feed(edit tracker, 50s, bad: 1)
  feed(edit tracker, 70s, bad: 1)
  var offered = between(0s, 0s)
  tracker.add_maintenance(between(30s, 90s)) catch :splits_bucket(wider) { offered = wider }
  expect offered == between(0s, 2m)
  expect tracker.record(:bad, time(80s), time(2m)) == :counted
  expect tracker.budget(time(2m)).failures == 4

  tracker.add_maintenance(offered)
  expect tracker.budget(time(2m)).failures == 0
}

test "the same maintenance can be declared again" {
  var tracker = tracker_for(hourly)
  tracker.add_maintenance(between(20s, 40s))
  feed(edit tracker, 10s, bad: 1)
  feed(edit tracker, 50s, bad: 1)
  tracker.add_maintenance(between(20s, 40s))
  expect tracker.budget(time(1m)).failures == 2
}

test "an empty interval excludes nothing, and a backward one is refused" {
  var tracker = tracker_for(hourly)
  tracker.add_maintenance(between(5s, 5s))
  expect tracker.add_maintenance(between(6s, 5s)) fails :ends_before_start
  expect tracker.record(:bad, time(5s), time(5s)) == :counted
}
