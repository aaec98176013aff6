import errorbudget { Objective }
import ./helpers { between, feed, run, time, tracker_for }

const objective = Objective { permitted: 0.02, period: 2h, pace_window: 10m }

test "a budget runs out when the pace has spent what's left" {
  var tracker = tracker_for(objective)
  run(edit tracker, 0, 50, bad: 0)
  run(edit tracker, 50, 60, bad: 6)

  // 60 failures are left, and each minute brings 6 and allows 2.
  expect tracker.budget(time(60m)).remaining_failures == 60
  expect tracker.forecast(time(60m)) == :runs_out(time(75m))

  tracker.add_maintenance(between(70m, 90m))
  expect tracker.forecast(time(60m)) == :runs_out(time(95m))
}

test "a forecast comes true, to within a bucket, if the pace holds" {
  bad = each(3, 4, 7, 15)
  var tracker = tracker_for(objective)
  run(edit tracker, 0, 190, bad: 0)
  run(edit tracker, 190, 200, bad: bad)
  :runs_out(predicted) = tracker.forecast(time(200m)) else panic("the pace is a losing one")

  var minute = 200
  while tracker.budget(time(1m * minute)).remaining_failures >= 0 {
    run(edit tracker, minute, minute + 1, bad: bad)
    minute += 1
  }

  expect (time(1m * minute) - predicted).abs() <= 1m
}

test "a pace within the permitted rate lasts" {
  var tracker = tracker_for(objective)
  run(edit tracker, 0, 200, bad: each(0, 1, 2))
  expect tracker.forecast(time(200m)) == :lasts
}

test "a good pace can still run out, when old successes leave the period" {
  var tracker = tracker_for(objective)
  feed(edit tracker, 0s, good: 20_000)
  feed(edit tracker, 30m, bad: 300)
  run(edit tracker, 50, 60, bad: 1)
  expect tracker.forecast(time(60m)) == :runs_out(time(121m))
}

test "neither maintenance nor the time before the first outcome slows the pace" {
  var tracker = tracker_for(objective)
  tracker.add_maintenance(between(1m, 3m))
  run(edit tracker, 0, 3, bad: 0)
  run(edit tracker, 3, 4, bad: 5)
  feed(edit tracker, 4m, good: 100)

  // The pace is a loss of 1 in 2 minutes, and the open bucket leaves 1 to spare.
  expect tracker.forecast(time(4m)) == :runs_out(time(6m))
}

test "a losing pace runs out after maintenance that outlasts the period" {
  var tracker = tracker_for(objective)
  run(edit tracker, 0, 10, bad: 3)
  feed(edit tracker, 10m, good: 1000)
  tracker.add_maintenance(between(10m + 1s, 48h))
  expect tracker.forecast(time(10m + 1s)) == :runs_out(time(48h))
}

test "outcomes that the pace is yet to bring leave the period too" {
  var tracker = tracker_for(Objective { permitted: 0.02, period: 24h, bucket: 1h })
  tracker.add_maintenance(between(18h, 80h))  // It's closed for the weekend.
  feed(edit tracker, 16h, good: 97, bad: 3)
  feed(edit tracker, 17h, good: 90)

  // The last 6 minutes before it closes leave with the rest of their bucket, at 42h.
  expect tracker.forecast(time(17h + 54m)) == :runs_out(time(80h))
}

test "there's no forecast without a pace, or once the budget is overspent" {
  var tracker = tracker_for(objective)
  expect tracker.forecast(time(0s)) == :no_recent_traffic
  run(edit tracker, 0, 1, bad: 2)
  expect tracker.forecast(time(each(0s, 11m))) == :no_recent_traffic
  feed(edit tracker, 0s, bad: 1)
  expect tracker.forecast(time(each(0s, 1m, 11m))) == :overspent
}
