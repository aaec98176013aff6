import errorbudget { Budget, Objective, Tracker, Verdict }
import ./helpers { feed, firing, time, tracker_for, web }

const year = 365 * 24h
const guarded_web = Objective { ..web, max_pause: 24h }

fn after_five_failures(objective: Objective) -> Tracker<Verdict> {
  var tracker = tracker_for(objective)
  feed(edit tracker, 0s, bad: 5)
  tracker
}

test "one call with a clock that's a year ahead costs no history" {
  var tracker = after_five_failures(guarded_web)
  _ = tracker.record(:good, time(year), time(year)) catch _ {}
  expect tracker.record(:bad, time(1m), time(1m)) == :counted
  expect tracker.budget(time(2m)) is Budget { outcomes: 6, failures: 6, .. }
  expect firing(tracker, 2m) == ["page"]
}

test "max_pause is longer than 0s, and needn't be whole buckets or fit the period" {
  expect tracker_for(Objective { ..web, max_pause: each(1us, 90s, year) }) succeeds
  expect tracker_for(Objective { ..web, max_pause: each(0s, -1us) }) fails :bad_max_pause
}

test "every other fault is reported before a bad max_pause" {
  objective = Objective { ..web, max_pause: 0s }
  expect tracker_for(Objective { ..objective, permitted: 0 }) fails :bad_permitted_rate
  expect tracker_for(Objective { ..objective, lateness: each(90s, 30 * 24h) }) fails :bad_lateness
}
