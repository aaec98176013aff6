import errorbudget { Budget, Objective, Tracker, Verdict }
import ./helpers { feed, firing, time, tracker_for, web }

const year = 365 * 24h

fn after_five_failures(objective: Objective) -> Tracker<Verdict> {
  var tracker = tracker_for(objective)
  feed(edit tracker, 0s, bad: 5)
  tracker
}

test "one call with a clock that's a year ahead costs no history" {
  var tracker = after_five_failures(web)
  _ = tracker.record(:good, time(year), time(year)) catch _ {}
  expect tracker.record(:bad, time(1m), time(1m)) == :counted
  expect tracker.budget(time(2m)) is Budget { outcomes: 6, failures: 6, .. }
  expect firing(tracker, 2m) == ["page"]
}
