import errorbudget { Objective, Tracker, Verdict }
import ./helpers { firing, time, tracker_for, web }

// There's an outcome each second, and all fail from 2h on. Each is recorded 6m after it happened.
fn outage_as_of(objective: Objective, now: Duration) -> Tracker<Verdict> {
  var tracker = tracker_for(objective)
  for second in 0..=(now - 6m) / 1s {
    at = 1s * second
    tracker.record(if at < 2h { :good } else { :bad }, time(at), time(at + 6m))
  }

  tracker
}

test "an outage fires a rule, though every report is later than its short window" {
  now = 3h + 6m - 1s
  tracker = outage_as_of(web, now)
  expect tracker.budget(time(now)).failures == 3600
  expect firing(tracker, now) == ["page"]
}
