import errorbudget { Objective, Rule, Tracker, Verdict }
import ./helpers { firing, page, time, tracker_for, web }

const late_web = Objective { ..web, lateness: 6m }

// There's an outcome each second, and all fail from 2h on. Each is recorded 6m after it happened.
fn outage_as_of(objective: Objective, now: Duration) -> Tracker<Verdict> {
  var tracker = tracker_for(objective)
  for second in 0..=(now - 6m) / 1s {
    at = 1s * second
    tracker.record(if at < 2h { :good } else { :bad }, time(at), time(at + 6m))
  }

  tracker
}

test "an outage fires a rule, though every report is later than its short window" {
  now = 3h + 6m - 1s
  tracker = outage_as_of(late_web, now)
  expect tracker.budget(time(now)).failures == 3600
  expect firing(tracker, now) == ["page"]
}

test "lateness is zero or more whole buckets" {
  expect tracker_for(Objective { ..web, lateness: each(0s, 1m, 6m) }) succeeds
  expect tracker_for(Objective { ..web, lateness: each(90s, -1m) }) fails :bad_lateness
}

test "lateness fits within the period, together with the pace window and each long window" {
  brief = Rule { ..page, long: 5m }
  objective = each(
    Objective { ..web, period: 2h },
    Objective { ..web, period: 2h, pace_window: 30m },
    Objective { ..web, period: 2h, pace_window: 30m, rules: [brief, page, brief] },
    Objective { ..web, period: 2h, rules: [] },
  )
  expect tracker_for(Objective { ..objective, lateness: 1h }) succeeds
  expect tracker_for(Objective { ..objective, lateness: 61m }) fails :bad_lateness
}

test "lateness doesn't fit beside a window of the longest period" {
  longest = 1us * (1 << 60)
  objective = Objective { permitted: 0.5, period: longest, bucket: 1us, pace_window: longest }
  expect tracker_for(Objective { ..objective, lateness: each(1us, longest) }) fails :bad_lateness
}

test "a fault in any rule is reported before bad lateness" {
  rules: List<Rule> = [page, Rule { ..page, name: "low", threshold: 0.5 }]
  objective = Objective { ..web, period: 2h, rules, lateness: each(90s, 61m) }
  expect tracker_for(objective) fails :threshold_too_low("low")
}
