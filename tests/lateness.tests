import errorbudget { Budget, Forecast, Objective, Rule, Tracker, Verdict }
import ./helpers { burns, feed, firing, guarded, page, time, tracker_for, web }

const late_web = Objective { ..web, lateness: 6m }

// There's an outcome each second, and all fail from 2h on. Each is recorded 6m after it happened.
fn outage_as_of(objective: Objective, now: Duration) -> Tracker<Verdict> {
  var tracker = tracker_for(objective)
  for second in 0..=(now - 6m) / 1s {
    at = 1s * second
    tracker.record(if at < 2h { :good } else { :bad }, time(at), time(at + 6m))
  }

  tracker
}

test "an outage fires a rule, though every report is later than its short window" {
  now = 3h + 6m - 1s
  tracker = outage_as_of(late_web, now)
  expect tracker.budget(time(now)).failures == 3600
  expect firing(tracker, now) == ["page"]
}

test "a rule fires once the outage's first bucket has had time to be reported" {
  expect firing(outage_as_of(late_web, 2h + 7m - 1s), 2h + 7m - 1s) == []

  now = 2h + 7m
  expect burns(outage_as_of(late_web, now), now) == [(page, 1000.0 / 60.0, 200.0)]
  expect firing(outage_as_of(web, now), now) == []
}

test "the budget counts all that's been reported, whatever the lateness" {
  now = 2h + 7m
  expect outage_as_of(late_web, now).budget(time(now))
    is Budget { outcomes: 7261, failures: 61, remaining_failures: -54, .. }
  expect outage_as_of(late_web, now).budget(time(now)) == outage_as_of(web, now).budget(time(now))
}

test "a report that's later than the lateness still counts at its own time" {
  var tracker = tracker_for(late_web)
  expect tracker.record(:bad, at: time(0s), now: time(10m)) == :counted
  expect firing(tracker, each(10m, 12m - 1us)) == ["page"]
  expect firing(tracker, 12m) == []
  expect tracker.budget(time(12m)).failures == 1
}

test "late successes can page for a healthy service, unless the lateness covers them" {
  lateness = each(0s, 2m)
  var tracker = tracker_for(Objective { ..guarded, lateness })
  feed(edit tracker, 10s, bad: 1)
  expect burns(tracker, 1m) == if lateness == 0s { [(page, 1000.0, 1000.0)] } else { [] }

  for _ in 0..1_999 { tracker.record(:good, at: time(10s), now: time(2m)) }
  expect firing(tracker, 2m) == [] and firing(tracker, 3m) == []
  expect tracker.budget(time(3m))
    is Budget { outcomes: 2_000, failures: 1, remaining_failures: 1, .. }
}

test "each delay is longer by exactly the lateness" {
  (objective, expected) = each((web, 10m + 30s), (late_web, 16m + 30s))
  tracker = tracker_for(objective)
  expect tracker.detection_delays(0.1, 30s, outcome_every: 1s)[0].delay == :within(expected)
  expect tracker.ideal_detection_delays(0.1, 30s)[0].delay == :within(expected)
  expect tracker.detection_delays(0.01, 30s, outcome_every: 1s)[0].delay == :may_never_fire
  expect tracker.ideal_detection_delays(0.01, 30s)[0].delay == :may_never_fire
}

test "a forecast takes its pace from before the lateness, and starts from the budget now" {
  (lateness, expected) = each((2h, Forecast.runs_out(time(13h))), (0s, Forecast.no_recent_traffic))
  var tracker = tracker_for(Objective { permitted: 0.1, period: 30 * 24h, bucket: 1h, lateness })
  for _ in 0..1000 { tracker.record(:good, time(30m), time(4h)) }
  for index in 0..100 {
    tracker.record(if index < 80 { :good } else { :bad }, time(90m), time(4h))
  }

  expect tracker.budget(time(4h)).remaining_failures == 90
  expect tracker.forecast(time(4h)) == expected
}

test "lateness is zero or more whole buckets" {
  expect tracker_for(Objective { ..web, lateness: each(0s, 1m, 6m) }) succeeds
  expect tracker_for(Objective { ..web, lateness: each(90s, -1m) }) fails :bad_lateness
}

test "lateness fits within the period, together with the pace window and each long window" {
  brief = Rule { ..page, long: 5m }
  objective = each(
    Objective { ..web, period: 2h },
    Objective { ..web, period: 2h, pace_window: 30m },
    Objective { ..web, period: 2h, pace_window: 30m, rules: [brief, page, brief] },
    Objective { ..web, period: 2h, rules: [] },
  )
  expect tracker_for(Objective { ..objective, lateness: 1h }) succeeds
  expect tracker_for(Objective { ..objective, lateness: 61m }) fails :bad_lateness
}

test "lateness doesn't fit beside a window of the longest period" {
  longest = 1us * (1 << 60)
  objective = Objective { permitted: 0.5, period: longest, bucket: 1us, pace_window: longest }
  expect tracker_for(Objective { ..objective, lateness: each(1us, longest) }) fails :bad_lateness
}

test "a fault in any rule is reported before bad lateness" {
  rules: List<Rule> = [page, Rule { ..page, name: "low", threshold: 0.5 }]
  objective = Objective { ..web, period: 2h, rules, lateness: each(90s, 61m) }
  expect tracker_for(objective) fails :threshold_too_low("low")
}
