fn with_rule(long: Duration, short: Duration, threshold: Burn) -> Objective {
  Objective {
    permitted: 0.001,
    period: 24h,
    rules: [Rule { name: "page", long, short, threshold }],
  }
}

test "a threshold of 1 is the lowest that's accepted" {
  with_rule(1h, 5m, each(1, 14.4, 1_000_000)).check()
  expect with_rule(1h, 5m, each(0.999999, 0, -2)).check() fails :threshold_too_low("page")
}

test "a window is a whole number of buckets within the period" {
  with_rule(24h, 1m, 2).check()
  with_rule(1h, 1h, 2).check()
  bad = each(0s, -1m, 30s, 90s, 24h + 1m)
  expect with_rule(bad, 1m, 2).check() fails :bad_window("page")
  expect with_rule(24h, bad, 2).check() fails :bad_window("page")
}

expect with_rule(5m, 1h, 2).check() fails :windows_swapped("page")

test "an objective has to permit some failures, but not all" {
  expect Objective { permitted: each(0, 1), period: 1h }.check() fails :bad_permitted_rate
}

test "the period is a whole number of buckets" {
  expect Objective { permitted: 0.1, period: 1h, bucket: each(0s, -1m) }.check() fails :bad_bucket
  expect Objective { permitted: 0.1, period: each(0s, -1h, 90s) }.check() fails :bad_period
}

test "the pace window is a whole number of buckets within the period" {
  objective = Objective { permitted: 0.1, period: 1h, pace_window: each(0s, 90s, 61m) }
  expect objective.check() fails :bad_pace_window
}
