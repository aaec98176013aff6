import errorbudget { BadTimestamp, Budget, InvalidObjective, Objective, Rule, Tracker, Verdict }
import ./helpers { between, burns, feed, firing, guarded, page, restored, time, tracker_for, web }

const year = 365 * 24h

fn after_five_failures(objective: Objective) -> Tracker<Verdict> {
  var tracker = tracker_for(objective)
  feed(edit tracker, 0s, bad: 5)
  tracker
}

test "one call with a clock that's a year ahead costs no history" {
  var tracker = after_five_failures(guarded)
  expect tracker.record(:good, time(each(year, 0s)), time(year)) fails :clock_jumped
  expect tracker.record(:bad, time(1m), time(1m)) == :counted
  expect tracker.budget(time(2m)) is Budget { outcomes: 6, failures: 6, .. }
  expect firing(tracker, 2m) == ["page"]
}

test "a pause of exactly max_pause is believed" {
  var tracker = after_five_failures(guarded)
  expect tracker.record(:good, time(24h + 1us), time(24h + 1us)) fails :clock_jumped
  expect tracker.record(:good, time(24h), time(24h)) == :counted
}

test "maintenance isn't part of a pause" {
  var tracker = after_five_failures(guarded)
  tracker.add_maintenance(between(1h, 49h))
  expect tracker.record(:good, time(72h + 1us), time(72h + 1us)) fails :clock_jumped
  expect tracker.record(:good, time(72h), time(72h)) == :counted
}

test "a longer pause is refused until it's confirmed" {
  var tracker = after_five_failures(guarded)
  for _ in 0..2 {
    expect tracker.record(:good, time(72h), time(72h)) fails :clock_jumped
  }

  tracker.confirm_time(time(72h))
  expect tracker.record(:good, time(72h), time(72h)) == :counted
  expect tracker.budget(time(72h)) is Budget { outcomes: 6, failures: 5, .. }
}

expect "{BadTimestamp.clock_jumped}".contains("confirm_time")

test "the first outcome is guarded only if the time has been confirmed" {
  var unconfirmed = tracker_for(guarded), confirmed = tracker_for(guarded)
  confirmed.confirm_time(time(0s))
  expect unconfirmed.record(:good, time(year), time(year)) == :counted
  expect confirmed.record(:good, time(year), time(year)) fails :clock_jumped
}

test "any jump is believed without a max_pause" {
  var tracker = after_five_failures(web)
  tracker.confirm_time(time(0s))
  expect tracker.record(:good, time(year), time(year)) == :counted
}

test "only a time in the future is reported before a jump" {
  var tracker = after_five_failures(guarded)
  tracker.add_maintenance(between(71h, 73h))
  expect tracker.record(:good, time(72h + 1us), time(72h)) fails :in_future
  expect tracker.record(:good, time(-year), time(72h)) fails :clock_jumped
  expect tracker.record(:good, time(72h), time(72h)) fails :clock_jumped
  expect tracker.record(:ignored, time(70h), time(72h)) fails :clock_jumped
}

test "a weekend of ignored outcomes isn't a clock jump, with or without a restart" {
  var tracker = tracker_for(guarded)
  feed(edit tracker, 0s, good: 1)
  for hour in 1..=48 {
    expect tracker.record(:ignored, time(1h * hour), time(1h * hour)) == :ignored
  }

  if each(false, true) {
    tracker = restored(guarded, [tracker.snapshot("a")], time(48h + 5s))
  }

  expect tracker.record(:bad, time(48h + 10s), time(48h + 10s)) == :counted
  expect tracker.budget(time(48h + 1m)) is Budget { outcomes: 2, failures: 1, .. }
  expect burns(tracker, 48h + 1m) == [(page, 1000.0, 1000.0)]
}

test "an ignored outcome ends a pause, unless it's refused" {
  var tracker = after_five_failures(guarded)
  expect tracker.record(:ignored, time(24h + 1us), time(24h + 1us)) fails :clock_jumped
  expect tracker.record(:ignored, time(23h), time(23h)) == :ignored
  expect tracker.record(:good, time(47h + 1us), time(47h + 1us)) fails :clock_jumped
  expect tracker.record(:good, time(47h), time(47h)) == :counted
}

test "an outcome in maintenance doesn't end a pause" {
  var tracker = after_five_failures(guarded)
  tracker.add_maintenance(between(20h, 21h))
  expect tracker.record(each(Verdict.all), time(20h), time(23h)) == :in_maintenance
  expect tracker.record(:good, time(26h), time(26h)) fails :clock_jumped
}

test "an ignored outcome forgets nothing" {
  var tracker = after_five_failures(guarded)
  tracker.confirm_time(time(31 * 24h))
  expect tracker.record(:ignored, time(31 * 24h), time(31 * 24h)) == :ignored
  expect tracker.budget(time(1m)) is Budget { outcomes: 5, failures: 5, .. }
}

test "a first outcome that's ignored guards the next" {
  var tracker = tracker_for(guarded)
  expect tracker.record(:ignored, time(0s), time(0s)) == :ignored
  expect tracker.record(:good, time(year), time(year)) fails :clock_jumped
}

test "confirming a time before the period doesn't bring back forgotten maintenance" {
  var tracker = tracker_for(Objective { ..guarded, period: 1h, rules: [] })
  tracker.add_maintenance(between(0s, 48h))
  feed(edit tracker, 50h, good: 1)
  tracker.confirm_time(time(0s))
  expect tracker.record(:good, time(50h), time(50h)) fails :clock_jumped
}

test "max_pause is longer than 0s, and needn't be whole buckets" {
  expect tracker_for(Objective { ..web, max_pause: each(1us, 90s) }) succeeds
  expect tracker_for(Objective { ..web, max_pause: year }) fails :bad_max_pause
  expect tracker_for(Objective { ..web, max_pause: each(0s, -1us) }) fails :bad_max_pause
}

test "a bad permitted rate or a bad lateness is reported before a max_pause of 0s" {
  objective = Objective { ..web, max_pause: 0s }
  expect tracker_for(Objective { ..objective, permitted: 0 }) fails :bad_permitted_rate
  expect tracker_for(Objective { ..objective, lateness: each(90s, 30 * 24h) }) fails :bad_lateness
}

const day_page = Rule { name: "page", long: 23h, short: 1h, threshold: 1 }
const day = Objective { ..web, period: 24h, max_pause: 1h, rules: [day_page] }

fn day_with(long: Duration) -> Objective { Objective { ..day, rules: [Rule { ..day_page, long }] } }

test "max_pause, lateness and each long window have to fit within the period together" {
  objective = each(
    day_with(long: 24h),
    Objective { ..day, max_pause: 1h + 1us },
    Objective { ..day, lateness: 1m },
    Objective { ..day, rules: [day_page, Rule { ..day_page, name: "ticket", long: 23h + 1m }] },
  )

  expect tracker_for(objective) fails :bad_max_pause
  expect restored(
    objective,
    [tracker_for(day).snapshot("a")],
    time(0s),
  ) fails InvalidObjective.bad_max_pause
}

expect "{InvalidObjective.bad_max_pause}".contains("long window")

test "an exact fit is accepted, as is an objective with no max_pause or no rules" {
  objective = each(
    day,
    Objective { ..day_with(long: 22h + 59m), lateness: 1m },
    Objective { ..day_with(long: 24h), max_pause: none },
    Objective { ..day, rules: [], max_pause: year },
  )

  expect tracker_for(objective) succeeds
}

test "a max_pause that doesn't fit comes after a bad lateness, and before a bad minimum" {
  expect tracker_for(Objective { ..day_with(long: 24h), lateness: 1m }) fails :bad_lateness
  no_minimum = Rule { ..day_page, long: 24h, min_failures: 0 }
  expect tracker_for(Objective { ..day, rules: [no_minimum] }) fails :bad_max_pause
}

test "a replica whose clock is max_pause fast doesn't silence the longest rule that fits" {
  set_time_limit(120s)
  var a = tracker_for(day), b = tracker_for(day)
  for minute in 0..2_880 {
    at = 1m * minute + 58s
    feed(edit a, at, bad: 1)
    feed(edit b, at + 1h, bad: 1)
    whole = restored(day, [a.snapshot("a"), b.snapshot("b")], time(at + 1s))
    expect firing(whole, at + 1s) == if minute == 0 { [] } else { ["page"] }
  }
}
