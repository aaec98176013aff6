import errorbudget { Delay, Gap, Objective, Rate, Rule, Spacing }
import ./helpers { firing, needing, time, tracker_for, web }
import ./player { Incident, percent_rate, play }

fn stated(objective: Objective, rate: Rate, check_every: Spacing, outcome_every: Gap) -> Delay {
  tracker_for(objective).detection_delays(rate, check_every, outcome_every)[0].delay
}

fn ideal(objective: Objective, rate: Rate, check_every: Spacing) -> Delay {
  tracker_for(objective).ideal_detection_delays(rate, check_every)[0].delay
}

// A total outage needs 52s, which is 1 bucket, and 10% needs 8.64m, which is 9.
expect ideal(web, 1, 30s) == :within(2m + 30s)
expect ideal(web, 0.1, 30s) == :within(10m + 30s)
expect ideal(web, 0.014400001, 0s) == :within(61m)

test "a rate at or below the threshold may never fire" {
  expect ideal(web, each(0, 0.001, 0.0144), 30s) == :may_never_fire
}

test "thin traffic takes longer, and may never show the rate in the short window" {
  expect stated(web, 0.1, 30s, outcome_every: 10s) == :within(12m + 30s)
  expect stated(web, 0.1, 30s, outcome_every: 1m) == :may_never_fire
}

// The three failures may need a fourth outcome, and those need over 8m, which is 9 buckets.
test "a delay waits for the minimum, if that comes after the windows tip" {
  expect stated(web, 1, 30s, outcome_every: 2m) == :within(6m + 30s)
  expect stated(needing(3), 1, 30s, outcome_every: 2m) == :within(10m + 30s)
  expect stated(needing(3), 0.1, 30s, outcome_every: 10s) == :within(12m + 30s)
}

test "an ideal delay counts on one failure from each bucket" {
  expect ideal(needing(3), 1, 30s) == :within(4m + 30s)
  expect ideal(needing(3), 0.1, 30s) == :within(10m + 30s)
}

test "ideal traffic isn't the same as the smallest gap" {
  expect ideal(needing(3), 1, 30s) == :within(4m + 30s)
  expect ideal(needing(61), 1, 30s) == :may_never_fire
  expect stated(needing(each(3, 61)), 1, 30s, outcome_every: 1us) == :within(2m + 30s)
}

test "a rule may never fire if its long window might not hold its minimum" {
  expect stated(needing(28), 1, 0s, outcome_every: 2m) == :within(1h)
  expect stated(needing(29), 1, 0s, outcome_every: 2m) == :may_never_fire
  expect ideal(needing(60), 1, 0s) == :within(61m)
  expect ideal(needing(61), 1, 0s) == :may_never_fire
}

test "the largest minimum doesn't overflow" {
  objective = needing(Int.max_value())
  expect ideal(objective, 1, 0s) == :may_never_fire
  expect stated(objective, 1, 0s, outcome_every: 1us) == :may_never_fire

  ages = 1us * (1 << 59)
  rule = Rule { ..objective.rules[0], long: ages, short: ages }
  lasting = Objective { ..objective, period: ages, bucket: 1us, rules: [rule] }
  expect stated(lasting, 1, 0s, outcome_every: ages / 4) == :may_never_fire
}

test "the largest inputs don't overflow" {
  longest = 1us * (1 << 60)
  rule = Rule { name: "", long: longest, short: longest, threshold: each(1, 9_000_000_000_000) }
  objective = Objective { permitted: 0.5, period: longest, bucket: 1us, rules: [rule] }
  expect ideal(objective, 1, longest) == :may_never_fire
  expect stated(objective, 1, longest, longest) == :may_never_fire
}

const small = Objective {
  permitted: 0.05,
  period: 2m,
  bucket: 10s,
  pace_window: 1m,
  rules: [Rule { name: "page", long: 2m, short: 30s, threshold: 2 }],
}

// The rules of `small` that are firing at each second, for ten minutes.
fn play_small(
  percent: Int,
  onset: Int,
  outcome_every: Int = 1,
  maintenance: (Int, Int) = (0, 0),
) -> List<List<Text>> {
  play(
    Incident { objective: small, tick: 1s, per: outcome_every, onset, percent, maintenance },
    600,
  )
}

// The second at which a check first sees the rule fire.
fn first_alert(seen: [List<Text>], check_every: Int, check_offset: Int) -> Int? {
  for second in check_offset..seen.size by check_every {
    if seen[second] == ["page"] { return second }
  }

  none
}

// The longest that detection takes, over every alignment of the onset and the checks.
fn slowest(percent: Int, check_every: Int, outcome_every: Int) -> Duration {
  var longest = 0
  for onset in 130..140 {
    seen = play_small(percent, onset, outcome_every)
    for check_offset in 0..check_every {
      second = first_alert(seen, check_every, check_offset) else panic("the rule never fired")
      longest = max(longest, second - onset)
    }
  }

  1s * longest
}

test "when every bucket shows the rate, the delay is met, with under two buckets to spare" {
  percent = each(20, 30, 50, 100)
  check_every = each(1, 7, 25)
  :within(bound) = ideal(small, percent_rate(percent), 1s * check_every) else panic("it's over 10%")
  expect bound - 20s < slowest(percent, check_every, 1) <= bound
}

test "the delay is met in thin traffic, at the stated pace or a faster one" {
  (percent, gap) = each((15, 1), (19, 2), (27, 3), (43, 6), (77, 9), (100, 12))
  :within(bound) = stated(small, percent_rate(percent), 7s, 1s * gap) else panic("there's enough")
  expect slowest(percent, 7, each(1..=gap)) <= bound
}

test "the delay is met after the onset or the end of maintenance, whichever is later" {
  maintenance = each((20, 125), (60, 133), (125, 150), (140, 171), (150, 400))
  :within(bound) = stated(small, 0.3, 7s, 1s) else panic("it's over 10%")
  seen = play_small(percent: 30, onset: 133, maintenance: maintenance)
  expect first_alert(seen, check_every: 7, check_offset: each(0..7)) is some(second)
    and 1s * (second - max(133, maintenance.1)) <= bound
}

expect play_small(percent: 10, onset: 130).all(names => names.is_empty())

// In a total outage every bucket shows the rate, but with an outcome every 7s they hold 1 or 2.
test "the ideal delay is missed if buckets differ in size, even when each shows the rate" {
  rule = Rule { name: "page", long: 2m, short: 30s, threshold: 1.66 }
  objective = Objective { ..small, rules: [rule] }
  onset = 148s
  var tracker = tracker_for(objective)
  for second in 0..170 by 7 {
    at = 1s * second
    tracker.record(if at >= onset { :bad } else { :good }, time(at), time(at))
  }

  expect firing(tracker, onset + 21s) == []
  expect firing(tracker, onset + 22s) == ["page"]
  expect ideal(objective, 1, 0s) == :within(20s)
  expect stated(objective, 1, 0s, outcome_every: 7s) == :within(40s)
}

// A request comes each second, so every bucket has 60, but it can't hold 1.6% of them.
test "a delay that's stated for a request each second is met" {
  per_thousand = each(15, 16, 19, 100)
  var tracker = tracker_for(web)
  :within(bound) = stated(web, Rate.units(per_thousand * 1_000_000), 1m, 1s) else {
    expect per_thousand < 19
    return
  }

  onset = 3600 + 10 * each(0..6)
  var was_seen = false
  for second in 0..=onset + bound / 1s {
    if second % 60 == 0 and firing(tracker, 1s * second) == ["page"] { was_seen = true }
    is_failure = second >= onset and (second - onset + 1) * per_thousand % 1000 < per_thousand
    tracker.record(if is_failure { :bad } else { :good }, time(1s * second), time(1s * second))
  }

  expect was_seen
}
