import errorbudget { BadMaintenance, BadSnapshot, Interval, InvalidObjective, Objective, Rule }
import ./helpers { between, burns, feed, firing, guarded, page, restored, time, tracker_for, web }

fn saved(source: Str, at: Duration, good: Int = 0, bad: Int = 0) -> List<u8> {
  var tracker = tracker_for(guarded)
  feed(edit tracker, at, good, bad)
  tracker.snapshot(source)
}

fn healthy() -> List<u8> { saved("a", 10s, good: 9_900) }
fn shaky() -> List<u8> { saved("b", 20s, good: 95, bad: 5) }
fn broken() -> List<u8> { saved("c", 30s, bad: 200) }

// The outcomes and the failures in the budget, when it's restored and asked at this time.
fn counts(snapshots: [List<u8>], at: Duration) -> (Int, Int) {
  budget = restored(guarded, snapshots, time(at)).budget(time(at))
  (budget.outcomes, budget.failures)
}

fn refusal(
  snapshots: [List<u8>],
  at: Duration = 1m,
  objective: Objective = guarded,
) -> BadSnapshot? {
  _ = restored(objective, snapshots, time(at)) catch BadSnapshot(reason) { return reason }
  none
}

test "a restart keeps the budget, the maintenance, the trusted time and each bucket's times" {
  var original = tracker_for(guarded)
  original.add_maintenance(between(2h, 3h))
  feed(edit original, 10s, good: 10_000)
  feed(edit original, 20s, bad: 4)

  var tracker = restored(guarded, [original.snapshot("a")], time(10m))
  budget = tracker.budget(time(10m))
  expect (budget.outcomes, budget.failures, budget.remaining_failures) == (10_004, 4, 6)
  expect tracker.record(:bad, time(150m), time(150m)) == :in_maintenance
  expect tracker.record(:good, time(25h + 21s), time(25h + 21s)) fails :clock_jumped
  expect tracker.record(:good, time(25h + 20s), time(25h + 20s)) == :counted

  var offer: Interval? = none
  tracker.add_maintenance(between(15s, 30s)) catch :splits_bucket(wider) { offer = wider }
  expect offer == between(0s, 1m)
  expect tracker.add_maintenance(between(21s, 30s)) succeeds
}

test "one replica's share can fire a rule that the whole service doesn't" {
  expect burns(restored(guarded, [shaky()], time(1m)), 1m) == [(page, 50.0, 50.0)]

  both = restored(guarded, [healthy(), shaky()], time(1m))
  budget = both.budget(time(1m))
  expect (budget.outcomes, budget.failures, budget.remaining_failures) == (10_000, 5, 5)
  expect firing(both, 1m).is_empty()
}

test "replicas add up in any order, or when some were joined already" {
  (a, b, c) = (healthy(), shaky(), broken())
  ab = restored(guarded, [a, b], time(1m)).snapshot("ab")
  lists: List<List<List<u8>>> = [
    [a, b, c],
    [a, c, b],
    [b, a, c],
    [b, c, a],
    [c, a, b],
    [c, b, a],
    [ab, c],
    [c, ab],
  ]

  for snapshots in lists {
    whole = restored(guarded, snapshots, time(1m))
    budget = whole.budget(time(1m))
    expect (budget.outcomes, budget.failures, budget.remaining_failures) == (10_200, 205, -195)
    burn = 205_000.0 / 10_200.0
    expect burns(whole, 1m) == [(page, burn, burn)]
  }
}

test "no snapshots give a new tracker" {
  expect counts([], 1m) == (0, 0)
  expect restored(guarded, [], time(1m)).snapshot("a") == tracker_for(guarded).snapshot("a")
}

test "the objective that's given applies to the saved outcomes" {
  strict = Objective { ..guarded, permitted: 0.0001, rules: [Rule { ..page, threshold: 4 }] }
  tracker = restored(strict, [healthy(), shaky()], time(1m))
  expect tracker.budget(time(1m)).remaining_failures == -4
  expect tracker.forecast(time(1m)) == :overspent
  expect burns(tracker, 1m) == [(strict.rules[0], 5.0, 5.0)]
}

test "another bucket or period is refused" {
  objective = each(Objective { ..guarded, bucket: 5m }, Objective { ..guarded, period: 28 * 24h })
  expect refusal([healthy(), shaky()], 1m, objective) == :different_buckets("a")
}

test "an unsound objective comes first, then damage, and then a repeated name" {
  twice: List<List<u8>> = [healthy(), shaky(), shaky(), healthy()]
  objective = Objective { ..guarded, period: each(30, 28) * 24h }
  expect refusal(twice, 1m, objective) == :duplicate_source("b")
  expect refusal(twice + [[], []], 1m, objective) == :damaged(4)

  unsound = Objective { ..objective, rules: [Rule { ..page, threshold: 0.5 }] }
  expect restored(unsound, twice, time(1m)) fails InvalidObjective.threshold_too_low("page")
  expect restored(unsound, [[]], time(1m)) fails InvalidObjective.threshold_too_low("page")
}

test "names are only the same if they're exactly the same" {
  names: List<Text> = ["", " ", "a", "A", "a ", "a\u{0}", "\u{e9}", "e\u{301}", "a".repeat(70_000)]
  snapshots = names.map(name => saved(name, 0s, bad: 1))
  expect counts(snapshots, 1m) == (9, 9)
  for place, name in names {
    expect refusal(snapshots + [snapshots[place]]) == :duplicate_source(name)
  }
}

test "one replica's maintenance takes back another's outcomes, unless it splits a bucket" {
  var a = tracker_for(guarded), b = tracker_for(guarded)
  a.add_maintenance(between(10m, 20m + 30s))
  feed(edit a, 5m, good: 1_000)
  feed(edit b, 15m, bad: 7)
  feed(edit b, 20m + 40s, bad: 2)
  expect counts([a.snapshot("a"), b.snapshot("b")], 30m) == (1_002, 2)
  expect counts([a.snapshot("a"), b.snapshot("b"), saved("c", 20m + 10s, bad: 1)], 30m)
    == (1_002, 2)

  feed(edit b, 20m + 10s, bad: 1)
  expect refusal([a.snapshot("a"), b.snapshot("b")], 30m) == :splits_bucket([between(20m, 21m)])
  a.add_maintenance(between(20m, 21m))
  expect counts([a.snapshot("a"), b.snapshot("b")], 30m) == (1_000, 0)
}

fn around_maintenance(source: Str, is_declared: Bool) -> List<u8> {
  var tracker = tracker_for(guarded)
  if is_declared { tracker.add_maintenance(between(20s, 40s)) }
  feed(edit tracker, 10s, good: 1)
  feed(edit tracker, 50s, bad: 1)
  tracker.snapshot(source)
}

test "maintenance among a bucket's outcomes splits it only for a replica that didn't know of it" {
  a = around_maintenance("a", is_declared: true)
  expect counts([a, around_maintenance("b", is_declared: true)], 1m) == (4, 2)
  expect refusal([a, around_maintenance("b", is_declared: false)])
    == :splits_bucket([between(0s, 1m)])
}

test "what one replica forgot is forgotten for all, and the latest trusted time applies" {
  var retired = tracker_for(guarded)
  feed(edit retired, 0s, bad: 3)
  feed(edit retired, 12h, bad: 2)
  later = 30 * 24h + 6h
  var tracker = restored(guarded, [retired.snapshot("a"), saved("b", later, good: 1)], time(later))

  budget = tracker.budget(time(later))
  expect (budget.outcomes, budget.failures, budget.since) == (3, 2, time(6h))
  earlier = tracker.budget(time(12h))
  expect (earlier.outcomes, earlier.failures, earlier.since) == (2, 2, time(6h))
  expect tracker.record(:good, time(later + 24h), time(later + 24h)) == :counted
}

test "a long shutdown still has to be confirmed" {
  var tracker = restored(guarded, [shaky()], time(48h))
  expect tracker.record(:good, time(48h), time(48h)) fails :clock_jumped
  tracker.confirm_time(time(48h))
  expect tracker.record(:good, time(48h), time(48h)) == :counted
}

test "a snapshot with a byte changed, cut short or added to is damaged" {
  (a, b) = (healthy(), shaky())
  for at in 0..a.size {
    expect refusal([b, copy a[..at]]) == :damaged(1)
    for flipped in 1..=255 {
      var changed = copy a
      changed[at] ^= u8(flipped)
      expect refusal([b, changed]) == :damaged(1)
    }
  }

  for at in 0..=a.size {
    for byte in 0..=255 {
      var longer = copy a
      longer.insert(at, u8(byte))
      expect refusal([b, longer]) == :damaged(1)
    }
  }
}

test "counts that could overflow are refused, and the largest that's accepted can still record" {
  var tracker = tracker_for(guarded)
  feed(edit tracker, 0s, bad: 1)
  for _ in 0..62 {
    tracker = restored(guarded, [tracker.snapshot("a"), tracker.snapshot("b")], time(1m))
  }

  expect refusal([tracker.snapshot("a"), tracker.snapshot("b")]) == :damaged(1)
  expect refusal([tracker.snapshot("a"), saved("b", 1m, good: 1)]) == :damaged(1)
  feed(edit tracker, 0s, good: 1)
  expect tracker.budget(time(1m)).outcomes == (1 << 62) + 1
  expect firing(tracker, 1m) == ["page"] and tracker.forecast(time(1m)) == :overspent
}

test "a snapshot from more than max_pause after now is refused" {
  snapshots: List<List<u8>> = [saved("a", 0s, bad: 5), saved("b", 365 * 24h, good: 1)]
  expect refusal(snapshots, 1m) == :from_future("b")
  expect refusal(snapshots, 364 * 24h - 1us) == :from_future("b")

  (objective, now) = each((guarded, 364 * 24h), (web, 1m))
  budget = restored(objective, snapshots, time(now)).budget(time(365 * 24h))
  expect (budget.outcomes, budget.failures) == (1, 0)
}

test "a trusted time or an outcome is enough to be from the future, maintenance or not" {
  var tracker = tracker_for(guarded)
  tracker.add_maintenance(between(0s, 47h))
  tracker.confirm_time(time(48h))
  expect refusal([tracker.snapshot("a"), saved("b", 0s)]) == :from_future("a")

  feed(edit tracker, 48h, good: 1)
  tracker.confirm_time(time(0s))
  expect refusal([tracker.snapshot("a"), saved("b", 0s)]) == :from_future("a")
}

test "being from the future comes after different buckets, and before a split one" {
  ahead: List<List<u8>> = [saved("y", 48h, good: 1), saved("z", 72h, good: 1)]
  coarse = tracker_for(Objective { ..guarded, bucket: 5m }).snapshot("c")
  expect refusal(ahead + [coarse]) == :different_buckets("c")

  split: List<List<u8>> = [around_maintenance("a", true), around_maintenance("b", false)]
  expect refusal(split + ahead) == :from_future("y")
}

test "a tracker that believed a jump restarts alone, but is from the future beside another" {
  var a = tracker_for(guarded)
  feed(edit a, 0s, bad: 1)
  a.add_maintenance(between(1h, 14 * 24h + 1h))
  feed(edit a, 14 * 24h + 12h, good: 1)
  if each(true, false) { a.confirm_time(time(1m)) }
  feed(edit a, 1m, bad: 1)

  expect counts([a.snapshot("a")], 2m) == (2, 2)
  expect burns(restored(guarded, [a.snapshot("a")], time(2m)), 2m) == [(page, 1000.0, 1000.0)]
  expect refusal([saved("b", 0s, good: 1), a.snapshot("a")], 2m) == :from_future("a")
}

// Its clock jumped for one late report, and was then put right.
fn after_wrong_clock(source: Str, wrong: Duration) -> List<u8> {
  var tracker = tracker_for(guarded)
  tracker.record(:good, at: time(0s), now: time(wrong))
  tracker.confirm_time(time(0s))
  tracker.snapshot(source)
}

test "a wrong clock that was put right can't erase another replica's history" {
  old_failures = saved("a", -29 * 24h, bad: 5)
  jumped = after_wrong_clock("b", each(24h + 1m, 20 * 24h))
  expect refusal([old_failures, jumped], 0s) == :from_future("b")

  // It's accepted if nobody loses more than a real pause of max_pause would cost.
  expect counts([jumped], 0s) == (1, 0)
  expect counts([old_failures, after_wrong_clock("b", 24h)], 0s) == (6, 5)
  expect counts([saved("a", -29 * 24h - 1us, bad: 5), jumped], 0s) == (1, 0)
}

fn declaring(source: Str, intervals: [Interval]) -> List<u8> {
  var tracker = tracker_for(guarded)
  for interval in intervals { tracker.add_maintenance(interval) }
  tracker.snapshot(source)
}

fn good_at(source: Str, times: [Duration]) -> List<u8> {
  var tracker = tracker_for(guarded)
  for at in times { feed(edit tracker, at, good: 1) }
  tracker.snapshot(source)
}

test "two replicas' maintenance can cover a bucket together, though each would split it" {
  a = declaring("a", [between(10s, 30s)])
  b = declaring("b", [between(30s, 50s)])
  var tracker = tracker_for(guarded)
  for at in [10s, 49s] { feed(edit tracker, at, bad: 1) }
  feed(edit tracker, 2m, good: 1)
  c = tracker.snapshot("c")

  expect counts([a, b, c], 3m) == (1, 0)
  expect refusal([each(a, b), c], 3m) == :splits_bucket([between(0s, 1m)])
}

test "a refusal lists each split bucket once, earliest first" {
  a = declaring("a", [between(2m + 20s, 2m + 40s), between(5m + 20s, 5m + 40s)])
  b = good_at("b", [5m + 10s, 5m + 50s])
  c = good_at("c", [2m + 10s, 2m + 50s, 5m + 10s, 5m + 50s])
  reason = refusal([a, b, c], 10m) else panic("two buckets are split")
  expect reason == :splits_bucket([between(2m, 3m), between(5m, 6m)])
  expect "{reason}"
    == "one source's maintenance covers part of another's bucket: declare "
      + "2027-01-01T00:02:00.000Z to 2027-01-01T00:03:00.000Z, "
      + "2027-01-01T00:05:00.000Z to 2027-01-01T00:06:00.000Z on any of them"
}

// "b" has forgotten the time of "a"'s failures, which are still in the period.
fn forgotten_too_soon() -> List<List<u8>> {
  [saved("a", -28 * 24h, bad: 5), after_wrong_clock("b", 20 * 24h)]
}

test "a wrong clock may forget a bucket that maintenance takes back anyway" {
  expect refusal(forgotten_too_soon(), 1m) == :from_future("b")

  snapshots = forgotten_too_soon() + [declaring("c", [between(-28 * 24h, -28 * 24h + 1m)])]
  budget = restored(guarded, snapshots, time(1m)).budget(time(1m))
  expect (budget.outcomes, budget.failures, budget.since) == (1, 0, time(-10 * 24h))
}

// The maintenance of "x" falls between the two outcomes of "y".
fn split_first_minute() -> List<List<u8>> {
  [declaring("x", [between(20s, 40s)]), good_at("y", [10s, 50s])]
}

test "a split bucket is reported before a clock that forgot too much" {
  expect refusal(forgotten_too_soon() + split_first_minute(), 1m)
    == :splits_bucket([between(0s, 1m)])
}

test "a split bucket stops a restore until some replica has forgotten it" {
  later = 30 * 24h + 1m
  snapshots = split_first_minute() + [good_at("z", [later])]
  budget = restored(guarded, snapshots, time(later)).budget(time(later))
  expect (budget.outcomes, budget.since) == (1, time(1m))

  sooner = later - 1us
  expect refusal(split_first_minute() + [good_at("z", [sooner])], sooner)
    == :splits_bucket([between(0s, 1m)])
}
