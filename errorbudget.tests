import crc
import ./tests/helpers { guarded, hourly }

fn is_ok(ok: Bool) -> Verdict {
  if ok { :good } else { :bad }
}

test "memory stops growing once a period has passed" {
  var tracker = Tracker<Bool>.new(hourly, is_ok)
  for second in 0..20_000 {
    now = Moment.from_seconds(second)
    if second % 600 == 0 {
      tracker.add_maintenance(Interval { start: now, end: now + 10s })
    }

    tracker.record(second % 7 != 0, now, now)
  }

  expect tracker.history.buckets.size == 61
  expect tracker.maintenance.intervals.size == 6
}

test "maintenance takes no memory if it's repeated, or has already left the period" {
  var tracker = Tracker<Bool>.new(hourly, is_ok)
  now = Moment.epoch() + 1h
  tracker.record(true, now, now)
  for days_ago in 0..1000 {
    end = Moment.epoch() - 24h * days_ago
    tracker.add_maintenance(Interval { start: end - 1h, end })
    tracker.add_maintenance(Interval { start: now + 1h, end: now + 2h })
  }

  expect tracker.maintenance.intervals.size == 1

  // This reaches a microsecond into the period, so it's still needed.
  tracker.add_maintenance(Interval { start: Moment.epoch() - 1h, end: Moment.epoch() + 1us })
  expect tracker.record(false, Moment.epoch(), now) == :in_maintenance
}

test "counting an outcome only moves the trusted time on, and confirm_time moves it either way" {
  var tracker = Tracker<Bool>.new(hourly, is_ok)
  start = Moment.epoch()
  expect tracker.trusted_time is none
  tracker.record(true, at: start, now: start + 5m)
  expect tracker.trusted_time == start + 5m
  tracker.record(true, at: start, now: start + 3m)
  expect tracker.trusted_time == start + 5m

  confirmed = start + each(1m, 48h)
  tracker.confirm_time(confirmed)
  expect tracker.trusted_time == confirmed and tracker.budget(start).outcomes == 2
}

test "a snapshot holds the buckets, the maintenance, the trusted time and what's forgotten" {
  var tracker = Tracker<Bool>.new(hourly, is_ok)
  start = Moment.epoch()
  planned = Interval { start: start + 2h, end: start + 3h }
  tracker.add_maintenance(planned)
  tracker.record(true, at: start + 70s, now: start + 5m)
  tracker.record(false, at: start + 80s, now: start + 5m)
  tally = Tally { outcomes: 2, failures: 1 }
  expect Snapshot.decode(tracker.snapshot("a")) == Snapshot {
    source: "a",
    bucket: 1m,
    period: 1h,
    kept_from: -55,
    trusted_time: start + 5m,
    maintenance: [planned],
    buckets: [Bucket { number: 1, tally, earliest: start + 70s, latest: start + 80s }],
  }
}

const lenient = Objective {
  permitted: 0.6,
  period: 1h,
  rules: [Rule { name: "page", long: 5m, short: 1m, threshold: 1 }],
  max_pause: 10m,
}

// The bytes are refused, or else give a tracker that answers, and can be saved and restored again.
fn try_forgery(forged: List<u8>, now: Moment) {
  var tracker = Tracker<Bool>.restore(lenient, is_ok, [forged], now) catch BadSnapshot(_) { return }
  _ = tracker.record(false, now, now) catch _ {}
  budget = tracker.budget(now)
  expect 0 <= budget.failures <= budget.outcomes and tracker.history.buckets.size <= 61
  expect (tracker.forecast(now) == :overspent) == (budget.remaining_failures < 0)
  expect tracker.alerts(now).all(alert => alert.long_burn > 1.0 and alert.short_burn > 1.0)
  again = tracker.snapshot("a")
  if tracker.budget(now).outcomes > 1 << 62 {
    // It was restored at the limit, and has since counted past it (NOTES.md, rule 10).
    expect Tracker<Bool>.restore(lenient, is_ok, [again], now) fails :damaged(0)
  } else {
    expect Tracker<Bool>.restore(lenient, is_ok, [again], now).snapshot("a") == again
  }
}

test "no byte that's changed under a new checksum crashes a restore, or its tracker" {
  var tracker = Tracker<Bool>.new(lenient, is_ok)
  now = Moment.from_seconds(180)
  tracker.add_maintenance(Interval { start: now - 40s, end: now - 20s })
  for ago in [100s, 50s, 10s] { tracker.record(ago > 10s, now - ago, now) }
  snapshot = tracker.snapshot("a")
  for at in 0..snapshot.size - 8 {
    for byte in 0..=255 {
      var forged = copy snapshot[..snapshot.size - 8]
      forged[at] = u8(byte)
      forged.put_le64(crc.crc64(0, forged))
      try_forgery(forged, now)
    }
  }
}

test "nor do the largest and smallest numbers" {
  now = Moment.from_seconds(120)
  tally = Tally { outcomes: each(1, 1 << 60, 1 << 62, Int.max_value()), failures: 1 }
  var forged = Tracker<Bool>.new(lenient, is_ok).saved_as("a")
  forged.kept_from = each(Int.min_value(), -58, Int.max_value())
  for number in 0..each(0, 1, 2) {
    at = Moment.epoch() + 1m * number
    forged.buckets.push(Bucket { number, tally, earliest: at, latest: at })
  }

  try_forgery(forged.encode(), now)
}

test "a snapshot that lists a bucket more than once is damaged" {
  start = Moment.epoch()
  now = start + 1m
  var forged = Tracker<Bool>.new(guarded, is_ok).saved_as("a")
  forged.kept_from = -43_200
  forged.maintenance = List.filled_by(45_000, index => {
    Interval { start: start + 2us * index + 1us, end: start + 2us * index + 2us }
  })

  tally = Tally { outcomes: 2, failures: 1 }
  bucket = Bucket { number: 0, tally, earliest: start, latest: start + 59s }
  other = Bucket { number: -1, tally, earliest: start - 1m, latest: start - 1s }

  // Buckets that are all different needn't be in order.
  accepted: List<List<Bucket>> = [[bucket], [bucket, other]]
  for buckets in accepted {
    saved = Snapshot { ..forged, buckets }.encode()
    budget = Tracker<Bool>.restore(guarded, is_ok, [saved], now).budget(now)
    expect (budget.outcomes, budget.failures) == (2 * buckets.size, buckets.size)
  }

  repeated: List<List<Bucket>> = [
    [bucket, bucket],
    [bucket, other, bucket],
    [bucket, Bucket { ..bucket, latest: start + 58s }],
    List.filled(45_000, bucket),
  ]

  for buckets in repeated {
    saved = Snapshot { ..forged, buckets }.encode()
    expect Tracker<Bool>.restore(guarded, is_ok, [saved], now) fails :damaged(0)
  }
}
