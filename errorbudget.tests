import ./tests/helpers { hourly }

fn is_ok(ok: Bool) -> Verdict {
  if ok { :good } else { :bad }
}

test "memory stops growing once a period has passed" {
  var tracker = Tracker<Bool>.new(hourly, is_ok)
  for second in 0..20_000 {
    now = Moment.from_seconds(second)
    if second % 600 == 0 {
      tracker.add_maintenance(Interval { start: now, end: now + 10s })
    }

    tracker.record(second % 7 != 0, now, now)
  }

  expect tracker.history.buckets.size == 61
  expect tracker.maintenance.intervals.size == 6
}

test "maintenance takes no memory if it's repeated, or has already left the period" {
  var tracker = Tracker<Bool>.new(hourly, is_ok)
  now = Moment.epoch() + 1h
  tracker.record(true, now, now)
  for days_ago in 0..1000 {
    end = Moment.epoch() - 24h * days_ago
    tracker.add_maintenance(Interval { start: end - 1h, end })
    tracker.add_maintenance(Interval { start: now + 1h, end: now + 2h })
  }

  expect tracker.maintenance.intervals.size == 1

  // This reaches a microsecond into the period, so it's still needed.
  tracker.add_maintenance(Interval { start: Moment.epoch() - 1h, end: Moment.epoch() + 1us })
  expect tracker.record(false, Moment.epoch(), now) == :in_maintenance
}

test "counting an outcome only moves the trusted time on, and confirm_time moves it either way" {
  var tracker = Tracker<Bool>.new(hourly, is_ok)
  start = Moment.epoch()
  expect tracker.trusted_time is none
  tracker.record(true, at: start, now: start + 5m)
  expect tracker.trusted_time == start + 5m
  tracker.record(true, at: start, now: start + 3m)
  expect tracker.trusted_time == start + 5m

  confirmed = start + each(1m, 48h)
  tracker.confirm_time(confirmed)
  expect tracker.trusted_time == confirmed and tracker.budget(start).outcomes == 2
}

test "a snapshot holds the buckets, the maintenance, the trusted time and what's forgotten" {
  var tracker = Tracker<Bool>.new(hourly, is_ok)
  start = Moment.epoch()
  planned = Interval { start: start + 2h, end: start + 3h }
  tracker.add_maintenance(planned)
  tracker.record(true, at: start + 70s, now: start + 5m)
  tracker.record(false, at: start + 80s, now: start + 5m)
  tally = Tally { outcomes: 2, failures: 1 }
  expect Snapshot.decode(tracker.snapshot("a")) == Snapshot {
    source: "a",
    bucket: 1m,
    period: 1h,
    kept_from: -55,
    trusted_time: start + 5m,
    maintenance: [planned],
    buckets: [Bucket { number: 1, tally, earliest: start + 70s, latest: start + 80s }],
  }
}
