fn is_ok(ok: Bool) -> Verdict {
  if ok { :good } else { :bad }
}

test "memory stops growing once a period has passed" {
  var tracker = Tracker<Bool>.new(Objective { permitted: 0.01, period: 1h }, is_ok)
  for second in 0..20_000 {
    now = Moment.from_seconds(second)
    if second % 600 == 0 {
      tracker.add_maintenance(Interval { start: now, end: now + 10s })
    }

    tracker.record(second % 7 != 0, now, now)
  }

  expect tracker.history.buckets.size == 61
  expect tracker.maintenance.intervals.size == 6
}
