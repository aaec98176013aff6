// The laws about wrong clocks and pauses.
part of proved

// Whatever `now` a call is given, it can't cost more history than a real pause of `max_pause`
// would. If `time` would still be in the period after such a pause, then no outcome from then on is
// lost, and none becomes too old to report.
pub fn wrong_clock_keeps_history(
  edit tracker: Tracker<Int>,
  outcome: Int,
  at: Moment,
  now: Moment,
  time: Moment,
) {
  proved require tracker.trusted_time is some(trusted)
    and tracker.objective.max_pause is some(max_pause)
    and tracker.maintenance.uptime(trusted, time + tracker.objective.period) > max_pause.micros()

  claim every entry in (old tracker).history.entries {
    entry.at < time or tracker.history.entries.has(entry)
  }

  claim tracker.history.kept_from
    <= max((old tracker).history.kept_from, tracker.objective.bucket_at(time))

  _ = tracker.record(outcome, at, now) catch _ {}
}

// A caller who doesn't pause isn't told that the clock has jumped. Once an outcome is accepted
// outside maintenance, whatever the judge says of it, a call within `max_pause` of that one is
// believed.
pub fn no_pause_is_no_jump(
  edit tracker: Tracker<Int>,
  outcome: Int,
  at: Moment,
  now: Moment,
  next_outcome: Int,
  next_at: Moment,
  next_now: Moment,
) -> Bool {
  proved require tracker.objective.max_pause is some(max_pause) and next_now - now <= max_pause

  claim result

  recorded = tracker.record(outcome, at, now) catch _ { return true }
  if recorded == :in_maintenance { return true }
  _ = tracker.record(next_outcome, next_at, next_now) catch refusal {
    return refusal != :clock_jumped
  }

  true
}

// An outcome that's recorded by a clock up to `max_pause` ahead of `now` silences no rule at `now`.
// The tracker is left as this requires, so the same goes for any number of them.
pub fn fast_clock_silences_no_rule(
  edit tracker: Tracker<Int>,
  outcome: Int,
  at: Moment,
  clock: Moment,
  now: Moment,
) -> List<Alert> {
  proved require forgot_in_time(tracker.history, tracker.objective, now)
  proved require tracker.objective.max_pause is some(max_pause) and clock - now <= max_pause

  claim forgot_in_time(tracker.history, tracker.objective, now)
  claim misses_no_rule(result, tracker, now)

  _ = tracker.record(outcome, at, clock) catch _ {}
  tracker.alerts(now)
}

// Restoring replicas whose clocks have been up to `max_pause` ahead of `now` silences no rule.
pub fn fast_replica_silences_no_rule(
  replicas: [Tracker<Int>],
  sources: [Text],
  like: Tracker<Int>,
  now: Moment,
) -> Tracker<Int>? {
  require sources.size == replicas.size
  proved require like.objective.max_pause is not none
  proved require every replica in replicas { forgot_in_time(replica.history, like.objective, now) }

  claim if result is some(whole) { forgot_in_time(whole.history, whole.objective, now) }
  claim if result is some(whole) and whole.alerts(now) returns alerts {
    misses_no_rule(alerts, whole, now)
  }

  // A restore forgets only what some replica had, and each of those forgot in time.
  (_, snapshots) = save_all(replicas, sources)
  Tracker<Int>.restore(like.objective, like.judge, snapshots, now) catch _ { return none }
}

// Whether it has forgotten no more than a clock that's `max_pause` ahead of `now` would have it
// forget. A new tracker has forgotten nothing, and only `record` and `restore` ever do.
pub spec fn forgot_in_time(history: History, objective: Objective, now: Moment) -> Bool {
  objective.bucket > 0s
    and objective.max_pause is some(max_pause)
    and history.kept_from <= objective.period_start(now + max_pause)
}

// Whether each rule has all of its long window, and is among the alerts if the counts call for it.
pub spec fn misses_no_rule(alerts: [Alert], tracker: Tracker<Int>, now: Moment) -> Bool {
  every rule in tracker.objective.rules {
    is_due = tracker.exceeds(rule.long, rule.threshold, now)
      and tracker.exceeds(rule.short, rule.threshold, now)
      and tracker.failures_in(rule.long, now) >= rule.min_failures
    tracker.history.kept_from <= tracker.objective.window_start(rule.long, now)
      and (not is_due or alerts.map(alert => alert.rule).has(rule))
  }
}
