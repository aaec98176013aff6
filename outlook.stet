// What a forecast means, a microsecond at a time. Only proofs use this file.
import ./calendar { Calendar, Wait, uptime_adds_up }
import ./history { History }
import ./objective { Objective, end_of_time }

// The future as it's seen from `now`, if traffic keeps the pace of the pace window.
pub spec data Outlook { objective: Objective, history: History, maintenance: Calendar, now: Moment }
  where objective.is_valid()

// The budget isn't overspent at any time from now until `end`.
pub spec fn Outlook.lasts_until(self, end: Moment) -> Bool {
  every time: Moment { time < @now or time >= end or not @is_overspent_at(time) }
}

// Whether the budget is overspent by either end of the microsecond that begins at `time`.
pub spec fn Outlook.is_overspent_at(self, time: Moment) -> Bool {
  @overspends(@left_at(time), @maintenance.uptime(@paced_from(time), time))
    or @overspends(@left_at(time), @maintenance.uptime(@paced_from(time), time + 1us))
}

// What the pace brings leaves the period too. At `time`, the part that's still in it begins here.
pub spec fn Outlook.paced_from(self, time: Moment) -> Moment {
  start = @objective.period_start(time) * @objective.bucket.micros()
  Moment.epoch() + 1us * max(start, @now.micros())
}

// The surplus of the outcomes so far that will still be in the period at `time`.
pub spec fn Outlook.left_at(self, time: Moment) -> Int {
  @surplus_in(@objective.period_start(time), @objective.bucket_at(@now) + 1)
}

// Whether a surplus is below 0 after the pace has gone on for `uptime`.
pub spec fn Outlook.overspends(self, surplus: Int, uptime: Int) -> Bool {
  surplus * @pace_uptime() + @pace_surplus() * uptime < 0
}

pub spec fn Outlook.pace_surplus(self) -> Int {
  @surplus_in(@objective.window_start(@objective.pace_window, @now), @objective.settled_until(@now))
}

// The pace leaves out maintenance, and any time before the period's first bucket with outcomes.
pub spec fn Outlook.pace_uptime(self) -> Int {
  from = @objective.period_start(@now)
  oldest = @history.first_from(from) else return 0
  first = max(@objective.window_start(@objective.pace_window, @now), oldest)
  end = @objective.settled_until(@now)
  @maintenance.uptime(@objective.start_of(first), @objective.start_of(end))
}

// What the outcomes in the buckets from..to leave of their allowance, in billionths of a failure.
pub spec fn Outlook.surplus_in(self, from: Int, to: Int) -> Int {
  @history.outcomes_in(from, to) * @objective.permitted.units
    - @history.failures_in(from, to) * 1_000_000_000
}

// No outcome leaves the period between these times, so what's left of them stays at `surplus`.
pub spec fn Outlook.keeps(self, surplus: Int, from: Moment, to: Moment) -> Bool {
  every time: Moment {
    time < from or time >= to or (@left_at(time) == surplus and @paced_from(time) == @now)
  }
}

// While no outcome leaves, the budget changes in one direction, so it's enough to look at the ends.
pub proof fn lasts_between(outlook: Outlook, surplus: Int, from: Moment, to: Moment) {
  spec maintenance = outlook.maintenance
  spec least = maintenance.uptime(outlook.now, from)
  spec most = maintenance.uptime(outlook.now, to)

  require outlook.now <= from <= to, outlook.lasts_until(from), outlook.keeps(surplus, from, to)
  require not outlook.overspends(surplus, least), not outlook.overspends(surplus, most)

  claim outlook.lasts_until(to)

  prove every time: Moment {
    if from <= time < to { not outlook.is_overspent_at(time) }
  } by {
    // Both ends of the microsecond count.
    lasts_at(outlook, surplus, from, time, to)
    lasts_at(outlook, surplus, from, time + 1us, to)
  }
}

proof fn lasts_at(outlook: Outlook, surplus: Int, from: Moment, time: Moment, to: Moment) {
  spec least = outlook.maintenance.uptime(outlook.now, from)
  spec uptime = outlook.maintenance.uptime(outlook.now, time)
  spec most = outlook.maintenance.uptime(outlook.now, to)

  require outlook.now <= from <= time <= to
  require not outlook.overspends(surplus, least), not outlook.overspends(surplus, most)

  claim not outlook.overspends(surplus, uptime)
}

// A surplus that's spent while no outcome leaves runs out at `time`, which is `wait` of uptime
// away.
pub proof fn runs_out_between(
  outlook: Outlook,
  surplus: Int,
  from: Moment,
  to: Moment,
  wait: Wait,
) {
  spec maintenance = outlook.maintenance
  spec least = maintenance.uptime(outlook.now, from)
  spec most = maintenance.uptime(outlook.now, to)

  require outlook.now <= from <= to, outlook.lasts_until(from), outlook.keeps(surplus, from, to)
  require not outlook.overspends(surplus, least), outlook.overspends(surplus, most)
  require not outlook.overspends(surplus, wait.micros()),
    outlook.overspends(surplus, wait.micros() + 1)

  claim outlook.lasts_until(maintenance.after(outlook.now, wait))
  claim outlook.is_overspent_at(maintenance.after(outlook.now, wait))

  time = maintenance.after(outlook.now, wait)
  prove least <= wait.micros() < most

  prove time < to by {
    if to <= time { uptime_adds_up(maintenance, outlook.now, to, time) }
  }

  prove from <= time by {
    if time < from { uptime_adds_up(maintenance, outlook.now, time + 1us, from) }
  }

  lasts_between(outlook, surplus, from, time)
}

// When the period comes to start at this bucket, or now if it already does.
pub spec fn Outlook.reaches(self, bucket: Int) -> Moment {
  micros = bucket * @objective.bucket.micros() + @objective.period.micros()
  Moment.epoch() + 1us * min(max(micros, @now.micros()), end_of_time)
}

// Nothing leaves the period while its start passes over the empty buckets from..to.
pub proof fn passes_empty(outlook: Outlook, from: Int, to: Int) {
  spec objective = outlook.objective
  spec end = objective.bucket_at(outlook.now) + 1

  require to < end
  require every entry in outlook.history.entries { entry.number < from or entry.number >= to }

  claim outlook.keeps(outlook.surplus_in(from, end), outlook.reaches(from), outlook.reaches(to + 1))

  prove every time: Moment {
    if outlook.reaches(from) <= time < outlook.reaches(to + 1) {
      outlook.left_at(time) == outlook.surplus_in(from, end)
        and outlook.paced_from(time) == outlook.now
    }
  } by {
    first = objective.period_start(time)
    prove from <= first <= to
  }
}

pub proof fn starts_at(outlook: Outlook, bucket: Int) {
  spec objective = outlook.objective

  require bucket >= objective.period_start(outlook.now)

  claim outlook.reaches(bucket).micros() == end_of_time
    or objective.period_start(outlook.reaches(bucket)) == bucket
  claim if bucket <= objective.bucket_at(outlook.now) {
    outlook.paced_from(outlook.reaches(bucket)) == outlook.now
  }
}

// Once every outcome so far has left, a losing pace overspends as soon as any of it is in the
// period, and any other never does.
pub proof fn only_pace_is_left(outlook: Outlook, bucket: Int) {
  spec objective = outlook.objective
  spec maintenance = outlook.maintenance
  spec from = outlook.reaches(bucket)
  spec since = outlook.paced_from(from)
  spec last = Moment.epoch() + 1us * end_of_time
  spec first_up = maintenance.after(since, 0s)
  spec spent = max(from, first_up)
  spec end = objective.bucket_at(outlook.now) + 1

  require every entry in outlook.history.entries { entry.number < bucket or entry.number >= end }
  require outlook.lasts_until(from)

  claim if outlook.pace_surplus() < 0 {
    outlook.lasts_until(spent) and (outlook.is_overspent_at(spent) or spent == last)
  } else {
    outlook.lasts_until(last)
  }

  prove every time: Moment {
    if from <= time < last {
      outlook.left_at(time) == 0 and since <= outlook.paced_from(time) <= time
    }
  } by {
    first = objective.period_start(time)
    prove bucket <= first
  }

  if outlook.pace_surplus() < 0 {
    prove every time: Moment {
      if from <= time < spent { not outlook.is_overspent_at(time) }
    } by {
      uptime_adds_up(maintenance, since, outlook.paced_from(time), first_up)
      uptime_adds_up(maintenance, outlook.paced_from(time), time + 1us, first_up)
      uptime_adds_up(maintenance, outlook.paced_from(time), time, first_up)
    }

    if spent < last {
      uptime_adds_up(maintenance, since, first_up + 1us, spent + 1us)
      if from < first_up {
        uptime_adds_up(maintenance, since, outlook.paced_from(spent), first_up)
        uptime_adds_up(maintenance, since, outlook.paced_from(spent), spent + 1us)
      }
    }
  }
}
