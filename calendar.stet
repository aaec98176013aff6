// The times that are set aside for maintenance.
import ./objective { end_of_time }

// It includes its start, and not its end.
pub data Interval { start: Moment, end: Moment }

internal fn Interval.has(self, time: Moment) -> Bool {
  // The claims about maintenance rely on this.
  claim result == (@start.micros() <= time.micros() <= @end.micros() - 1)

  @start <= time < @end
}

// The intervals are in order, and any that overlap or touch have been merged.
pub type Calendar { pub readonly intervals: List<Interval> = [] }
  claim every known in @intervals { known.start < known.end }
  claim every i in 0..@intervals.size {
    every j in 0..i { @intervals[j].end < @intervals[i].start }
  }

pub spec fn are_apart(intervals: [Interval]) -> Bool {
  every i in 0..intervals.size {
    every j in 0..i { intervals[j].end < intervals[i].start }
  }
}

pub spec fn Calendar.lists(self, time: Moment) -> Bool {
  any known in @intervals { known.start <= time < known.end }
}

// How many of the microseconds in from..to aren't maintenance.
pub spec fn Calendar.uptime(self, from: Moment, to: Moment) -> Int {
  range_list(from.micros(), to.micros()).count(micros => @is_up(micros))
}

spec fn Calendar.is_up(self, micros: Int) -> Bool {
  every known in @intervals {
    micros < known.start.micros() or micros >= known.end.micros()
  }
}

pub spec fn Calendar.ends_after(self, time: Moment) -> Bool {
  every known in @intervals { known.end > time }
}

pub fn Calendar.new() -> Calendar {
  claim every time: Moment { not result.lists(time) }
  claim result.intervals.size == 0

  Calendar {}
}

// The intervals may overlap, and come in any order.
pub fn Calendar.of(intervals: [Interval]) -> Calendar {
  proved require every interval in intervals { interval.start < interval.end }

  claim every time: Moment {
    result.lists(time) == any interval in intervals { interval.start <= time < interval.end }
  }

  claim if are_apart(intervals) { result.intervals == intervals }

  // In this order, each is added at the end, so no others have to move.
  in_order = intervals.sorted_by(interval => interval.start)
  prove if are_apart(intervals) { in_order == intervals }
  var calendar = Calendar.new()
  for index, interval in in_order {
    invariant every time: Moment {
      calendar.lists(time) == any added in in_order[..index] { added.start <= time < added.end }
    }

    calendar.add(interval)
  }

  calendar
}

pub fn Calendar.add(edit self, added: Interval) {
  require added.start < added.end

  claim every time: Moment {
    @lists(time) == ((old self).lists(time) or added.start <= time < added.end)
  }

  claim if every known in old @intervals { known.end < added.start } {
    @intervals == old @intervals + [added]
  }

  claim @intervals.size <= (old @intervals).size + 1
  claim every time: Moment {
    if (old self).ends_after(time) and added.end > time { @ends_after(time) }
  }

  from = @intervals.partition_point(known => known.end < added.start)
  to = @intervals.partition_point(known => known.start <= added.end)
  var merged = added
  if from < to {
    merged.start = min(added.start, @intervals[from].start)
    merged.end = max(added.end, @intervals[to - 1].end)
  }

  @intervals.remove_range(from, to)
  @intervals.insert(from, merged)
}

pub fn Calendar.has(self, time: Moment) -> Bool {
  claim result == @lists(time)

  @covers(time, time)
}

// Whether it's maintenance all the way from `first` through `last`.
pub fn Calendar.covers(self, first: Moment, last: Moment) -> Bool {
  claim if first <= last {
    result == every time: Moment { time < first or time > last or @lists(time) }
  }

  @intervals.get(@ended_by(first)) is some(next) and next.start <= first and last < next.end
}

// Whether it has any time from `first` through `last` that `other` lacks.
pub fn Calendar.adds_to(self, other: Calendar, first: Moment, last: Moment) -> Bool {
  claim if first <= last {
    result == any time: Moment {
      first <= time <= last and @lists(time) and not other.lists(time)
    }
  }

  for known in @intervals[@ended_by(first)..] {
    if known.start > last { break }
    if not other.covers(max(known.start, first), min(known.end - 1us, last)) { return true }
  }

  false
}

// How much of from..to isn't maintenance.
pub fn Calendar.time_outside(self, from: Moment, to: Moment) -> Duration {
  claim result.micros() == @uptime(from, to)

  if to <= from { return 0s }
  var outside = to - from
  spec var reached = from
  for index, known in @intervals[@ended_by(from)..] {
    invariant reached == min(@past(from, index), to)
    invariant outside.micros() == @uptime(from, reached) + (to - reached).micros()

    if known.start >= to { break }
    outside -= min(known.end, to) - max(known.start, from)
    proof up_then_down(self, from, reached, max(known.start, from), min(known.end, to))
    spec reached = min(known.end, to)
  }

  proof up_then_down(self, from, reached, to, to)
  outside
}

pub type Wait = Duration where it >= 0s

// The time that's `wait` after `from`, on a clock that skips maintenance.
pub fn Calendar.after(self, from: Moment, wait: Wait) -> Moment {
  claim result >= from and @uptime(from, result) <= wait.micros()
  claim result.micros() == end_of_time
    or (@uptime(from, result) == wait.micros() and @uptime(from, result + 1us) > wait.micros())

  var time = from + wait
  spec var reached = from
  for index, known in @intervals[@ended_by(from)..] {
    invariant reached == @past(from, index) and reached <= time
    invariant time.micros()
      == min(reached.micros() + wait.micros() - @uptime(from, reached), end_of_time)

    if known.start > time { break }
    time += known.end - max(known.start, from)
    proof up_then_down(self, from, reached, max(known.start, from), known.end)
    spec reached = known.end
  }

  proof up_then_down(self, from, reached, time, time)
  time
}

pub fn Calendar.forget_before(edit self, time: Moment) {
  claim every later: Moment { later < time or @lists(later) == (old self).lists(later) }
  claim @ends_after(time)
  claim if (old self).ends_after(time) { @intervals == old @intervals }
  claim @intervals.size <= (old @intervals).size

  @intervals.remove_range(0, @ended_by(time))
}

// How many intervals are over at this time.
fn Calendar.ended_by(self, time: Moment) -> Size {
  claim result <= @intervals.size
  claim every i, known in @intervals { (i < result) == (known.end <= time) }

  @intervals.partition_point(known => known.end <= time)
}

// The time when the next `count` intervals after `from` are over.
spec fn Calendar.past(self, from: Moment, count: Int) -> Moment {
  if count > 0 and @intervals.get(@ended_by(from) + count - 1) is some(last) {
    last.end
  } else {
    from
  }
}

// Uptime grows with a stretch outside maintenance, and not with the maintenance that follows it.
proof fn up_then_down(calendar: Calendar, from: Moment, up: Moment, down: Moment, to: Moment) {
  require from <= up <= down <= to
  require every micros in up.micros()..down.micros() { calendar.is_up(micros) }
  require every micros in down.micros()..to.micros() { not calendar.is_up(micros) }

  claim calendar.uptime(from, to) == calendar.uptime(from, up) + (down - up).micros()

  uptime_adds_up(calendar, from, up, down)
  uptime_adds_up(calendar, from, down, to)
}

pub proof fn uptime_adds_up(calendar: Calendar, from: Moment, middle: Moment, to: Moment) {
  require from <= middle <= to

  claim calendar.uptime(from, to) == calendar.uptime(from, middle) + calendar.uptime(middle, to)
}

pub proof fn has_uptime(calendar: Calendar, from: Moment, time: Moment, to: Moment) {
  require from <= time < to, not calendar.lists(time)

  claim calendar.uptime(from, to) > 0

  up_then_down(calendar, from, time, time + 1us, time + 1us)
}
