// The times that are set aside for maintenance.

// It includes its start, and not its end.
pub data Interval { start: Moment, end: Moment }

internal fn Interval.has(self, time: Moment) -> Bool { @start <= time < @end }

// The intervals are in order, and any that overlap or touch have been merged.
pub type Calendar { pub readonly intervals: List<Interval> = [] }
  claim every known in @intervals { known.start < known.end }
  claim every i in 0..@intervals.size {
    every j in 0..i { @intervals[j].end < @intervals[i].start }
  }

pub spec fn Calendar.lists(self, time: Moment) -> Bool {
  any known in @intervals { known.start <= time < known.end }
}

pub spec fn Calendar.ends_after(self, time: Moment) -> Bool {
  every known in @intervals { known.end > time }
}

pub fn Calendar.new() -> Calendar {
  claim every time: Moment { not result.lists(time) }
  claim result.intervals.size == 0

  Calendar {}
}

pub fn Calendar.add(edit self, added: Interval) {
  require added.start < added.end

  claim every time: Moment {
    @lists(time) == ((old self).lists(time) or added.start <= time < added.end)
  }

  claim @intervals.size <= (old @intervals).size + 1
  claim every time: Moment {
    if (old self).ends_after(time) and added.end > time { @ends_after(time) }
  }

  from = @intervals.partition_point(known => known.end < added.start)
  to = @intervals.partition_point(known => known.start <= added.end)
  var merged = added
  if from < to {
    merged.start = min(added.start, @intervals[from].start)
    merged.end = max(added.end, @intervals[to - 1].end)
  }

  @intervals = @intervals[..from] + [merged] + @intervals[to..]
}

pub fn Calendar.has(self, time: Moment) -> Bool {
  claim result == @lists(time)

  @covers(time, time)
}

// Whether it's maintenance all the way from `first` through `last`.
pub fn Calendar.covers(self, first: Moment, last: Moment) -> Bool {
  claim if first <= last {
    result == every time: Moment { time < first or time > last or @lists(time) }
  }

  @intervals.get(@ended_by(first)) is some(next) and next.start <= first and last < next.end
}

// How much of from..to isn't maintenance.
pub fn Calendar.time_outside(self, from: Moment, to: Moment) -> Duration {
  var outside = to - from
  for known in @intervals[@ended_by(from)..] {
    if known.start >= to { break }
    outside -= min(known.end, to) - max(known.start, from)
  }

  outside
}

// The time that's `wait` after `from`, on a clock that skips maintenance.
pub fn Calendar.after(self, from: Moment, wait: Duration) -> Moment {
  var time = from + wait
  for known in @intervals[@ended_by(from)..] {
    if known.start > time { break }
    time += known.end - max(known.start, from)
  }

  time
}

pub fn Calendar.forget_before(edit self, time: Moment) {
  claim every later: Moment { later < time or @lists(later) == (old self).lists(later) }
  claim @ends_after(time)
  claim @intervals.size <= (old @intervals).size

  @intervals.remove_range(0, @ended_by(time))
}

// How many intervals are over at this time.
fn Calendar.ended_by(self, time: Moment) -> Size {
  claim result <= @intervals.size
  claim every i, known in @intervals { (i < result) == (known.end <= time) }

  @intervals.partition_point(known => known.end <= time)
}
