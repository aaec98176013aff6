type Second = Int where 0 <= it <= 20

fn at(second: Int) -> Moment { Moment.from_seconds(second) }
fn span(start: Int, end: Int) -> Interval { Interval { start: at(start), end: at(end) } }

fn calendar_of(spans: [(Second, Second)]) -> Calendar {
  var calendar = Calendar.new()
  for (start, end) in spans {
    if start < end { calendar.add(span(start, end)) }
  }

  calendar
}

fn is_listed(spans: [(Second, Second)], second: Int) -> Bool {
  spans.any(((start, end)) => start <= second < end)
}

test "intervals that overlap or touch are merged" {
  calendar = calendar_of([(8, 9), (1, 3), (12, 15), (3, 4), (7, 13), (1, 2)])
  expect calendar.intervals == [span(1, 4), span(7, 15)]
}

test "it has just the times that were added" (spans: List<(Second, Second)>) {
  calendar = calendar_of(spans)
  for first in 0..=20 {
    expect calendar.has(at(first)) == is_listed(spans, first)
    var is_unbroken = true
    for last in first..=20 {
      is_unbroken = is_unbroken and is_listed(spans, last)
      expect calendar.covers(at(first), at(last)) == is_unbroken
    }
  }
}

test "a whole list gives the same calendar as adding each" (spans: List<(Second, Second)>) {
  intervals = spans.filter(((start, end)) => start < end).map(((start, end)) => span(start, end))
  expect Calendar.of(intervals).intervals == calendar_of(spans).intervals
}

test "it adds to another calendar just where it has a time that the other lacks" (
  spans: List<(Second, Second)>,
  others: List<(Second, Second)>,
  first: Second,
) {
  var has_more = false
  for last in first..=20 {
    has_more = has_more or (is_listed(spans, last) and not is_listed(others, last))
    expect calendar_of(spans).adds_to(calendar_of(others), at(first), at(last)) == has_more
  }
}

test "only intervals that are over are forgotten" {
  var calendar = calendar_of([(1, 2), (3, 5), (6, 9)])
  calendar.forget_before(at(each(5, 8)))
  expect calendar.intervals == [span(6, 9)]
}

test "time is measured on a clock that skips maintenance" (
  spans: List<(Second, Second)>,
  from: Second,
) {
  calendar = calendar_of(spans)
  var outside = 0s
  for to in from..=22 {
    expect calendar.time_outside(at(from), at(to)) == outside
    if is_listed(spans, to) { continue }
    expect calendar.after(at(from), outside) == at(to)
    outside += 1s
  }
}
