// The counted outcomes, as one tally for each bucket that has any.
import ./calendar { Interval }
import ./tally { Tally }

// The times of a bucket's earliest and latest outcomes show whether maintenance that's declared
// afterward covers all of them, or none.
pub data Bucket { number: Int, tally: Tally, earliest: Moment, latest: Moment }

pub fn Bucket.is_within(self, interval: Interval) -> Bool {
  interval.has(@earliest) and interval.has(@latest)
}

// The buckets are in order. Those before `kept_from` have been forgotten, for good.
pub type History {
  pub readonly buckets: Deque<Bucket> = Deque(),
  pub readonly kept_from: Int = Int.min_value(),
}

pub fn History.new() -> History { History {} }

pub fn History.add(edit self, number: Int, at: Moment, is_failure: Bool) {
  tally = Tally.of_one(is_failure)
  place = @position(number)
  if edit @buckets.get(place) is some(bucket) and bucket.number == number {
    bucket.tally = bucket.tally.plus(tally)
    bucket.earliest = min(bucket.earliest, at)
    bucket.latest = max(bucket.latest, at)
  } else {
    @buckets.insert(place, Bucket { number, tally, earliest: at, latest: at })
  }
}

pub fn History.forget_before(edit self, number: Int) {
  @kept_from = max(@kept_from, number)
  while @buckets.first() is some(oldest) and oldest.number < number {
    decreases @buckets.size

    @buckets.pop_front()
  }
}

pub fn History.remove_within(edit self, interval: Interval) {
  @buckets.retain(bucket => not bucket.is_within(interval))
}

// Copies the buckets in from..to.
pub fn History.between(self, from: Int, to: Int) -> List<Bucket> {
  @buckets.filter(bucket => from <= bucket.number < to).into_list()
}

// Adds up the buckets in from..to.
pub fn History.total(self, from: Int, to: Int) -> Tally {
  var total = Tally {}
  for place in @position(from)..@position(to) { total = total.plus(@buckets[place].tally) }
  total
}

// How many buckets come before this one.
fn History.position(self, number: Int) -> Size {
  var low = 0, high = @buckets.size
  while low < high {
    decreases high - low

    middle = low + (high - low) / 2
    if @buckets[middle].number < number { low = middle + 1 } else { high = middle }
  }

  low
}
