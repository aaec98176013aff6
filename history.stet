// The counted outcomes, as one tally for each bucket that has any.
import sorted { SortedMap }
import ./calendar { Calendar, Interval }
import ./objective { BucketNumber, Objective }
import ./tally { Tally }

// The times of a bucket's earliest and latest outcomes show whether maintenance that's declared
// afterward covers all of them, or none.
pub data Bucket { number: BucketNumber, tally: Tally, earliest: Moment, latest: Moment }

pub fn Bucket.is_within(self, interval: Interval) -> Bool {
  interval.has(@earliest) and interval.has(@latest)
}

fn Bucket.add(edit self, other: Bucket) {
  @tally = @tally.plus(other.tally)
  @earliest = min(@earliest, other.earliest)
  @latest = max(@latest, other.latest)
}

// Whether some outcomes could have filled it.
pub fn Bucket.is_possible(self) -> Bool {
  @earliest <= @latest and @tally.outcomes >= if @earliest == @latest { 1 } else { 2 }
}

// One counted outcome, and the number of its bucket.
pub data Entry { number: BucketNumber, at: Moment, is_failure: Bool }

// The buckets are in a sorted map, since reports may open them in any order. Those before
// `kept_from` have been forgotten, for good.
pub type History {
  pub readonly buckets: SortedMap<Int, Bucket> = SortedMap.new(),
  pub readonly kept_from: Int = Int.min_value(),
  // The outcomes that the buckets stand for. Only proofs see them, so they take no memory.
  pub readonly entries: ProofOnly<List<Entry>> = proof_only([]),
}
  claim @buckets.is_valid()
  claim every held in @buckets.entries() {
    held.key == held.value.number and held.key >= @kept_from
  }
  claim every held in @buckets.entries() { held.value.sums_up(@entries) }
  claim every entry in @entries {
    any held in @buckets.entries() { held.key == entry.number }
  }

pub fn History.new() -> History {
  claim result.buckets.size == 0 and result.entries.size == 0
  claim result.kept_from == Int.min_value()

  History {}
}

// Adds up saved buckets, several of which may have the same number.
pub fn History.of(kept_from: Int, saved: [Bucket]) -> History {
  proved require every bucket in saved { bucket.is_possible() and bucket.number >= kept_from }

  claim result.kept_from == kept_from
  claim result.comes_from(saved)
  claim if are_ascending(saved) { result.all_buckets() == saved }
  claim every part: Part { result.count(part) == saved.sum(bucket => part.of(bucket)) }
  claim every last: Int {
    if every bucket in saved { bucket.number <= last } { result.ends_by(last) }
  }

  var history = History { kept_from }
  for index, bucket in saved {
    // The claims hold for the buckets that have been added so far.
    invariant history.kept_from == kept_from
      and history.comes_from(saved)
      and (not are_ascending(saved) or history.all_buckets() == saved[..index])
      and every part: Part {
        history.count(part) == saved[..index].sum(one => part.of(one))
      }

    history.add_saved(bucket)
  }

  history
}

fn History.add_saved(edit self, saved: Bucket) {
  proved require saved.is_possible() and saved.number >= @kept_from

  claim @kept_from == old @kept_from and @entries == old @entries + saved.stand_ins()
  claim every part: Part { @count(part) == (old self).count(part) + part.of(saved) }
  claim if (old self).ends_by(saved.number - 1) {
    @all_buckets() == (old self).all_buckets() + [saved]
  }

  // An importer repeats this proof, and without these steps it may not find it.
  spec entries = @entries + saved.stand_ins()
  prove every held in @buckets.entries() { held.key == saved.number or held.value.sums_up(entries) }
  if edit @buckets.get(saved.number) is some(bucket) {
    spec before = bucket
    bucket.add(saved)

    // It now stands for both lists.
    proof sums_add_up(before, @entries, saved, saved.stand_ins(), bucket)
  } else {
    // No earlier entry has its number.
    prove saved.sums_up(entries)
    proof goes_last(@buckets.entries(), saved)
    _ = @buckets.put(saved.number, saved)
  }

  // Either edit leaves the map in order.
  prove @buckets.is_valid()
  @entries = proof_only(@entries + saved.stand_ins())
}

pub fn History.add(edit self, number: BucketNumber, at: Moment, is_failure: Bool) {
  require number >= @kept_from

  claim @kept_from == old @kept_from
  claim @entries == old @entries + [Entry { number, at, is_failure }]
  claim every last: Int {
    if (old self).ends_by(last) and number <= last { @ends_by(last) }
  }

  claim every from: Int {
    every to: Int {
      @outcomes_in(from, to)
        == (old self).outcomes_in(from, to) + if from <= number < to { 1 } else { 0 }
    }
  }

  claim every from: Int {
    every to: Int {
      @failures_in(from, to)
        == (old self).failures_in(from, to) + if from <= number < to and is_failure { 1 } else { 0 }
    }
  }

  one = Bucket { number, tally: Tally.of_one(is_failure), earliest: at, latest: at }
  if edit @buckets.get(number) is some(bucket) {
    bucket.add(one)
  } else {
    _ = @buckets.put(number, one)
  }

  @entries = proof_only(@entries + [Entry { number, at, is_failure }])
}

pub fn History.forget_before(edit self, number: Int) {
  claim terminates
  claim @kept_from == max(old @kept_from, number)
  claim @entries == (old @entries).filter(entry => entry.number >= number)
  claim every from: Int {
    every to: Int {
      from < number
        or (@outcomes_in(from, to) == (old self).outcomes_in(from, to)
          and @failures_in(from, to) == (old self).failures_in(from, to))
    }
  }

  @kept_from = max(@kept_from, number)
  proof @buckets.size_counts_entries()

  // An importer's `must terminate` can't use a `decreases` here, so the loop has a plain bound.
  for dropped in 0..@buckets.size {
    invariant @buckets.entries().size == (old @buckets).entries().size - dropped

    if @buckets.first() is some(oldest) and oldest.key >= number { break }
    _ = @buckets.pop_first()
  }

  @entries = proof_only(@entries.filter(entry => entry.number >= number))
}

pub fn History.remove_within(edit self, interval: Interval) {
  proved require @can_remove(interval)

  claim @kept_from == old @kept_from
  claim @entries == (old @entries).filter(entry => not interval.has(entry.at))

  // A bucket that stays loses none of its entries.
  prove every held in @buckets.entries() {
    if not held.value.is_within(interval) {
      held.value.sums_up(@entries.filter(entry => not interval.has(entry.at)))
    }
  }

  @buckets.retain((_, bucket) => not bucket.is_within(interval))
  @entries = proof_only(@entries.filter(entry => not interval.has(entry.at)))
}

// Copies the buckets in from..to.
pub fn History.between(self, from: Int, to: Int) -> List<Bucket> {
  claim every bucket in result { from <= bucket.number < to and bucket.sums_up(@entries) }
  claim every i in 0..result.size {
    every j in 0..i { result[j].number < result[i].number }
  }

  claim every entry in @entries {
    if from <= entry.number < to {
      any bucket in result { bucket.number == entry.number }
    }
  }

  claim if result.first() is some(first) { @first_from(from) == first.number }

  proof @buckets.is_ascending_when_valid()
  range = @buckets.iter().at_least(from).less_than(to)
  proof range.is_ascending_when_valid()
  var copies = List<Bucket>()
  for held in range {
    invariant copies + _rest.remaining().map(rest => rest.value)
      == range.entries().map(one => one.value)

    copies.push(held.value)
  }

  copies
}

// Adds up the buckets in from..to.
pub fn History.total(self, from: Int, to: Int) -> Tally {
  claim result.outcomes == @outcomes_in(from, to) and result.failures == @failures_in(from, to)

  var total = Tally {}
  spec var reached = from
  for held in @buckets.iter().at_least(from).less_than(to) {
    invariant from <= reached and (reached == from or reached <= to)
    invariant every rest in _rest.remaining() { rest.key >= reached }
    invariant every entry in @entries {
      if reached <= entry.number < to {
        any rest in _rest.remaining() { rest.key == entry.number }
      }
    }

    invariant total.outcomes == @outcomes_in(from, reached)
    invariant total.failures == @failures_in(from, reached)

    total = total.plus(held.value.tally)
    spec reached = held.key + 1
  }

  total
}

// Whether a bucket has the totals, the first time and the last time of its entries.
pub spec fn Bucket.sums_up(self, entries: [Entry]) -> Bool {
  @tally.outcomes == entries.count(entry => entry.number == @number)
    and @tally.failures == entries.count(entry => entry.number == @number and entry.is_failure)
    and (every entry in entries { entry.number != @number or @earliest <= entry.at <= @latest })
    and (any entry in entries { entry.number == @number and entry.at == @earliest })
    and (any entry in entries { entry.number == @number and entry.at == @latest })
}

pub spec fn Bucket.spans(self, time: Moment) -> Bool { @earliest <= time <= @latest }

// A snapshot doesn't list its outcomes, so these take their place. No call can tell the difference.
pub spec fn Bucket.stand_ins(self) -> [Entry] {
  opaque

  claim result.size == @tally.outcomes
  claim result.count(entry => entry.is_failure) == @tally.failures
  claim every entry in result {
    entry.number == @number and (entry.at == @earliest or entry.at == @latest)
  }

  claim if @is_possible() {
    result[0].at == @earliest and result[result.size - 1].at == @latest
  }

  claim if @is_possible() { @sums_up(result) }

  proof count_below(@tally.outcomes, @tally.failures)

  range_list(0, @tally.outcomes).map(index => Entry {
    number: @number,
    at: if index == 0 { @earliest } else { @latest },
    is_failure: index < @tally.failures,
  })
}

pub spec fn History.all_buckets(self) -> [Bucket] { @buckets.entries().map(held => held.value) }

pub spec fn are_ascending(buckets: [Bucket]) -> Bool {
  every i in 0..buckets.size {
    every j in 0..i { buckets[j].number < buckets[i].number }
  }
}

pub spec fn History.comes_from(self, saved: [Bucket]) -> Bool {
  every entry in @entries {
    any bucket in saved {
      entry.number == bucket.number and (entry.at == bucket.earliest or entry.at == bucket.latest)
    }
  }
}

// Whether each outcome is in the bucket of its own time, and none is in maintenance.
pub spec fn History.follows(self, objective: Objective, maintenance: Calendar) -> Bool {
  objective.bucket > 0s and every entry in @entries {
    entry.number == objective.bucket_at(entry.at) and not maintenance.lists(entry.at)
  }
}

// Whether an interval holds all of each bucket's outcomes, or none of them.
pub spec fn History.can_remove(self, interval: Interval) -> Bool {
  every one in @entries {
    every other in @entries {
      one.number != other.number or interval.has(one.at) == interval.has(other.at)
    }
  }
}

// Whether some bucket has an outcome before this time, and another at it or later.
pub spec fn History.straddles(self, time: Moment) -> Bool {
  any one in @entries {
    any other in @entries { one.number == other.number and one.at < time <= other.at }
  }
}

// The claims measure a history by its entries in the buckets from..to.

pub spec fn History.outcomes_in(self, from: Int, to: Int) -> Int {
  @entries.count(entry => from <= entry.number < to)
}

pub spec fn History.failures_in(self, from: Int, to: Int) -> Int {
  @entries.count(entry => from <= entry.number < to and entry.is_failure)
}

// The outcomes in the buckets from..to, or just their failures, so that one claim can cover both.
pub data Part { from: Int, to: Int, only_failures: Bool }

pub spec fn Part.has(self, entry: Entry) -> Bool {
  @from <= entry.number < @to and (entry.is_failure or not @only_failures)
}

pub spec fn Part.of(self, bucket: Bucket) -> Int {
  if not (@from <= bucket.number < @to) { return 0 }
  if @only_failures { bucket.tally.failures } else { bucket.tally.outcomes }
}

pub spec fn History.count(self, part: Part) -> Int { @entries.count(entry => part.has(entry)) }

// The number of the first bucket with outcomes, from this one on.
pub spec fn History.first_from(self, from: Int) -> Int? {
  first = try @buckets.entries().first_where(held => held.key >= from)
  first.key
}

pub spec fn History.ends_by(self, last: Int) -> Bool {
  every held in @buckets.entries() { held.key <= last }
}

proof fn sums_add_up(one: Bucket, ones: [Entry], other: Bucket, others: [Entry], both: Bucket) {
  require one.sums_up(ones), other.sums_up(others)
  require both.number == one.number, both.number == other.number
  require both.tally.outcomes == one.tally.outcomes + other.tally.outcomes
  require both.tally.failures == one.tally.failures + other.tally.failures
  require both.earliest == min(one.earliest, other.earliest)
  require both.latest == max(one.latest, other.latest)

  claim both.sums_up(ones + others)
}

proof fn goes_last(all: [sorted.Entry<Int, Bucket>], bucket: Bucket) {
  spec added = sorted.Entry<Int, Bucket> { key: bucket.number, value: bucket }

  claim if every held in all { held.key < bucket.number } {
    sorted.with_entry(all, added) == all + [added]
  }
}

proof fn count_below(size: Int, limit: Int) {
  require size >= 0, limit >= 0

  claim range_list(0, size).count(index => index < limit) == min(size, limit)

  if size > 0 { count_below(size - 1, limit) }
}

pub proof fn size_is_limited(history: History, span: Int) {
  require span >= 0, history.ends_by(history.kept_from + span)

  claim history.buckets.size <= span + 1

  pigeonhole_in_range(
    history.buckets.entries(),
    held => held.key,
    history.kept_from,
    history.kept_from + span + 1,
  )
}

// The counts in from..to are those of the first bucket there, and of what comes after it.
pub proof fn counts_start_with(history: History, first: Bucket, from: Int, to: Int) {
  require first.sums_up(history.entries), from <= first.number < to
  require every entry in history.entries { entry.number < from or entry.number >= first.number }

  spec next = first.number + 1

  claim history.outcomes_in(from, to) == first.tally.outcomes + history.outcomes_in(next, to)
  claim history.failures_in(from, to) == first.tally.failures + history.failures_in(next, to)
  claim history.failures_in(next, to) <= history.outcomes_in(next, to)
}
