// Joins snapshots into the state of one tracker, or says why it can't.
import ./calendar { Calendar, Interval, are_apart }
import ./history { Bucket, History, Part, are_ascending }
import ./objective { BucketNumber, Objective }
import ./snapshot { Snapshot }

// Why snapshots were refused. A Text is the source name of the first that's at fault.
pub type BadSnapshot =
  | damaged(Int)  // Its place in the list, from 0.
  | duplicate_source(Text)
  | different_buckets(Text)
  | from_future(Text)
  | splits_bucket(List<Interval>)  // Every split bucket, earliest first.

pub BadSnapshot is Shown {
  fn text(self) -> Text {
    match self {
      :damaged(place) => "the snapshot at place {place} is damaged, or isn't a snapshot"
      :duplicate_source(name) => "source {name} has more than one snapshot in the list"
      :different_buckets(name) =>
        "source {name} has a bucket or a period that isn't the objective's"
      :from_future(name) => "source {name} has had a clock that's more than max_pause after now"
      :splits_bucket(buckets) => {
        spans = buckets.map(bucket => "{bucket.start} to {bucket.end}").join(", ")
        "one source's maintenance covers part of another's bucket: declare {spans} on any of them"
      }
    }
  }
}

pub data Joined { history: History, maintenance: Calendar, trusted_time: Moment? }

// Every refusal comes from a step here, and each step looks at all the snapshots before the next
// begins. So the order is `damaged`, `duplicate_source`, `different_buckets`, `from_future` for a
// clock that's ahead, `splits_bucket`, and last `from_future` for one that forgot too much.
pub fn from_bytes(encoded: [List<u8>], objective: Objective, now: Moment) -> Joined
    fails BadSnapshot {
  proved require objective.is_valid()

  claim if succeeds { result.suits(objective) }
  claim if succeeds and decode_all(encoded) returns saved { result.is_of(saved, objective, now) }
  claim if decode_all(encoded) returns saved and are_acceptable(saved, objective, now) { succeeds }

  // A fault is reported only if there's none of an earlier kind.
  claim if decode_all(encoded) returns saved {
    are_in_step =
      are_distinct(saved) and fit(saved, objective) and are_timely(saved, objective, now)
    (fails :duplicate_source(_)) == (not are_distinct(saved))
      and (fails :different_buckets(_)) == (are_distinct(saved) and not fit(saved, objective))
      and (fails :splits_bucket(_)) == (are_in_step and has_split(saved))
      and (are_in_step or fails)
  }

  snapshots = decode_all(encoded)
  check_sources(snapshots)
  check_buckets(snapshots, objective)
  check_clocks(snapshots, objective, now)

  excluded = Exclusions.of(snapshots)
  check_splits(snapshots, excluded, objective)
  check_forgotten(snapshots, excluded, objective, now)
  join(snapshots, excluded, objective)
}

// Real traffic never gets near this. It's half of what a Tally holds, so that forged counts can't
// overflow one, in the restore or afterward.
const most_outcomes = 1 << 62

fn decode_all(encoded: [List<u8>]) -> List<Snapshot> fails BadSnapshot {
  claim if succeeds {
    every snapshot in result { snapshot.is_valid() }
  }

  claim every saved: List<Snapshot> {
    if succeeds and are_written_as(saved, encoded) { result == saved }
  }

  claim if succeeds { outcomes_in(result) <= most_outcomes }
  claim every saved: List<Snapshot> {
    if are_written_as(saved, encoded) and outcomes_in(saved) <= most_outcomes { succeeds }
  }

  var snapshots = List<Snapshot>(), outcomes: i128 = 0
  for place, one in encoded {
    invariant outcomes == outcomes_in(snapshots) and 0 <= outcomes <= most_outcomes
    invariant every saved: List<Snapshot> {
      if are_written_as(saved, encoded) { snapshots == saved[..place] }
    }

    snapshot = Snapshot.decode(one) else fail :damaged(place)
    outcomes += snapshot.buckets.sum(bucket => i128(bucket.tally.outcomes))
    if outcomes > most_outcomes { fail :damaged(place) }
    snapshots.push(snapshot)
  }

  snapshots
}

fn check_sources(snapshots: [Snapshot]) fails BadSnapshot {
  claim if are_distinct(snapshots) { succeeds } else { fails :duplicate_source(_) }

  var sources = Set<Text>()
  for place, snapshot in snapshots {
    invariant every name: Text {
      sources.has(name) == any earlier in snapshots[..place] { earlier.source == name }
    }

    if sources.has(snapshot.source) { fail :duplicate_source(snapshot.source) }
    sources.add(snapshot.source)
  }
}

fn check_buckets(snapshots: [Snapshot], objective: Objective) fails BadSnapshot {
  claim if fit(snapshots, objective) { succeeds } else { fails :different_buckets(_) }

  for snapshot in snapshots {
    if snapshot.bucket != objective.bucket or snapshot.period != objective.period {
      fail :different_buckets(snapshot.source)
    }
  }
}

fn check_clocks(snapshots: [Snapshot], objective: Objective, now: Moment) fails BadSnapshot {
  proved require objective.is_valid()

  claim if are_timely(snapshots, objective, now) { succeeds } else { fails :from_future(_) }

  // This refusal protects the other replicas, and a snapshot that's alone has none.
  if snapshots.size == 1 { return }
  max_pause = objective.max_pause else return
  for snapshot in snapshots {
    if is_after(snapshot, now + max_pause) { fail :from_future(snapshot.source) }
  }
}

// The trusted time alone wouldn't show it, since `confirm_time` can set that back.
fn is_after(snapshot: Snapshot, time: Moment) -> Bool {
  (snapshot.trusted_time is some(trusted) and trusted > time)
    or snapshot.buckets.any(bucket => bucket.latest > time)
}

// What one snapshot has forgotten, or has as maintenance, is left out for all of them.
data Exclusions { kept_from: Int, maintenance: Calendar }

fn Exclusions.of(snapshots: [Snapshot]) -> Exclusions {
  proved require every snapshot in snapshots { snapshot.is_valid() }

  claim result.are_of(snapshots)

  Exclusions {
    kept_from: snapshots.map(snapshot => snapshot.kept_from).max() else Int.min_value(),
    maintenance: Calendar.of(snapshots.flat_map(snapshot => snapshot.maintenance)),
  }
}

fn Exclusions.forgets(self, bucket: Bucket) -> Bool { bucket.number < @kept_from }

fn Exclusions.covers(self, bucket: Bucket) -> Bool {
  @maintenance.covers(bucket.earliest, bucket.latest)
}

fn Exclusions.keeps(self, bucket: Bucket) -> Bool { not @forgets(bucket) and not @covers(bucket) }

fn check_splits(snapshots: [Snapshot], excluded: Exclusions, objective: Objective)
    fails BadSnapshot {
  proved require excluded.are_of(snapshots) and every snapshot in snapshots { snapshot.is_valid() }

  claim if has_split(snapshots) { fails :splits_bucket(_) } else { succeeds }

  split = snapshots.flat_map(snapshot => split_buckets(snapshot, excluded))
  prove split.is_empty() == every snapshot in snapshots { is_unsplit(snapshot, excluded) }
  if not split.is_empty() { fail :splits_bucket(intervals_of(split, objective)) }
}

// The numbers of the buckets that are kept, though the joined maintenance may hold some of their
// outcomes. There can't be any in the snapshot's own maintenance.
fn split_buckets(snapshot: Snapshot, excluded: Exclusions) -> List<BucketNumber> {
  proved require snapshot.is_valid()

  claim result.is_empty() == is_unsplit(snapshot, excluded)

  own = Calendar.of(snapshot.maintenance)

  // The two halves of `keeps` stand apart, so that most buckets need one search at most.
  split = snapshot.buckets.filter(bucket => {
    not excluded.forgets(bucket)
      and excluded.maintenance.adds_to(own, bucket.earliest, bucket.latest)
      and not excluded.covers(bucket)
  })

  split.map(bucket => bucket.number)
}

// Each of these buckets once, earliest first.
fn intervals_of(take numbers: List<BucketNumber>, objective: Objective) -> List<Interval> {
  numbers.sort()
  numbers.dedup()
  numbers.map(number => Interval {
    start: objective.start_of(number),
    end: objective.start_of(number + 1),
  })
}

// What a replica forgot may be the only sign left of its wrong clock. That mustn't cost the others
// more than a real pause of `max_pause` would.
fn check_forgotten(snapshots: [Snapshot], excluded: Exclusions, objective: Objective, now: Moment)
    fails BadSnapshot {
  proved require objective.bucket > 0s and excluded.are_of(snapshots)

  claim succeeds or fails :from_future(_)
  claim fails
    == (objective.max_pause is some(max_pause) and any snapshot in snapshots {
      any bucket in snapshot.buckets {
        bucket.number >= objective.period_start(now + max_pause)
          and is_forgotten(snapshots, bucket.number)
          and not excluded.maintenance.covers(bucket.earliest, bucket.latest)
      }
    })

  max_pause = objective.max_pause else return
  safe_from = objective.period_start(now + max_pause)

  // A bucket that maintenance covers wouldn't have counted, so forgetting it costs nothing.
  lost = snapshots.flat_map(snapshot => snapshot.buckets.filter(bucket => {
    bucket.number >= safe_from and excluded.forgets(bucket) and not excluded.covers(bucket)
  }))

  oldest = lost.map(bucket => bucket.number).min() else return
  for snapshot in snapshots {
    if snapshot.kept_from > oldest { fail :from_future(snapshot.source) }
  }
}

// Adds up the buckets that are kept. It's for snapshots that have passed the checks.
fn join(snapshots: [Snapshot], take excluded: Exclusions, objective: Objective) -> Joined {
  proved require are_joinable(snapshots, excluded, objective)

  claim result.suits(objective)
  claim result.forgets_as(snapshots)
  claim result.has_maintenance_of(snapshots, objective)
  claim result.trusts_latest_of(snapshots)
  claim splits_nothing(snapshots)
  claim result.adds_up(snapshots)
  claim if snapshots is [only] { result.repeats(only, objective) }

  buckets = kept_buckets(snapshots, excluded, objective)

  // Maintenance that had left the period would only take up memory.
  excluded.maintenance.forget_before(objective.start_of(excluded.kept_from))
  Joined {
    history: History.of(excluded.kept_from, buckets),
    maintenance: excluded.maintenance,
    trusted_time: snapshots.filter_map(snapshot => snapshot.trusted_time).max(),
  }
}

fn kept_buckets(snapshots: [Snapshot], excluded: Exclusions, objective: Objective) -> List<Bucket> {
  proved require are_joinable(snapshots, excluded, objective)

  claim result == snapshots
    .flat_map(snapshot => snapshot.buckets)
    .filter(bucket => still_counts(snapshots, bucket.number, bucket.earliest))
  claim every bucket in result { belongs(bucket, objective, excluded) }

  // A snapshot that's restored alone loses no bucket.
  claim if snapshots is [only] { result == only.buckets }

  var buckets = snapshots.flat_map(snapshot => snapshot.buckets)
  proof kept_buckets_count(snapshots, excluded, objective)
  buckets.retain(bucket => excluded.keeps(bucket))
  buckets
}

// Whether these are just the snapshots' exclusions. One snapshot's come back as they were.
spec fn Exclusions.are_of(self, snapshots: [Snapshot]) -> Bool {
  (every number: Int { (number < @kept_from) == is_forgotten(snapshots, number) })
    and (every time: Moment { @maintenance.lists(time) == is_maintenance(snapshots, time) })
    and if snapshots is [only] and are_apart(only.maintenance) {
      @maintenance.intervals == only.maintenance
    } else {
      true
    }
}

spec fn are_joinable(snapshots: [Snapshot], excluded: Exclusions, objective: Objective) -> Bool {
  objective.bucket > 0s
    and (every snapshot in snapshots { snapshot.is_valid() })
    and fit(snapshots, objective)
    and excluded.are_of(snapshots)
    and not has_split(snapshots)
}

// Whether the joined maintenance covers all of each bucket that's kept, or nothing new in it.
spec fn is_unsplit(snapshot: Snapshot, excluded: Exclusions) -> Bool {
  every bucket in snapshot.buckets {
    bucket.number < excluded.kept_from
      or excluded.maintenance.covers(bucket.earliest, bucket.latest)
      or every time: Moment {
        not bucket.spans(time) or not excluded.maintenance.lists(time) or snapshot.lists(time)
      }
  }
}

// Whether a tracker with this objective and these exclusions may hold the bucket.
spec fn belongs(bucket: Bucket, objective: Objective, excluded: Exclusions) -> Bool {
  objective.bucket > 0s
    and bucket.is_possible()
    and 0 <= bucket.number - excluded.kept_from <= objective.period / objective.bucket
    and objective.bucket_at(bucket.earliest) == bucket.number
    and objective.bucket_at(bucket.latest) == bucket.number
    and not excluded.maintenance.lists(bucket.earliest)
    and not excluded.maintenance.lists(bucket.latest)
}

pub spec fn are_written_as(snapshots: [Snapshot], encoded: [List<u8>]) -> Bool {
  snapshots.size == encoded.size and every place, snapshot in snapshots {
    snapshot.is_valid() and snapshot.is_written_as(encoded[place])
  }
}

// Whether there's no reason to refuse these snapshots.
pub spec fn are_acceptable(snapshots: [Snapshot], objective: Objective, now: Moment) -> Bool {
  outcomes_in(snapshots) <= most_outcomes
    and are_distinct(snapshots)
    and fit(snapshots, objective)
    and are_timely(snapshots, objective, now)
    and not has_split(snapshots)
    and not forgets_early(snapshots, objective, now)
}

pub spec fn outcomes_in(snapshots: [Snapshot]) -> Int {
  snapshots.sum(snapshot => snapshot.buckets.sum(bucket => bucket.tally.outcomes))
}

pub spec fn are_distinct(snapshots: [Snapshot]) -> Bool {
  every i in 0..snapshots.size {
    every j in 0..i { snapshots[j].source != snapshots[i].source }
  }
}

pub spec fn fit(snapshots: [Snapshot], objective: Objective) -> Bool {
  every snapshot in snapshots {
    snapshot.bucket == objective.bucket and snapshot.period == objective.period
  }
}

pub spec fn are_timely(snapshots: [Snapshot], objective: Objective, now: Moment) -> Bool {
  max_pause = objective.max_pause else return true
  snapshots.size == 1 or every snapshot in snapshots {
    (snapshot.trusted_time is none
        or (snapshot.trusted_time is some(trusted) and trusted - now <= max_pause))
      and every bucket in snapshot.buckets { bucket.latest - now <= max_pause }
  }
}

pub spec fn has_split(snapshots: [Snapshot]) -> Bool {
  any snapshot in snapshots {
    any bucket in snapshot.buckets { is_split(bucket, snapshot, snapshots) }
  }
}

// Whether the joined maintenance covers something new in a bucket that's kept, but not all of it.
pub spec fn is_split(bucket: Bucket, own: Snapshot, snapshots: [Snapshot]) -> Bool {
  has_gap = any time: Moment { bucket.spans(time) and not is_maintenance(snapshots, time) }
  has_news = any time: Moment {
    bucket.spans(time) and is_maintenance(snapshots, time) and not own.lists(time)
  }

  has_gap and has_news and not is_forgotten(snapshots, bucket.number)
}

// Whether one has forgotten another's bucket, which would outlast a real pause of `max_pause`.
pub spec fn forgets_early(snapshots: [Snapshot], objective: Objective, now: Moment) -> Bool {
  max_pause = objective.max_pause else return false
  objective.bucket > 0s and any snapshot in snapshots {
    any bucket in snapshot.buckets {
      bucket.number >= objective.period_start(now + max_pause)
        and is_forgotten(snapshots, bucket.number)
    }
  }
}

pub spec fn is_forgotten(snapshots: [Snapshot], number: Int) -> Bool {
  any snapshot in snapshots { number < snapshot.kept_from }
}

pub spec fn is_maintenance(snapshots: [Snapshot], time: Moment) -> Bool {
  any snapshot in snapshots { snapshot.lists(time) }
}

pub spec fn still_counts(snapshots: [Snapshot], number: Int, time: Moment) -> Bool {
  not is_forgotten(snapshots, number) and not is_maintenance(snapshots, time)
}

// Whether all of each bucket's outcomes must share the fate of its earliest.
pub spec fn splits_nothing(snapshots: [Snapshot]) -> Bool {
  every snapshot in snapshots {
    every bucket in snapshot.buckets {
      every time: Moment {
        if bucket.spans(time) and not snapshot.lists(time) {
          still_counts(snapshots, bucket.number, time)
            == still_counts(snapshots, bucket.number, bucket.earliest)
        }
      }
    }
  }
}

// Whether only maintenance takes away a bucket, from this one on.
pub spec fn keeps_all_from(snapshots: [Snapshot], first: Int) -> Bool {
  every snapshot in snapshots {
    every bucket in snapshot.buckets {
      bucket.number < first
        or is_maintenance(snapshots, bucket.earliest)
        or not is_forgotten(snapshots, bucket.number)
    }
  }
}

// Whether a tracker with this objective may hold it.
pub spec fn Joined.suits(self, objective: Objective) -> Bool {
  objective.bucket > 0s
    and @history.follows(objective, @maintenance)
    and @history.ends_by(@history.kept_from + objective.period / objective.bucket)
    and @maintenance.ends_after(objective.start_of(@history.kept_from))
}

pub spec fn Joined.is_of(self, snapshots: [Snapshot], objective: Objective, now: Moment) -> Bool {
  objective.bucket > 0s
    and @forgets_as(snapshots)
    and @has_maintenance_of(snapshots, objective)
    and @trusts_latest_of(snapshots)
    and @adds_up(snapshots)
    and (snapshots.size != 1 or @repeats(snapshots[0], objective))
    and splits_nothing(snapshots)
    and if objective.max_pause is some(max_pause) {
      keeps_all_from(snapshots, objective.period_start(now + max_pause))
    } else {
      true
    }
}

pub spec fn Joined.forgets_as(self, snapshots: [Snapshot]) -> Bool {
  every number: Int {
    (number < @history.kept_from) == is_forgotten(snapshots, number)
  }
}

pub spec fn Joined.has_maintenance_of(self, snapshots: [Snapshot], objective: Objective) -> Bool {
  every time: Moment {
    time < objective.start_of(@history.kept_from)
      or @maintenance.lists(time) == is_maintenance(snapshots, time)
  }
}

pub spec fn Joined.trusts_latest_of(self, snapshots: [Snapshot]) -> Bool {
  (@trusted_time is none or any snapshot in snapshots { snapshot.trusted_time == @trusted_time })
    and every snapshot in snapshots {
      if snapshot.trusted_time is some(one) { @trusted_time is some(latest) and latest >= one }
    }
}

// A snapshot that a tracker wrote, and that's restored alone, comes back just as it was.
pub spec fn Joined.repeats(self, only: Snapshot, objective: Objective) -> Bool {
  is_current = every known in only.maintenance { known.end > objective.start_of(only.kept_from) }
  if is_current and are_apart(only.maintenance) and are_ascending(only.buckets) {
    @history.all_buckets() == only.buckets
      and @history.kept_from == only.kept_from
      and @maintenance.intervals == only.maintenance
  } else {
    true
  }
}

pub spec fn Joined.adds_up(self, snapshots: [Snapshot]) -> Bool {
  every part: Part {
    @history.count(part)
      == kept_total(snapshots.flat_map(snapshot => snapshot.buckets), snapshots, part)
  }
}

pub spec fn kept_total(buckets: [Bucket], snapshots: [Snapshot], part: Part) -> Int {
  buckets
    .filter(bucket => still_counts(snapshots, bucket.number, bucket.earliest))
    .sum(bucket => part.of(bucket))
}

// With no bucket split, those that are kept are those that still count, and a tracker may hold
// them.
proof fn kept_buckets_count(snapshots: [Snapshot], excluded: Exclusions, objective: Objective) {
  require are_joinable(snapshots, excluded, objective)

  spec all = snapshots.flat_map(snapshot => snapshot.buckets)

  claim every bucket in all {
    excluded.keeps(bucket) == still_counts(snapshots, bucket.number, bucket.earliest)
  }

  claim every bucket in all {
    not excluded.keeps(bucket) or belongs(bucket, objective, excluded)
  }

  // A snapshot's own exclusions take away none of its buckets.
  claim if snapshots is [only] {
    all == only.buckets and every bucket in all { excluded.keeps(bucket) }
  }

  prove not is_forgotten(snapshots, excluded.kept_from)

  prove every snapshot in snapshots {
    every bucket in snapshot.buckets {
      not excluded.keeps(bucket) or belongs(bucket, objective, excluded)
    }
  }
}
