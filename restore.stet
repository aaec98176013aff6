// Joins snapshots into the state of one tracker, or says why it can't.
import ./calendar { Calendar, Interval, are_apart }
import ./history { Bucket, History, Part, are_ascending }
import ./objective { BucketNumber, Objective }
import ./snapshot { Snapshot }

// Why snapshots were refused. A Text is the source name of the first that's at fault.
pub type BadSnapshot =
  | damaged(Int)  // Its place in the list, from 0.
  | duplicate_source(Text)
  | different_buckets(Text)
  | from_future(Text)
  | splits_bucket(List<Interval>)  // Every split bucket, earliest first.

pub BadSnapshot is Shown {
  fn text(self) -> Text {
    match self {
      :damaged(place) => "the snapshot at place {place} is damaged, or isn't a snapshot"
      :duplicate_source(name) => "source {name} has more than one snapshot in the list"
      :different_buckets(name) =>
        "source {name} has a bucket or a period that isn't the objective's"
      :from_future(name) => "source {name} has had a clock that's more than max_pause after now"
      :splits_bucket(buckets) => {
        spans = buckets.map(bucket => "{bucket.start} to {bucket.end}").join(", ")
        "one source's maintenance covers part of another's bucket: declare {spans} on any of them"
      }
    }
  }
}

// Real traffic never gets near this. It's half of what a Tally holds, so that forged counts can't
// overflow one, in the restore or afterward.
const most_outcomes = 1 << 62

pub fn decode_all(encoded: [List<u8>]) -> List<Snapshot> fails BadSnapshot {
  claim if succeeds {
    every snapshot in result { snapshot.is_valid() }
  }

  claim every saved: List<Snapshot> {
    if succeeds and are_written_as(saved, encoded) { result == saved }
  }

  claim if succeeds { outcomes_in(result) <= most_outcomes }
  claim every saved: List<Snapshot> {
    if are_written_as(saved, encoded) and outcomes_in(saved) <= most_outcomes { succeeds }
  }

  var snapshots = List<Snapshot>(), outcomes: i128 = 0
  for place, one in encoded {
    invariant outcomes == outcomes_in(snapshots) and 0 <= outcomes <= most_outcomes
    invariant every saved: List<Snapshot> {
      if are_written_as(saved, encoded) { snapshots == saved[..place] }
    }

    snapshot = Snapshot.decode(one) else fail :damaged(place)
    outcomes += snapshot.buckets.sum(bucket => i128(bucket.tally.outcomes))
    if outcomes > most_outcomes { fail :damaged(place) }
    snapshots.push(snapshot)
  }

  snapshots
}

// Looks for each kind of fault in every snapshot, before the next kind.
pub fn check(snapshots: [Snapshot], objective: Objective, now: Moment) fails BadSnapshot {
  proved require objective.is_valid()

  claim (fails :duplicate_source(_)) == (not are_distinct(snapshots))
  claim (fails :different_buckets(_)) == (are_distinct(snapshots) and not fit(snapshots, objective))
  claim succeeds
    == (are_distinct(snapshots)
      and fit(snapshots, objective)
      and are_timely(snapshots, objective, now))

  var sources = Set<Text>()
  for place, snapshot in snapshots {
    invariant every name: Text {
      sources.has(name) == any earlier in snapshots[..place] { earlier.source == name }
    }

    if sources.has(snapshot.source) { fail :duplicate_source(snapshot.source) }
    sources.add(snapshot.source)
  }

  for snapshot in snapshots {
    if snapshot.bucket != objective.bucket or snapshot.period != objective.period {
      fail :different_buckets(snapshot.source)
    }
  }

  // This refusal protects the other replicas, and a snapshot that's alone has none.
  if snapshots.size == 1 { return }
  max_pause = objective.max_pause else return
  for snapshot in snapshots {
    if is_after(snapshot, now + max_pause) { fail :from_future(snapshot.source) }
  }
}

// The trusted time alone wouldn't show it, since `confirm_time` can set that back.
fn is_after(snapshot: Snapshot, time: Moment) -> Bool {
  (snapshot.trusted_time is some(trusted) and trusted > time)
    or snapshot.buckets.any(bucket => bucket.latest > time)
}

pub data Joined { history: History, maintenance: Calendar, trusted_time: Moment? }

pub fn join(snapshots: [Snapshot], objective: Objective, now: Moment) -> Joined fails BadSnapshot {
  proved require objective.bucket > 0s and every snapshot in snapshots {
    snapshot.is_valid()
      and snapshot.bucket == objective.bucket
      and snapshot.period == objective.period
  }

  claim if succeeds {
    result.history.follows(objective, result.maintenance)
      and result.history.ends_by(result.history.kept_from + objective.period / objective.bucket)
      and result.maintenance.ends_after(objective.start_of(result.history.kept_from))
  }

  claim (fails :splits_bucket(_)) == has_split(snapshots)
  claim if not has_split(snapshots) and not forgets_early(snapshots, objective, now) { succeeds }
  claim if succeeds { result.forgets_as(snapshots) }
  claim if succeeds { result.has_maintenance_of(snapshots, objective) }
  claim if succeeds { result.trusts_latest_of(snapshots) }
  claim if succeeds { splits_nothing(snapshots) }
  claim if succeeds { result.adds_up(snapshots) }
  claim if succeeds and snapshots.size == 1 { result.repeats(snapshots[0], objective) }

  // One replica's wrong clock costs the others no more than a real pause of `max_pause` would.
  claim if succeeds and objective.max_pause is some(max_pause) {
    keeps_all_from(snapshots, objective.period_start(now + max_pause))
  }

  kept_from = snapshots.map(snapshot => snapshot.kept_from).max() else Int.min_value()
  var maintenance = Calendar.of(snapshots.flat_map(snapshot => snapshot.maintenance))
  split = snapshots.flat_map(snapshot => split_buckets(snapshot, kept_from, maintenance))
  prove every time: Moment { maintenance.lists(time) == is_maintenance(snapshots, time) }
  prove every number: Int { (number < kept_from) == is_forgotten(snapshots, number) }
  prove every snapshot in snapshots {
    is_unsplit(snapshot, kept_from, maintenance)
      == every bucket in snapshot.buckets { not is_split(bucket, snapshot, snapshots) }
  } by {
    splits_agree(snapshot, snapshots, kept_from, maintenance)
  }

  prove split.is_empty()
    == every snapshot in snapshots { is_unsplit(snapshot, kept_from, maintenance) }
  prove split.is_empty() != has_split(snapshots)
  if not split.is_empty() { fail :splits_bucket(intervals_of(split, objective)) }

  prove every snapshot in snapshots { snapshot.kept_from <= kept_from }
  prove every snapshot in snapshots { is_unsplit(snapshot, kept_from, maintenance) }
  prove every snapshot in snapshots {
    every bucket in snapshot.buckets {
      bucket.number < kept_from
        or maintenance.covers(bucket.earliest, bucket.latest)
        or belongs(bucket, objective, kept_from, maintenance)
    }
  }

  prove every snapshot in snapshots {
    every bucket in snapshot.buckets {
      still_counts(snapshots, bucket.number, bucket.earliest)
        == (bucket.number >= kept_from and not maintenance.covers(bucket.earliest, bucket.latest))
    }
  }

  var buckets = snapshots.flat_map(snapshot => snapshot.buckets)
  spec all = buckets
  prove every bucket in all {
    still_counts(snapshots, bucket.number, bucket.earliest)
      == (bucket.number >= kept_from and not maintenance.covers(bucket.earliest, bucket.latest))
  }

  // A snapshot that's restored alone loses no bucket.
  prove if snapshots.size == 1 {
    all == snapshots[0].buckets and every bucket in all {
      bucket.number >= kept_from and not maintenance.covers(bucket.earliest, bucket.latest)
    }
  }

  buckets.retain(bucket => not maintenance.covers(bucket.earliest, bucket.latest))
  prove if snapshots.size == 1 { buckets == all }
  if objective.max_pause is some(max_pause) {
    check_forgotten(snapshots, buckets, objective.period_start(now + max_pause))
    prove every snapshot in snapshots {
      every bucket in snapshot.buckets { maintenance.lists(bucket.earliest) or buckets.has(bucket) }
    }

    prove keeps_all_from(snapshots, objective.period_start(now + max_pause))
  }

  buckets.retain(bucket => bucket.number >= kept_from)
  prove every bucket in buckets { belongs(bucket, objective, kept_from, maintenance) }
  prove if snapshots.size == 1 { buckets == all }
  maintenance.forget_before(objective.start_of(kept_from))
  prove every bucket in buckets { belongs(bucket, objective, kept_from, maintenance) }
  Joined {
    history: History.of(kept_from, buckets),
    maintenance,
    trusted_time: snapshots.filter_map(snapshot => snapshot.trusted_time).max(),
  }
}

// What a replica forgot may be the only sign left of its wrong clock. It mustn't cost the others a
// bucket from `safe_from` on.
fn check_forgotten(snapshots: [Snapshot], buckets: [Bucket], safe_from: Int) fails BadSnapshot {
  claim succeeds or fails :from_future(_)
  claim succeeds == every snapshot in snapshots {
    every bucket in buckets {
      bucket.number < safe_from or bucket.number >= snapshot.kept_from
    }
  }

  numbers = buckets.map(bucket => bucket.number)
  oldest = numbers.filter(number => number >= safe_from).min() else return
  for snapshot in snapshots {
    if snapshot.kept_from > oldest { fail :from_future(snapshot.source) }
  }
}

// The numbers of the buckets where the joined maintenance may hold some of a snapshot's outcomes,
// but not all. There can't be any in the snapshot's own maintenance.
fn split_buckets(snapshot: Snapshot, kept_from: Int, joined: Calendar) -> List<BucketNumber> {
  proved require snapshot.is_valid()

  claim result.is_empty() == is_unsplit(snapshot, kept_from, joined)

  own = Calendar.of(snapshot.maintenance)
  split = snapshot.buckets.filter(bucket => {
    bucket.number >= kept_from
      and joined.adds_to(own, bucket.earliest, bucket.latest)
      and not joined.covers(bucket.earliest, bucket.latest)
  })

  split.map(bucket => bucket.number)
}

// Each of these buckets once, earliest first.
fn intervals_of(take numbers: List<BucketNumber>, objective: Objective) -> List<Interval> {
  numbers.sort()
  numbers.dedup()
  numbers.map(number => Interval {
    start: objective.start_of(number),
    end: objective.start_of(number + 1),
  })
}

// Whether the joined maintenance covers all of each bucket that's kept, or nothing new in it.
pub spec fn is_unsplit(snapshot: Snapshot, kept_from: Int, joined: Calendar) -> Bool {
  every bucket in snapshot.buckets {
    bucket.number < kept_from
      or joined.covers(bucket.earliest, bucket.latest)
      or every time: Moment {
        time < bucket.earliest
          or time > bucket.latest
          or not joined.lists(time)
          or snapshot.lists(time)
      }
  }
}

// Whether a tracker with this objective and maintenance may hold the bucket.
spec fn belongs(
  bucket: Bucket,
  objective: Objective,
  kept_from: Int,
  maintenance: Calendar,
) -> Bool {
  objective.bucket > 0s
    and bucket.is_possible()
    and kept_from <= bucket.number <= kept_from + objective.period / objective.bucket
    and objective.bucket_at(bucket.earliest) == bucket.number
    and objective.bucket_at(bucket.latest) == bucket.number
    and not maintenance.lists(bucket.earliest)
    and not maintenance.lists(bucket.latest)
}

pub spec fn are_written_as(snapshots: [Snapshot], encoded: [List<u8>]) -> Bool {
  snapshots.size == encoded.size and every place, snapshot in snapshots {
    snapshot.is_valid() and snapshot.is_written_as(encoded[place])
  }
}

// Whether there's no reason to refuse these snapshots.
pub spec fn are_acceptable(snapshots: [Snapshot], objective: Objective, now: Moment) -> Bool {
  outcomes_in(snapshots) <= most_outcomes
    and are_distinct(snapshots)
    and fit(snapshots, objective)
    and are_timely(snapshots, objective, now)
    and not has_split(snapshots)
    and not forgets_early(snapshots, objective, now)
}

pub spec fn outcomes_in(snapshots: [Snapshot]) -> Int {
  snapshots.sum(snapshot => snapshot.buckets.sum(bucket => bucket.tally.outcomes))
}

pub spec fn are_distinct(snapshots: [Snapshot]) -> Bool {
  every i in 0..snapshots.size {
    every j in 0..i { snapshots[j].source != snapshots[i].source }
  }
}

pub spec fn fit(snapshots: [Snapshot], objective: Objective) -> Bool {
  every snapshot in snapshots {
    snapshot.bucket == objective.bucket and snapshot.period == objective.period
  }
}

pub spec fn are_timely(snapshots: [Snapshot], objective: Objective, now: Moment) -> Bool {
  max_pause = objective.max_pause else return true
  snapshots.size == 1 or every snapshot in snapshots {
    (snapshot.trusted_time is none
        or (snapshot.trusted_time is some(trusted) and trusted - now <= max_pause))
      and every bucket in snapshot.buckets { bucket.latest - now <= max_pause }
  }
}

pub spec fn has_split(snapshots: [Snapshot]) -> Bool {
  any snapshot in snapshots {
    any bucket in snapshot.buckets { is_split(bucket, snapshot, snapshots) }
  }
}

// Whether the joined maintenance covers something new in a bucket that's kept, but not all of it.
pub spec fn is_split(bucket: Bucket, own: Snapshot, snapshots: [Snapshot]) -> Bool {
  has_gap = any time: Moment { bucket.spans(time) and not is_maintenance(snapshots, time) }
  has_news = any time: Moment {
    bucket.spans(time) and is_maintenance(snapshots, time) and not own.lists(time)
  }

  has_gap and has_news and not is_forgotten(snapshots, bucket.number)
}

proof fn splits_agree(own: Snapshot, snapshots: [Snapshot], kept_from: Int, joined: Calendar) {
  require every bucket in own.buckets { bucket.earliest <= bucket.latest }
  require every time: Moment { joined.lists(time) == is_maintenance(snapshots, time) }
  require every number: Int { (number < kept_from) == is_forgotten(snapshots, number) }

  claim is_unsplit(own, kept_from, joined)
    == every bucket in own.buckets { not is_split(bucket, own, snapshots) }
}

// Whether one has forgotten another's bucket, which would outlast a real pause of `max_pause`.
pub spec fn forgets_early(snapshots: [Snapshot], objective: Objective, now: Moment) -> Bool {
  max_pause = objective.max_pause else return false
  objective.bucket > 0s and any snapshot in snapshots {
    any bucket in snapshot.buckets {
      bucket.number >= objective.period_start(now + max_pause)
        and is_forgotten(snapshots, bucket.number)
    }
  }
}

pub spec fn is_forgotten(snapshots: [Snapshot], number: Int) -> Bool {
  any snapshot in snapshots { number < snapshot.kept_from }
}

pub spec fn is_maintenance(snapshots: [Snapshot], time: Moment) -> Bool {
  any snapshot in snapshots { snapshot.lists(time) }
}

pub spec fn still_counts(snapshots: [Snapshot], number: Int, time: Moment) -> Bool {
  not is_forgotten(snapshots, number) and not is_maintenance(snapshots, time)
}

// Whether all of each bucket's outcomes must share the fate of its earliest.
pub spec fn splits_nothing(snapshots: [Snapshot]) -> Bool {
  every snapshot in snapshots {
    every bucket in snapshot.buckets {
      every time: Moment {
        if bucket.spans(time) and not snapshot.lists(time) {
          still_counts(snapshots, bucket.number, time)
            == still_counts(snapshots, bucket.number, bucket.earliest)
        }
      }
    }
  }
}

// Whether only maintenance takes away a bucket, from this one on.
pub spec fn keeps_all_from(snapshots: [Snapshot], first: Int) -> Bool {
  every snapshot in snapshots {
    every bucket in snapshot.buckets {
      bucket.number < first
        or is_maintenance(snapshots, bucket.earliest)
        or not is_forgotten(snapshots, bucket.number)
    }
  }
}

pub spec fn Joined.is_of(self, snapshots: [Snapshot], objective: Objective, now: Moment) -> Bool {
  objective.bucket > 0s
    and @forgets_as(snapshots)
    and @has_maintenance_of(snapshots, objective)
    and @trusts_latest_of(snapshots)
    and @adds_up(snapshots)
    and (snapshots.size != 1 or @repeats(snapshots[0], objective))
    and splits_nothing(snapshots)
    and if objective.max_pause is some(max_pause) {
      keeps_all_from(snapshots, objective.period_start(now + max_pause))
    } else {
      true
    }
}

pub spec fn Joined.forgets_as(self, snapshots: [Snapshot]) -> Bool {
  every number: Int {
    (number < @history.kept_from) == is_forgotten(snapshots, number)
  }
}

pub spec fn Joined.has_maintenance_of(self, snapshots: [Snapshot], objective: Objective) -> Bool {
  every time: Moment {
    time < objective.start_of(@history.kept_from)
      or @maintenance.lists(time) == is_maintenance(snapshots, time)
  }
}

pub spec fn Joined.trusts_latest_of(self, snapshots: [Snapshot]) -> Bool {
  (@trusted_time is none or any snapshot in snapshots { snapshot.trusted_time == @trusted_time })
    and every snapshot in snapshots {
      if snapshot.trusted_time is some(one) { @trusted_time is some(latest) and latest >= one }
    }
}

// A snapshot that a tracker wrote, and that's restored alone, comes back just as it was.
pub spec fn Joined.repeats(self, only: Snapshot, objective: Objective) -> Bool {
  is_current = every known in only.maintenance { known.end > objective.start_of(only.kept_from) }
  if is_current and are_apart(only.maintenance) and are_ascending(only.buckets) {
    @history.all_buckets() == only.buckets
      and @history.kept_from == only.kept_from
      and @maintenance.intervals == only.maintenance
  } else {
    true
  }
}

pub spec fn Joined.adds_up(self, snapshots: [Snapshot]) -> Bool {
  every part: Part {
    @history.count(part)
      == kept_total(snapshots.flat_map(snapshot => snapshot.buckets), snapshots, part)
  }
}

pub spec fn kept_total(buckets: [Bucket], snapshots: [Snapshot], part: Part) -> Int {
  buckets
    .filter(bucket => still_counts(snapshots, bucket.number, bucket.earliest))
    .sum(bucket => part.of(bucket))
}
