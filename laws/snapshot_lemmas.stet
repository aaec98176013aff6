// The steps that prove the laws in snapshots.stet.
part of proved

// What's kept of the first few snapshots' buckets is what survives of their replicas' outcomes.
proof fn snapshots_stand_for(replicas: [Tracker<Int>], saved: [Snapshot], part: Part, count: Int) {
  require saved.size == replicas.size, 0 <= count <= saved.size, splits_nothing(saved)
  require every index, one in saved { replicas[index].is_saved_in(one) }

  claim kept_total(saved[..count].flat_map(snapshot => snapshot.buckets), saved, part)
    == replicas[..count].sum(replica => surviving(replica, replicas, part))

  if count > 0 {
    snapshots_stand_for(replicas, saved, part, count - 1)
    snapshot_stands_for(replicas, saved, part, count - 1)
  }
}

proof fn snapshot_stands_for(replicas: [Tracker<Int>], saved: [Snapshot], part: Part, place: Int) {
  require saved.size == replicas.size, 0 <= place < saved.size, splits_nothing(saved)
  require every index, one in saved { replicas[index].is_saved_in(one) }

  claim kept_total(saved[place].buckets, saved, part) == surviving(replicas[place], replicas, part)

  buckets = saved[place].buckets
  history = replicas[place].history
  prove replicas[place].is_saved_in(saved[place])
  history.buckets.is_ascending_when_valid()
  prove every entry in history.entries {
    survives(entry, replicas) == still_counts(saved, entry.number, entry.at)
  }

  prove every entry in history.entries { not saved[place].lists(entry.at) }
  prove every bucket in buckets { bucket.sums_up(history.entries) }
  prove every entry in history.entries { has_number(buckets, entry.number) }
  buckets_stand_for(buckets, history.entries, saved, part)
}

spec fn has_number(buckets: [Bucket], number: Int) -> Bool {
  any bucket in buckets { bucket.number == number }
}

proof fn buckets_stand_for(buckets: [Bucket], entries: [Entry], saved: [Snapshot], part: Part) {
  require are_ascending(buckets)
  require every bucket in buckets { bucket.sums_up(entries) }
  require every bucket in buckets { shares_one_fate(bucket, entries, saved) }

  claim kept_total(buckets, saved, part) == entries.count(
    entry => has_number(buckets, entry.number)
      and part.has(entry)
      and still_counts(saved, entry.number, entry.at)
  )

  if buckets.last() is some(last) {
    earlier = buckets[..buckets.size - 1]
    buckets_stand_for(earlier, entries, saved, part)
    bucket_stands_for(last, entries, saved, part)
    prove kept_total(buckets, saved, part)
      == kept_total(earlier, saved, part) + kept_total([last], saved, part)
    prove not has_number(earlier, last.number)
    prove every entry in entries {
      has_number(buckets, entry.number)
        == (has_number(earlier, entry.number) or entry.number == last.number)
    }
  }
}

spec fn shares_one_fate(bucket: Bucket, entries: [Entry], saved: [Snapshot]) -> Bool {
  every entry in entries {
    entry.number != bucket.number
      or still_counts(saved, entry.number, entry.at)
        == still_counts(saved, bucket.number, bucket.earliest)
  }
}

proof fn bucket_stands_for(bucket: Bucket, entries: [Entry], saved: [Snapshot], part: Part) {
  require bucket.sums_up(entries), shares_one_fate(bucket, entries, saved)

  claim kept_total([bucket], saved, part) == entries.count(
    entry => entry.number == bucket.number
      and part.has(entry)
      and still_counts(saved, entry.number, entry.at)
  )
}
