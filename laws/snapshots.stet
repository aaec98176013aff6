// The laws about restarts and replicas.
part of proved

// A tracker's own snapshot is accepted, whatever clocks it has seen, and brings back all that the
// tracker holds.
pub fn restart_changes_nothing(tracker: Tracker<Int>, source: Str, now: Moment) -> Tracker<Int>? {
  proved require tracker.history.all_buckets().sum(bucket => bucket.tally.outcomes) <= 1 << 62

  claim result is some(restarted)
    and restarted.objective == tracker.objective
    and identical(restarted.judge, tracker.judge)
    and restarted.history.all_buckets() == tracker.history.all_buckets()
    and restarted.history.kept_from == tracker.history.kept_from
    and restarted.maintenance.intervals == tracker.maintenance.intervals
    and restarted.trusted_time == tracker.trusted_time

  saved: List<Snapshot> = [tracker.saved_as(source)]
  snapshots: List<List<u8>> = [tracker.snapshot(source)]
  proof tracker.history.buckets.is_ascending_when_valid()
  prove are_written_as(saved, snapshots) and are_acceptable(saved, tracker.objective, now)
  Tracker<Int>.restore(tracker.objective, tracker.judge, snapshots, now) catch _ { return none }
}

// Saves some replicas, and restores them together. Each of their outcomes counts exactly once,
// unless one of them has forgotten its bucket, or has maintenance at its time.
pub fn replicas_add_up(
  replicas: [Tracker<Int>],
  sources: [Text],
  like: Tracker<Int>,
  now: Moment,
  part: Part,
) -> Tracker<Int>? {
  require sources.size == replicas.size

  claim if result is some(whole) {
    whole.history.count(part) == replicas.sum(replica => surviving(replica, replicas, part))
  }

  // It has forgotten only what one of them had.
  claim if result is some(whole) {
    whole.objective == like.objective
      and (whole.history.kept_from == Int.min_value()
        or any replica in replicas { whole.history.kept_from <= replica.history.kept_from })
  }

  (saved, snapshots) = save_all(replicas, sources)
  whole = Tracker<Int>.restore(like.objective, like.judge, snapshots, now) catch _ { return none }
  proof snapshots_stand_for(replicas, saved, part, saved.size)
  whole
}

pub spec fn survives(entry: Entry, replicas: [Tracker<Int>]) -> Bool {
  every replica in replicas {
    entry.number >= replica.history.kept_from and not replica.maintenance.lists(entry.at)
  }
}

pub spec fn surviving(replica: Tracker<Int>, replicas: [Tracker<Int>], part: Part) -> Int {
  replica.history.entries.count(entry => part.has(entry) and survives(entry, replicas))
}

// Each replica's snapshot, both as a value and as the bytes that `snapshot` gives.
fn save_all(replicas: [Tracker<Int>], sources: [Text]) -> (List<Snapshot>, List<List<u8>>) {
  require sources.size == replicas.size

  claim result.0.size == replicas.size and are_written_as(result.0, result.1)
  claim every index, one in result.0 { replicas[index].is_saved_in(one) }

  var saved = List<Snapshot>(), snapshots = List<List<u8>>()
  for place, replica in replicas {
    invariant saved.size == place and are_written_as(saved, snapshots)

    saved.push(replica.saved_as(sources[place]))
    snapshots.push(replica.snapshot(sources[place]))
  }

  (saved, snapshots)
}
