import ./tally { Tally }

fn at(second: Int) -> Moment { Moment.from_seconds(second) }

fn sample() -> Snapshot {
  Snapshot {
    source: "a",
    bucket: 1m,
    period: 1h,
    kept_from: -59,
    trusted_time: at(110),
    maintenance: [Interval { start: at(80), end: at(100) }],
    buckets: [
      Bucket {
        number: 1,
        tally: Tally { outcomes: 2, failures: 1 },
        earliest: at(70),
        latest: at(110),
      },
    ],
  }
}

test "a snapshot reads back, whatever its name" (source: Text) {
  saved = Snapshot { ..sample(), source }
  expect Snapshot.decode(saved.encode()) == saved
}

test "other bytes aren't a snapshot, even with a checksum" (junk: List<u8>) {
  expect Snapshot.decode(junk) is none
  expect Snapshot.decode(concat([junk, crc.crc64(0, junk).le_bytes()])) is none
}

type Forgery =
  | no_bucket_length
  | empty_maintenance
  | forgotten_bucket
  | bucket_after_period
  | starts_too_early
  | ends_too_late
  | backward_bucket
  | no_outcomes
  | one_outcome_at_two_times
  | earliest_in_maintenance
  | latest_in_maintenance

test "a snapshot that no tracker could give isn't read, though its checksum is right" {
  var forged = sample()
  match each(Forgery.all) {
    :no_bucket_length => forged.bucket = 0s
    :empty_maintenance => forged.maintenance[0].end = at(80)
    :forgotten_bucket => forged.kept_from = 2
    :bucket_after_period => forged.kept_from = -60
    :starts_too_early => forged.buckets[0].earliest = at(59)
    :ends_too_late => forged.buckets[0].latest = at(120)
    :backward_bucket => forged.buckets[0].earliest = at(111)
    :no_outcomes => forged.buckets[0].tally = Tally {}
    :one_outcome_at_two_times => forged.buckets[0].tally = Tally.of_one(true)
    :earliest_in_maintenance => forged.buckets[0].earliest = at(80)
    :latest_in_maintenance => forged.buckets[0].latest = at(99)
  }

  expect Snapshot.decode(forged.encode()) is none
}
