import ./tally { Tally }

fn at(second: Int) -> Moment { Moment.from_seconds(second) }

pub fn sample() -> Snapshot {
  Snapshot {
    source: "a",
    bucket: 1m,
    period: 1h,
    kept_from: -59,
    trusted_time: at(110),
    maintenance: [Interval { start: at(80), end: at(100) }],
    buckets: [
      Bucket {
        number: 1,
        tally: Tally { outcomes: 2, failures: 1 },
        earliest: at(70),
        latest: at(110),
      },
    ],
  }
}

test "a snapshot reads back, whatever its name" (source: Text) {
  saved = Snapshot { ..sample(), source }
  expect Snapshot.decode(saved.encode()) == saved
}
