// Snapshots that have a right checksum, but that no tracker wrote. Making one takes the package's
// private types, so these tests can't be in tests/.
import crc
import random
import ./errorbudget { BadSnapshot, Interval, Objective, Rule }
import ./history { Bucket }
import ./snapshot { Snapshot, sample }
import ./tally { Tally }
import ./tests/helpers { guarded, restored, tracker_for }

const start = Moment.epoch()

test "other bytes aren't a snapshot, even with a checksum" (junk: List<u8>) {
  expect Snapshot.decode(junk) is none
  expect Snapshot.decode(concat([junk, crc.crc64(0, junk).le_bytes()])) is none
}

type Forgery =
  | no_bucket_length
  | empty_maintenance
  | forgotten_bucket
  | bucket_after_period
  | starts_too_early
  | ends_too_late
  | backward_bucket
  | no_outcomes
  | one_outcome_at_two_times
  | earliest_in_maintenance
  | latest_in_maintenance

test "a snapshot that no tracker could give isn't read, though its checksum is right" {
  var forged = sample()
  match each(Forgery.all) {
    :no_bucket_length => forged.bucket = 0s
    :empty_maintenance => forged.maintenance[0].end = start + 80s
    :forgotten_bucket => forged.kept_from = 2
    :bucket_after_period => forged.kept_from = -60
    :starts_too_early => forged.buckets[0].earliest = start + 59s
    :ends_too_late => forged.buckets[0].latest = start + 120s
    :backward_bucket => forged.buckets[0].earliest = start + 111s
    :no_outcomes => forged.buckets[0].tally = Tally {}
    :one_outcome_at_two_times => forged.buckets[0].tally = Tally.of_one(true)
    :earliest_in_maintenance => forged.buckets[0].earliest = start + 80s
    :latest_in_maintenance => forged.buckets[0].latest = start + 99s
  }

  expect Snapshot.decode(forged.encode()) is none
}

const lenient = Objective {
  permitted: 0.6,
  period: 1h,
  rules: [Rule { name: "page", long: 5m, short: 1m, threshold: 1 }],
  max_pause: 10m,
}

// The bytes are refused, or else give a tracker that answers, and can be saved and restored again.
fn try_forgery(forged: List<u8>, now: Moment) {
  var tracker = restored(lenient, [forged], now) catch BadSnapshot(_) { return }
  _ = tracker.record(:bad, now, now) catch _ {}
  budget = tracker.budget(now)
  expect 0 <= budget.failures <= budget.outcomes and tracker.history.buckets.size <= 61
  expect (tracker.forecast(now) == :overspent) == (budget.remaining_failures < 0)
  expect tracker.alerts(now).all(alert => alert.long_burn > 1.0 and alert.short_burn > 1.0)
  again = tracker.snapshot("a")
  if tracker.budget(now).outcomes > 1 << 62 {
    // It was restored at the limit, and has since counted past it (NOTES.md, rule 10).
    expect restored(lenient, [again], now) fails :damaged(0)
  } else {
    expect restored(lenient, [again], now).snapshot("a") == again
  }
}

test "no byte that's changed under a new checksum crashes a restore, or its tracker" {
  var tracker = tracker_for(lenient)
  now = Moment.from_seconds(180)
  tracker.add_maintenance(Interval { start: now - 40s, end: now - 20s })
  for ago in [100s, 50s, 10s] {
    tracker.record(if ago > 10s { :good } else { :bad }, now - ago, now)
  }

  snapshot = tracker.snapshot("a")
  for at in 0..snapshot.size - 8 {
    for byte in 0..=255 {
      var forged = copy snapshot[..snapshot.size - 8]
      forged[at] = u8(byte)
      forged.put_le64(crc.crc64(0, forged))
      try_forgery(forged, now)
    }
  }
}

test "the largest and smallest numbers crash neither a restore nor its tracker" {
  now = Moment.from_seconds(120)
  tally = Tally { outcomes: each(1, 1 << 60, 1 << 62, Int.max_value()), failures: 1 }
  var forged = tracker_for(lenient).saved_as("a")
  forged.kept_from = each(Int.min_value(), -58, Int.max_value())
  for number in 0..each(0, 1, 2) {
    at = start + 1m * number
    forged.buckets.push(Bucket { number, tally, earliest: at, latest: at })
  }

  try_forgery(forged.encode(), now)
}

test "a snapshot that lists a bucket more than once is damaged" {
  now = start + 1m
  var forged = tracker_for(guarded).saved_as("a")
  forged.kept_from = -43_200
  forged.maintenance = List.filled_by(45_000, index => {
    Interval { start: start + 2us * index + 1us, end: start + 2us * index + 2us }
  })

  tally = Tally { outcomes: 2, failures: 1 }
  bucket = Bucket { number: 0, tally, earliest: start, latest: start + 59s }
  other = Bucket { number: -1, tally, earliest: start - 1m, latest: start - 1s }

  // Buckets that are all different needn't be in order.
  accepted: List<List<Bucket>> = [[bucket], [bucket, other]]
  for buckets in accepted {
    saved = Snapshot { ..forged, buckets }.encode()
    budget = restored(guarded, [saved], now).budget(now)
    expect (budget.outcomes, budget.failures) == (2 * buckets.size, buckets.size)
  }

  repeated: List<List<Bucket>> = [
    [bucket, bucket],
    [bucket, other, bucket],
    [bucket, Bucket { ..bucket, latest: start + 58s }],
    List.filled(45_000, bucket),
  ]

  for buckets in repeated {
    saved = Snapshot { ..forged, buckets }.encode()
    expect restored(guarded, [saved], now) fails :damaged(0)
  }
}

// Large forgeries, in every mix of these shapes of buckets and of maintenance.

const size = 45_000
const monthly = Objective { permitted: 0.001, period: 1m * size, max_pause: 24h }

type Buckets = just_one | all_different | one_repeated | few_repeated
type Maintenance = apart | touching | nested | repeated | one_in_each_bucket

fn buckets_of(shape: Buckets) -> List<Bucket> {
  numbers: List<Int> = match shape {
    :just_one => [0]
    :all_different => List.filled_by(size, index => index)
    :one_repeated => List.filled(size, 0)
    :few_repeated => List.filled_by(size, index => index % 3)
  }

  numbers.map(number => Bucket {
    number,
    tally: Tally { outcomes: 2, failures: 1 },
    earliest: start + 1m * number,
    latest: start + 1m * number + 59s,
  })
}

// Each lies between a bucket's two outcomes.
fn interval_of(shape: Maintenance, index: Int) -> Interval {
  (from, length) = match shape {
    :apart => (2us * index, 1us)
    :touching => (1us * index, 1us)
    :nested => (1us * index, 1s - 2us * index)
    :repeated => (0s, 1us)
    :one_in_each_bucket => (1m * index, 1us)
  }

  Interval { start: start + 1s + from, end: start + 1s + from + length }
}

// Work that grows with the product of the buckets and the intervals takes minutes, and so runs into
// the test's limit.
test "no shape of forged snapshot stalls a restore" {
  buckets = each(Buckets.all)
  maintenance = each(Maintenance.all)
  var forged = Snapshot {
    source: "a",
    bucket: monthly.bucket,
    period: monthly.period,
    kept_from: 0,
    trusted_time: none,
    maintenance: List.filled_by(size, index => interval_of(maintenance, index)),
    buckets: buckets_of(buckets),
  }

  if each(false, true) {
    var rng = random.new(1)
    rng.shuffle(edit forged.maintenance)
    rng.shuffle(edit forged.buckets)
  }

  now = start + monthly.period
  encoded = forged.encode()
  if buckets is :one_repeated | :few_repeated {
    expect restored(monthly, [encoded], now) fails :damaged(0)
  } else {
    expect restored(monthly, [encoded], now).history.buckets.size == forged.buckets.size
    unaware = Snapshot { ..forged, source: "b", maintenance: [] }.encode()
    expect restored(monthly, [encoded, unaware], now) fails :splits_bucket(_)
  }
}
