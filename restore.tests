// Large forged snapshots, in every mix of these shapes of buckets and of maintenance. Work that
// grows with the product of the two takes minutes, and so runs into a test's limit.
import random
import ./tally { Tally }

const size = 45_000
const monthly = Objective { permitted: 0.001, period: 1m * size, max_pause: 24h }
const start = Moment.epoch()

type Buckets = just_one | all_different | one_repeated | few_repeated
type Maintenance = apart | touching | nested | repeated | one_in_each_bucket

fn buckets_of(shape: Buckets) -> List<Bucket> {
  numbers: List<Int> = match shape {
    :just_one => [0]
    :all_different => List.filled_by(size, index => index)
    :one_repeated => List.filled(size, 0)
    :few_repeated => List.filled_by(size, index => index % 3)
  }

  numbers.map(number => Bucket {
    number,
    tally: Tally { outcomes: 2, failures: 1 },
    earliest: start + 1m * number,
    latest: start + 1m * number + 59s,
  })
}

// Each lies between a bucket's two outcomes.
fn interval_of(shape: Maintenance, index: Int) -> Interval {
  (from, length) = match shape {
    :apart => (2us * index, 1us)
    :touching => (1us * index, 1us)
    :nested => (1us * index, 1s - 2us * index)
    :repeated => (0s, 1us)
    :one_in_each_bucket => (1m * index, 1us)
  }

  Interval { start: start + 1s + from, end: start + 1s + from + length }
}

fn joined(snapshots: [Snapshot]) -> Joined {
  now = start + monthly.period
  decoded = decode_all(snapshots.map(snapshot => snapshot.encode()))
  check(decoded, monthly, now)
  join(decoded, monthly, now)
}

test "no shape of forged snapshot stalls a restore" {
  buckets = each(Buckets.all)
  maintenance = each(Maintenance.all)
  var forged = Snapshot {
    source: "a",
    bucket: monthly.bucket,
    period: monthly.period,
    kept_from: 0,
    trusted_time: none,
    maintenance: List.filled_by(size, index => interval_of(maintenance, index)),
    buckets: buckets_of(buckets),
  }

  if each(false, true) {
    var rng = random.new(1)
    rng.shuffle(edit forged.maintenance)
    rng.shuffle(edit forged.buckets)
  }

  unaware = Snapshot { ..forged, source: "b", maintenance: [] }
  if buckets is :one_repeated | :few_repeated {
    expect joined([forged]) fails :damaged(0)
  } else {
    expect joined([forged]).history.buckets.size == forged.buckets.size
    expect joined([forged, unaware]) fails :splits_bucket(_)
  }
}
