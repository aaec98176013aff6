// Projects a rolling budget forward. Traffic goes on at the recent pace, apart from a pause for
// each maintenance, while outcomes leave the period a bucket at a time.
import ./calendar { Calendar, Wait, has_uptime, uptime_adds_up }
import ./history { History, counts_start_with }
import ./objective { Objective, end_of_time }
import ./outlook {
  Outlook, lasts_between, only_pace_is_left, passes_empty, runs_out_between, starts_at,
}
import ./tally { Surplus, Tally }

pub type Forecast =
  | overspent  // It has run out already.
  | runs_out(Moment)
  | lasts              // It never runs out at this pace.
  | no_recent_traffic  // It hasn't run out, and there's no pace to go by.

// The time is the first at which the budget is overspent, or the last Moment if that comes sooner.
internal spec fn Forecast.is_true_of(self, future: Outlook) -> Bool {
  match self {
    :runs_out(time) => time >= future.now
      and future.lasts_until(time)
      and (future.is_overspent_at(time) or time.micros() == end_of_time)
    :lasts => future.pace_surplus() >= 0 and future.lasts_until(Moment.epoch() + 1us * end_of_time)
    :overspent | :no_recent_traffic => true
  }
}

// The budget changes by `surplus` in each `per` of time outside maintenance.
data Pace { surplus: Surplus, per: Duration } where per > 0s

pub fn project(
  objective: Objective,
  history: History,
  maintenance: Calendar,
  now: Moment,
) -> Forecast {
  proved require objective.is_valid() and history.follows(objective, maintenance)

  spec future = Outlook { objective, history, maintenance, now }
  spec open = objective.bucket_at(now)
  spec first = objective.period_start(now)
  spec pace_first = objective.window_start(objective.pace_window, now)

  claim (result == :overspent) == (future.surplus_in(first, open + 1) < 0)
  claim (result == :no_recent_traffic)
    == (result != :overspent and history.outcomes_in(pace_first, objective.settled_until(now)) == 0)
  claim result.is_true_of(future)

  permitted = objective.permitted
  from = objective.period_start(now)
  to = objective.bucket_at(now) + 1
  var counted = history.total(from, to)
  if counted.surplus(permitted) < 0 { return :overspent }

  pace_from = objective.window_start(objective.pace_window, now)
  pace_to = objective.window_end(now)
  recent = history.total(pace_from, pace_to)
  if recent.outcomes == 0 { return :no_recent_traffic }

  // A tracker that's younger than the window would understate the pace if it divided by all of it.
  buckets = history.between(from, to)
  oldest = buckets.first() else panic("the recent outcomes are in the period")
  pace_start = objective.start_of(max(pace_from, oldest.number))
  per = maintenance.time_outside(pace_start, objective.start_of(pace_to))

  // Any recent outcome shows that its own microsecond wasn't maintenance.
  prove every entry in history.entries {
    if pace_from <= entry.number < pace_to { per > 0s }
  } by {
    has_uptime(maintenance, pace_start, entry.at, objective.start_of(pace_to))
  }

  if per <= 0s { panic("the recent outcomes happened outside maintenance") }
  pace = Pace { surplus: recent.surplus(permitted), per }
  prove pace.surplus == future.pace_surplus()
  prove per.micros() == future.pace_uptime()

  // Each pass follows the budget until the next bucket leaves the period.
  var reached = now, elapsed = 0s
  spec var left_from = from
  for index, bucket in buckets {
    invariant left_from == if index == 0 { from } else { buckets[index - 1].number + 1 }
    invariant counted.outcomes == history.outcomes_in(left_from, to)
    invariant counted.failures == history.failures_in(left_from, to)
    invariant reached == future.reaches(left_from) and future.lasts_until(reached)
    invariant elapsed.micros() == maintenance.uptime(now, reached)

    // Old successes take their allowance with them, so even a good pace can end in overspending.
    surplus = counted.surplus(permitted)
    prove surplus == future.surplus_in(left_from, to)
    proof starts_at(future, left_from)
    if pace.overspends(surplus, elapsed) { return :runs_out(reached) }

    expiry = objective.start_of(bucket.number + 1) + objective.period
    prove expiry == future.reaches(bucket.number + 1)
    spec before = elapsed
    proof uptime_adds_up(maintenance, now, reached, expiry)
    elapsed += maintenance.time_outside(reached, expiry)

    proof passes_empty(future, left_from, bucket.number)
    if pace.overspends(surplus, elapsed) {
      proof is_losing(pace, surplus, before, elapsed)
      wait = pace.time_to_spend(surplus)
      proof runs_out_between(future, surplus, reached, expiry, wait)
      return :runs_out(maintenance.after(now, wait))
    }

    proof lasts_between(future, surplus, reached, expiry)
    reached = expiry
    proof counts_start_with(history, bucket, left_from, to)
    counted = counted.minus(bucket.tally) else panic("each bucket was added to the total")
    spec left_from = bucket.number + 1
  }

  // Only the pace is left, less any part of it that left with the open bucket. A losing one
  // overspends as soon as it has brought anything.
  proof only_pace_is_left(future, left_from)
  if pace.surplus >= 0 { return :lasts }
  paced_from = max(now, objective.start_of(objective.period_start(reached)))
  :runs_out(max(reached, maintenance.after(paced_from, 0s)))
}

// Whether a surplus is below 0 after this much time outside maintenance.
fn Pace.overspends(self, surplus: Surplus, time: Duration) -> Bool {
  claim if time >= 0s {
    result == (surplus * @per.micros() + @surplus * time.micros() < 0)
  }

  if time <= 0s { return surplus < 0 }
  if @surplus < 0 {
    surplus < 0 or is_product_less(surplus, @per.micros(), -@surplus, time.micros())
  } else {
    surplus < 0 and is_product_less(@surplus, time.micros(), -surplus, @per.micros())
  }
}

// Whether a * x < b * y. The products may not fit an i128, so it divides by the larger of x and y.
fn is_product_less(a: i128, x: Int, b: i128, y: Int) -> Bool {
  require a >= 0, b >= 0, x > 0, y > 0

  claim result == (a * x < b * y)

  if x <= y {
    (a.mul_div(x, y, :floor) else never) < b
  } else {
    a < (b.mul_div(y, x, :ceiling) else never)
  }
}

fn Pace.time_to_spend(self, surplus: Surplus) -> Wait {
  spec spent = surplus * @per.micros()

  claim if spent < -@surplus * (1 << 60) {
    -@surplus * result.micros() <= spent < -@surplus * (result.micros() + 1)
  }

  loss = -@surplus
  if loss <= 0 or surplus < 0 { panic("the pace is a losing one, with a surplus to lose") }

  // Once the whole `per`s are taken out, the rest can't overflow.
  whole = Int.of(surplus / loss) else panic("the pace spends this surplus within the period")
  rest = i128(@per.micros()).mul_div(surplus % loss, loss, :floor) else never
  proof divides_in_parts(surplus, loss, @per.micros(), rest)
  @per * whole + 1us * Int(rest)
}

proof fn divides_in_parts(surplus: Int, loss: Int, per: Int, rest: Int) {
  require surplus >= 0, loss > 0, per > 0
  require rest * loss <= per * (surplus % loss) < (rest + 1) * loss

  spec time = per * (surplus / loss) + rest

  claim loss * time <= surplus * per < loss * (time + 1)
  claim 0 <= rest <= time
  claim if surplus * per < loss * (1 << 60) { time < 1 << 60 }
}

// A surplus that lasts for one time, and not for a longer one, is being spent.
proof fn is_losing(pace: Pace, surplus: Surplus, shorter: Duration, longer: Duration) {
  require 0s <= shorter <= longer
  require surplus * pace.per.micros() + pace.surplus * shorter.micros() >= 0
  require surplus * pace.per.micros() + pace.surplus * longer.micros() < 0

  claim pace.surplus < 0
  claim 0 <= surplus * pace.per.micros() < -pace.surplus * (1 << 60)
  claim surplus >= 0 and surplus / -pace.surplus < 1 << 60
}
