// Projects a rolling budget forward. Traffic goes on at the recent pace, apart from a pause for
// each maintenance, while the counted outcomes leave the period a bucket at a time.
import ./calendar { Calendar }
import ./history { Bucket }
import ./objective { Objective }
import ./tally { Surplus, Tally }

pub type Forecast =
  | overspent  // It has run out already.
  | runs_out(Moment)
  | lasts              // It never runs out at this pace.
  | no_recent_traffic  // It hasn't run out, and there's no pace to go by.

// The budget changes by `surplus` in each `per` of time outside maintenance.
data Pace { surplus: Surplus, per: Duration } where per > 0s

// `buckets` are those in the period, oldest first, and `recent` is the pace window's tally.
pub fn project(
  objective: Objective,
  buckets: [Bucket],
  recent: Tally,
  maintenance: Calendar,
  now: Moment,
) -> Forecast {
  proved require objective.is_valid()

  permitted = objective.permitted
  var counted = Tally {}
  for bucket in buckets { counted = counted.plus(bucket.tally) }
  if counted.surplus(permitted) < 0 { return :overspent }
  if recent.outcomes == 0 { return :no_recent_traffic }

  // A tracker that's younger than the window would understate the pace if it divided by all of it.
  oldest = buckets.first() else panic("the recent outcomes are in the period")
  first = max(objective.window_start(objective.pace_window, now), oldest.number)
  per = maintenance.time_outside(objective.start_of(first), now.round_down(objective.bucket))
  if per <= 0s { panic("the recent outcomes happened outside maintenance") }
  pace = Pace { surplus: recent.surplus(permitted), per }

  var reached = now, elapsed = 0s
  for bucket in buckets {
    expiry = objective.start_of(bucket.number + 1) + objective.period
    elapsed += maintenance.time_outside(reached, expiry)
    reached = expiry

    gained = pace.gain_in(elapsed)
    surplus = counted.surplus(permitted)
    if gained < -surplus {
      return :runs_out(maintenance.after(now, pace.time_to_spend(surplus)))
    }

    // Old successes take their allowance with them, so even a good pace can end in overspending.
    counted = counted.minus(bucket.tally) else panic("each bucket was added to the total")
    if gained < -counted.surplus(permitted) { return :runs_out(expiry) }
  }

  // Only the pace is left. A losing one gets this far only if it has all been maintenance.
  if pace.surplus < 0 { :runs_out(maintenance.after(reached, 0s)) } else { :lasts }
}

fn Pace.gain_in(self, time: Duration) -> i128 {
  @surplus.mul_div(time.micros(), @per.micros(), :floor)
    else panic("no real pace brings 2^97 outcomes in one period")
}

fn Pace.time_to_spend(self, surplus: Surplus) -> Duration {
  micros = surplus.mul_div(@per.micros(), -@surplus, :floor) else panic("the pace is a losing one")
  1us * (Int.of(micros) else panic("the pace spends this surplus within the period"))
}
