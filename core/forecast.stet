// Projects a rolling budget forward. Traffic goes on at the recent pace, apart from a pause for
// each maintenance, while the counted outcomes leave the period a bucket at a time.
import ./calendar { Calendar }
import ./history { Bucket }
import ./objective { Objective }
import ./tally { Tally }

pub type Forecast =
  | overspent  // It has run out already.
  | runs_out(Moment)
  | lasts              // It never runs out at this pace.
  | no_recent_traffic  // It hasn't run out, and there's no pace to go by.

// The budget changes by `surplus` in each `per` of time outside maintenance.
data Pace { surplus: i128, per: Duration } where per > 0s

// `buckets` are those in the period, oldest first, and `recent` is the pace window's tally.
pub fn project(
  objective: Objective,
  buckets: [Bucket],
  recent: Tally,
  maintenance: Calendar,
  now: Moment,
) -> Forecast {
  var surplus = buckets.sum(bucket => bucket.tally.surplus(objective.permitted))
  if surplus < 0 { return :overspent }
  if recent.outcomes == 0 { return :no_recent_traffic }

  // A tracker that's younger than the window would understate the pace if it divided by all of it.
  first = max(objective.window_start(objective.pace_window, now), buckets[0].number)
  pace = Pace {
    surplus: recent.surplus(objective.permitted),
    per: maintenance.time_outside(objective.start_of(first), now.round_down(objective.bucket)),
  }

  var reached = now, elapsed = 0s
  for bucket in buckets {
    expiry = objective.start_of(bucket.number + 1) + objective.period
    elapsed += maintenance.time_outside(reached, expiry)
    reached = expiry

    gained = pace.gain_in(elapsed)
    if surplus + gained < 0 {
      return :runs_out(maintenance.after(now, pace.time_to_spend(surplus)))
    }

    // Old successes take their allowance with them, so even a good pace can end in overspending.
    surplus -= bucket.tally.surplus(objective.permitted)
    if surplus + gained < 0 { return :runs_out(expiry) }
  }

  // Only the pace is left. A losing one gets this far only if it has all been maintenance.
  if pace.surplus < 0 { :runs_out(maintenance.after(reached, 0s)) } else { :lasts }
}

fn Pace.gain_in(self, time: Duration) -> i128 {
  @surplus.mul_div(time.micros(), @per.micros(), :floor)
    else panic("no real pace brings 2^97 outcomes in one period")
}

fn Pace.time_to_spend(self, surplus: i128) -> Duration {
  micros = surplus.mul_div(@per.micros(), -@surplus, :floor)
    else panic("only a losing pace spends a surplus")
  1us * Int(micros)
}
