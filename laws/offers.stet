// The law about what a refusal of maintenance offers.
part of proved

// The interval that a refusal offers is accepted, whatever has been recorded in the meantime.
pub fn offer_is_accepted(
  take earlier: Tracker<Int>,
  take later: Tracker<Int>,
  interval: Interval,
) -> Bool {
  require later.objective == earlier.objective
  require interval.end.micros() + earlier.objective.bucket.micros() <= end_of_time

  claim result

  earlier.add_maintenance(interval) catch refusal {
    if refusal is :splits_bucket(wider) {
      later.add_maintenance(wider) catch _ { return false }
    }
  }

  true
}
