// Counts of outcomes, and how they compare with a permitted rate. Every comparison is exact, so
// rounding never decides whether a budget is overspent.
import ./objective { Rate }

// A Rate's units are billionths.
pub const rate_scale = 1_000_000_000

pub data Tally { outcomes: Int = 0, failures: Int = 0 } where 0 <= failures <= outcomes

pub fn Tally.of_one(is_failure: Bool) -> Tally {
  Tally { outcomes: 1, failures: if is_failure { 1 } else { 0 } }
}

pub fn Tally.plus(self, other: Tally) -> Tally {
  outcomes = @outcomes.checked_add(other.outcomes) else panic("nobody records 2^63 outcomes")
  Tally { outcomes, failures: @failures + other.failures }
}

// The most failures that these outcomes may include.
pub fn Tally.allowance(self, permitted: Rate) -> Int {
  Int(i128(@outcomes) * permitted.units / rate_scale)
}

// The failure rate as a multiple of the permitted one, for display. It's 0 with no outcomes.
pub fn Tally.burn_rate(self, permitted: Rate) -> F64 {
  if @outcomes == 0 { return 0.0 }
  F64(@failures) * F64(rate_scale) / (F64(@outcomes) * F64(permitted.units))
}
