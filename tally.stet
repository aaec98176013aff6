// Counts of outcomes, and how they compare with a permitted rate. Every comparison is exact, so
// rounding never decides whether a budget is overspent or a rule fires.
import ./objective { Burn, Rate }

// A Rate's units are billionths, and a Burn's are millionths.
pub const rate_scale = 1_000_000_000
pub const burn_scale = 1_000_000

// What's left of an allowance, in billionths of a failure.
pub type Surplus = i128 where -(1 << 93) <= it <= 1 << 93

pub data Tally { outcomes: Int = 0, failures: Int = 0 } where 0 <= failures <= outcomes

pub fn Tally.of_one(is_failure: Bool) -> Tally {
  Tally { outcomes: 1, failures: if is_failure { 1 } else { 0 } }
}

pub fn Tally.plus(self, other: Tally) -> Tally {
  outcomes = @outcomes.checked_add(other.outcomes) else panic("nobody records 2^63 outcomes")
  Tally { outcomes, failures: @failures + other.failures }
}

// It's none unless `part` could be a part of this tally.
pub fn Tally.minus(self, part: Tally) -> Tally? {
  outcomes = @outcomes - part.outcomes
  failures = @failures - part.failures
  if 0 <= failures <= outcomes { Tally { outcomes, failures } } else { none }
}

// The most failures that these outcomes may include.
pub fn Tally.allowance(self, permitted: Rate) -> Int {
  claim result * rate_scale <= @outcomes * permitted.units < (result + 1) * rate_scale

  Int(i128(@outcomes) * permitted.units / rate_scale)
}

pub fn Tally.surplus(self, permitted: Rate) -> Surplus {
  i128(@outcomes) * permitted.units - i128(@failures) * rate_scale
}

// Whether the failure rate is above `threshold` times the permitted one. With no outcomes, it
// isn't.
pub fn Tally.burns_faster(self, threshold: Burn, permitted: Rate) -> Bool {
  proved require threshold >= 1

  claim result
    == (@failures * rate_scale * burn_scale > threshold.units * permitted.units * @outcomes)

  // No tally has a failure rate above 1, and ruling that out keeps the products in range.
  trigger = i128(threshold.units) * permitted.units
  trigger < rate_scale * burn_scale
    and i128(@failures) * rate_scale * burn_scale > trigger * @outcomes
}

// The failure rate as a multiple of the permitted one, for display. It's 0 with no outcomes.
pub fn Tally.burn_rate(self, permitted: Rate) -> F64 {
  if @outcomes == 0 { return 0.0 }
  F64(@failures) * F64(rate_scale) / (F64(@outcomes) * F64(permitted.units))
}
