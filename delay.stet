// How long a rule can take to notice a sustained failure rate.
import ./objective { Objective, Rate, Rule }
import ./tally { burn_scale, rate_scale }

// The time between one thing and the next.
pub type Spacing = Duration where it >= 0s

// The longest time between two outcomes. It can't be 0s, since a delay has to allow for the wait
// until the next one.
pub type Gap = Duration where it > 0s

// How outcomes come in the traffic that a delay is about.
pub type Arrivals =
  | ideal        // Every bucket has the same number, and shows the failure rate by itself.
  | spaced(Gap)  // They're evenly spaced, at most this far apart.

pub type Delay = within(Duration) | may_never_fire

pub fn worst_delay(
  objective: Objective,
  rule: Rule,
  failure_rate: Rate,
  check_every: Spacing,
  arrivals: Arrivals,
) -> Delay {
  proved require objective.is_valid() and objective.allows(rule)

  spec rate = failure_rate.units * burn_scale
  spec trigger = rule.threshold.units * objective.permitted.units
  spec bucket = objective.bucket.micros()
  spec long = rule.long.micros()
  spec short = rule.short.micros()
  spec minimum = rule.min_failures
  spec waiting = objective.lateness.micros() + check_every.micros()
  spec longest = long + bucket + waiting

  // A delay has the fewest whole buckets of failures that tip both windows and bring the minimum.
  claim if result is :within(delay) {
    failing = delay.micros() - waiting - bucket
    failing >= bucket
      and failing % bucket == 0
      and tips(rate, trigger, arrivals, long, failing)
      and tips(rate, trigger, arrivals, short, short)
      and brings(rate, minimum, arrivals, bucket, failing)
      and not (tips(rate, trigger, arrivals, long, failing - bucket)
        and brings(rate, minimum, arrivals, bucket, failing - bucket))
  }

  claim if longest <= 1 << 60 {
    (result is :within(_))
      == (tips(rate, trigger, arrivals, short, short)
        and brings(rate, minimum, arrivals, bucket, long))
  }

  // With the default minimum, tipping the windows is all that counts.
  claim if minimum == 1 and result is :within(delay) {
    not tips(rate, trigger, arrivals, long, delay.micros() - waiting - 2 * bucket)
  }

  claim if minimum == 1 and longest <= 1 << 60 {
    (result is :within(_)) == tips(rate, trigger, arrivals, short, short)
  }

  // The rest don't rely on `tips` or `brings`, so a margin that grew too wide would break them.
  claim if result is :within(delay) { delay.micros() <= longest }

  // In ideal traffic, every rate above the threshold has a delay, if the long window has a bucket
  // for each failure of the minimum.
  claim if arrivals is :ideal and longest <= 1 << 60 {
    (result is :within(_)) == (rate > trigger and minimum * bucket <= long)
  }

  // An ideal delay isn't padded.
  claim if arrivals is :ideal and result is :within(delay) {
    too_short = delay.micros() - waiting - 2 * bucket
    rate * too_short <= trigger * long or too_short < minimum * bucket
  }

  // A gap costs a window at most three more failures than its threshold allows, or one more than
  // the minimum.
  claim if arrivals is :spaced(gap) and longest <= 1 << 60 {
    one_failure = gap.micros() * rate_scale * burn_scale
    if rate * short > trigger * short + 3 * one_failure
        and rate * long > (minimum + 1) * one_failure {
      result is :within(_)
    }
  }

  claim if arrivals is :spaced(gap) and result is :within(delay) {
    one_failure = gap.micros() * rate_scale * burn_scale
    too_short = delay.micros() - waiting - 2 * bucket
    rate * too_short <= trigger * long + 3 * one_failure
      or rate * too_short <= (minimum + 1) * one_failure
  }

  to_tip = buckets_to_tip(objective, rule, failure_rate, arrivals) else return :may_never_fire
  to_minimum =
    buckets_to_minimum(objective, rule, failure_rate, arrivals) else return :may_never_fire
  buckets = max(to_tip, to_minimum)

  // The failures may begin just after a bucket does, and the last of the buckets that are needed
  // may join the windows just after a check.
  micros =
    (buckets + 1) * objective.bucket.micros() + objective.lateness.micros() + check_every.micros()

  // A delay that's too long for a Duration is longer than any clock runs.
  :within(Duration.checked_from_micros(micros) else return :may_never_fire)
}

// How many whole buckets of failures tip both windows, if all that came before them succeeded.
// It's none if even a full window of them might not.
fn buckets_to_tip(
  objective: Objective,
  rule: Rule,
  failure_rate: Rate,
  arrivals: Arrivals,
) -> Int? {
  proved require objective.is_valid() and objective.allows(rule)

  claim if result is some(buckets) {
    buckets >= 1 and buckets * objective.bucket.micros() <= rule.long.micros()
  }

  rate = i128(failure_rate.units) * burn_scale
  trigger = i128(rule.threshold.units) * objective.permitted.units
  if rate <= trigger { return none }

  // Outcomes are whole. So when they're spaced, the window may hold one more than its share, and
  // its failing part may be short of one outcome and of one failure. Each term covers one of those.
  margin: i128 = match arrivals {
    :ideal => 0
    :spaced(gap) => (trigger + rate + rate_scale * burn_scale) * gap.micros()
  }

  // The short window has the least room for the margin, and the long one takes longest to tip.
  if (rate - trigger) * rule.short.micros() <= margin { return none }
  needed = trigger * rule.long.micros() + margin
  prove needed < rate * rule.long.micros()
  Int(needed / (rate * objective.bucket.micros())) + 1
}

// How many whole buckets of failures are sure to hold the rule's minimum. It's none if even a long
// window of them might not.
fn buckets_to_minimum(
  objective: Objective,
  rule: Rule,
  failure_rate: Rate,
  arrivals: Arrivals,
) -> Int? {
  proved require objective.allows(rule) and failure_rate > 0

  claim if result is some(buckets) {
    buckets >= 1 and buckets * objective.bucket.micros() <= rule.long.micros()
  }

  match arrivals {
    // A bucket may have just one outcome, so each is only sure to bring one failure.
    :ideal => if rule.min_failures > rule.long / objective.bucket {
      none
    } else {
      rule.min_failures
    }
    :spaced(gap) => {
      // A product that's too large for an i128 is far more than any window brings.
      rate = i128(failure_rate.units)
      needed = try (i128(rule.min_failures) * rate_scale + rate).checked_mul(gap.micros())
      if needed >= rate * rule.long.micros() { return none }
      Int(needed / (rate * objective.bucket.micros())) + 1
    }
  }
}

// Whether failing at `rate` for a time `failing` takes a window above `trigger`, which is the
// failure rate at the threshold. Spaced outcomes need the margin that `buckets_to_tip` explains.
pub spec fn tips(rate: Int, trigger: Int, arrivals: Arrivals, window: Int, failing: Int) -> Bool {
  match arrivals {
    :ideal => rate * failing > trigger * window
    :spaced(gap) =>
      rate * failing > trigger * window + (trigger + rate + rate_scale * burn_scale) * gap.micros()
  }
}

// Whether failing at `rate` for a time `failing` is sure to bring `minimum` failures. Ideal traffic
// brings one in each bucket. Spaced outcomes may be short of one outcome and of one failure.
pub spec fn brings(rate: Int, minimum: Int, arrivals: Arrivals, bucket: Int, failing: Int) -> Bool {
  match arrivals {
    :ideal => rate > 0 and failing >= minimum * bucket
    :spaced(gap) =>
      rate * (failing - gap.micros()) > minimum * rate_scale * burn_scale * gap.micros()
  }
}
