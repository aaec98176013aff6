// How long a rule can take to notice a sustained failure rate.
import ./objective { Objective, Rate, Rule }
import ./tally { burn_scale, rate_scale }

// The time between one thing and the next.
pub type Spacing = Duration where it >= 0s

// The longest time between two outcomes. It can't be 0s, since a delay has to allow for the wait
// until the next one.
pub type Gap = Duration where it > 0s

pub type Delay = within(Duration) | may_never_fire

pub fn worst_delay(
  objective: Objective,
  rule: Rule,
  failure_rate: Rate,
  check_every: Spacing,
  outcome_every: Spacing,
) -> Delay {
  proved require objective.is_valid() and objective.allows(rule)

  spec rate = failure_rate.units * burn_scale
  spec trigger = rule.threshold.units * objective.permitted.units
  spec bucket = objective.bucket.micros()
  spec gap = outcome_every.micros()
  spec long = rule.long.micros()
  spec short = rule.short.micros()
  spec waiting = objective.lateness.micros() + check_every.micros()
  spec longest = long + bucket + waiting

  // A delay has the fewest whole buckets of failures that tip both windows.
  claim if result is :within(delay) {
    failing = delay.micros() - waiting - bucket
    failing >= bucket
      and failing % bucket == 0
      and tips(rate, trigger, gap, long, failing)
      and tips(rate, trigger, gap, short, short)
      and not tips(rate, trigger, gap, long, failing - bucket)
  }

  claim if longest <= 1 << 60 {
    (result is :within(_)) == tips(rate, trigger, gap, short, short)
  }

  // The rest don't rely on `tips`, so a margin that grew too wide would break them.
  claim if result is :within(delay) { delay.micros() <= longest }

  // In ideal traffic, which has no gap, every rate above the threshold has a delay, and it isn't
  // padded.
  claim if gap == 0 and longest <= 1 << 60 { (result is :within(_)) == (rate > trigger) }

  // A gap costs a window at most three more failures than its threshold allows.
  spec three_failures = 3 * gap * rate_scale * burn_scale

  claim if longest <= 1 << 60 and rate * short > trigger * short + three_failures {
    result is :within(_)
  }

  claim if result is :within(delay) {
    rate * (delay.micros() - waiting - 2 * bucket) <= trigger * long + three_failures
  }

  buckets =
    failing_buckets_needed(objective, rule, failure_rate, outcome_every) else return :may_never_fire

  // The failures may begin just after a bucket does, and the last of the buckets that are needed
  // may join the windows just after a check.
  micros =
    (buckets + 1) * objective.bucket.micros() + objective.lateness.micros() + check_every.micros()

  // A delay that's too long for a Duration is longer than any clock runs.
  :within(Duration.checked_from_micros(micros) else return :may_never_fire)
}

// How many whole buckets of failures make the rule fire, if all that came before them succeeded.
// It's none if even a full window of them might not.
fn failing_buckets_needed(
  objective: Objective,
  rule: Rule,
  failure_rate: Rate,
  outcome_every: Spacing,
) -> Int? {
  proved require objective.is_valid() and objective.allows(rule)

  claim if result is some(buckets) {
    buckets >= 1 and buckets * objective.bucket.micros() <= rule.long.micros()
  }

  rate = i128(failure_rate.units) * burn_scale
  trigger = i128(rule.threshold.units) * objective.permitted.units
  if rate <= trigger { return none }
  margin = (trigger + rate + rate_scale * burn_scale) * outcome_every.micros()

  // The short window has the least room for the margin, and the long one takes longest to tip.
  if (rate - trigger) * rule.short.micros() <= margin { return none }
  needed = trigger * rule.long.micros() + margin
  prove needed < rate * rule.long.micros()
  Int(needed / (rate * objective.bucket.micros())) + 1
}

// Whether failing at `rate` for a time `failing` takes a window above `trigger`, which is the
// failure rate at the threshold. The margin is there because outcomes are whole: the window may
// hold one more than its share, and the failing part may be short of one outcome and of one
// failure.
pub spec fn tips(rate: Int, trigger: Int, outcome_every: Int, window: Int, failing: Int) -> Bool {
  margin = (trigger + rate + rate_scale * burn_scale) * outcome_every
  rate * failing > trigger * window + margin
}
