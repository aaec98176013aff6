// What a user asks of a service, and how it divides time into buckets.

// A share of outcomes, from 0 to 1, so 0.001 is one in a thousand.
pub type Rate = Decimal(9) where 0 <= it <= 1

// A multiple of the permitted failure rate. Burning at 1 spends exactly the budget in each period.
pub type Burn = Decimal(6)

// An alert rule, which fires when both windows burn faster than the threshold. The long window
// shows that the damage matters, and the short one that it's still going on.
pub data Rule {
  name: Text,
  long: Duration,
  short: Duration,
  threshold: Burn,
  min_failures: Int = 1,  // It doesn't fire while the long window holds fewer failures than this.
}

pub data Objective {
  permitted: Rate,             // The share of outcomes that may fail.
  period: Duration,            // The budget covers this much of the past, and rolls forward.
  bucket: Duration = 1m,       // The period and every window have to be multiples of this.
  pace_window: Duration = 1h,  // A forecast takes its pace from this much of the past.
  rules: List<Rule> = [],
  lateness: Duration = 0s,      // How long a report may take to arrive.
  max_pause: Duration? = none,  // A longer jump of the clock is refused, until it's confirmed.
}

// Why an objective was rejected. A Text is the name of the rule at fault.
pub type InvalidObjective =
  | bad_permitted_rate
  | bad_bucket
  | bad_period
  | bad_pace_window
  | bad_window(Text)
  | windows_swapped(Text)
  | threshold_too_low(Text)
  | bad_lateness
  | bad_max_pause
  | bad_min_failures(Text)

pub InvalidObjective is Shown {
  fn text(self) -> Text {
    match self {
      :bad_permitted_rate => "the permitted failure rate has to be above 0 and below 1"
      :bad_bucket => "the bucket has to be longer than 0s"
      :bad_period => "the period has to be one or more whole buckets"
      :bad_pace_window =>
        "pace_window has to be one or more whole buckets, and no longer than the period"
      :bad_window(rule) =>
        "rule {rule}: a window has to be one or more whole buckets, and no longer than the period"
      :windows_swapped(rule) => "rule {rule}: the short window is longer than the long one"
      :threshold_too_low(rule) =>
        "rule {rule}: a threshold below 1 would fire while failures are within the permitted rate"
      :bad_lateness => "lateness has to be zero or more whole buckets, and fit within the period when it's added to pace_window or to any rule's long window"
      :bad_max_pause => "max_pause has to be left out, or else be longer than 0s and fit within the period when it's added to lateness and any rule's long window, or a fast clock could silence that rule"
      :bad_min_failures(rule) => "rule {rule}: min_failures has to be 1 or more"
    }
  }
}

internal spec fn Objective.is_valid(self) -> Bool {
  0 < @permitted < 1
    and @fits(@period)
    and @fits(@pace_window)
    and @allows_lateness(@pace_window)
    and (if @max_pause is some(pause) { pause > 0s } else { true })
    and every rule in @rules { @allows(rule) }
}

internal spec fn Objective.allows(self, rule: Rule) -> Bool {
  rule.threshold >= 1
    and rule.min_failures >= 1
    and rule.short <= rule.long
    and @fits(rule.short)
    and @fits(rule.long)
    and @allows_lateness(rule.long)
    and rule.long.micros() + @lateness.micros() + (@max_pause else 0s).micros() <= @period.micros()
}

internal spec fn Objective.allows_lateness(self, window: Duration) -> Bool {
  (@lateness == 0s or @fits(@lateness)) and window.micros() + @lateness.micros() <= @period.micros()
}

internal spec fn Objective.fits(self, length: Duration) -> Bool {
  @bucket > 0s and length > 0s and length <= @period and length.micros() % @bucket.micros() == 0
}

internal fn Objective.check(self) fails InvalidObjective {
  claim succeeds == @is_valid()

  if not (0 < @permitted < 1) { fail :bad_permitted_rate }
  if @bucket <= 0s { fail :bad_bucket }
  if not @is_window(@period) { fail :bad_period }
  if not @is_window(@pace_window) { fail :bad_pace_window }

  for rule in @rules {
    if not (@is_window(rule.long) and @is_window(rule.short)) { fail :bad_window(rule.name) }
    if rule.short > rule.long { fail :windows_swapped(rule.name) }
    if rule.threshold < 1 { fail :threshold_too_low(rule.name) }
  }

  if @lateness != 0s and not @is_window(@lateness) { fail :bad_lateness }

  // A window that reached back past the period would be partly forgotten, and could never fire.
  room = @period - @lateness
  if @pace_window > room or @rules.any(rule => rule.long > room) { fail :bad_lateness }

  // A clock that's `max_pause` ahead is believed, and forgets that much more.
  if @max_pause is some(pause) {
    if pause <= 0s or @rules.any(rule => rule.long > room - pause) { fail :bad_max_pause }
  }

  for rule in @rules {
    if rule.min_failures < 1 { fail :bad_min_failures(rule.name) }
  }
}

// A window isn't rounded to fit, since that would silently change what its threshold means.
fn Objective.is_window(self, length: Duration) -> Bool {
  0s < @bucket <= length <= @period and length % @bucket == 0s
}

// The last Moment, in microseconds. Arithmetic on times stops there, some 18,000 years from now.
internal const end_of_time = 1 << 59

// Buckets are numbered from the start of 1970, so those of a minute or an hour follow the UTC
// clock.
internal type BucketNumber = Int where -end_of_time <= it <= end_of_time

internal fn Objective.bucket_at(self, time: Moment) -> BucketNumber {
  proved require @bucket > 0s

  claim result * @bucket.micros() <= time.micros() < (result + 1) * @bucket.micros()

  time.micros().floor_div(@bucket.micros())
}

internal fn Objective.start_of(self, bucket: Int) -> Moment {
  claim result.micros() == min(max(bucket * @bucket.micros(), -end_of_time), end_of_time)

  Moment.epoch() + @bucket * bucket
}

// Whether a bucket begins at this time. The first one is cut short by the start of time.
internal spec fn Objective.is_boundary(self, time: Moment) -> Bool {
  @bucket > 0s and (time.micros() % @bucket.micros() == 0 or time.micros() == -end_of_time)
}

// The first bucket of the period, which ends where the bucket of `now` begins.
internal fn Objective.period_start(self, now: Moment) -> Int {
  proved require @bucket > 0s

  claim if @fits(@period) {
    (@bucket_at(now) - result) * @bucket.micros() == @period.micros()
  }

  @bucket_at(now) - @period / @bucket
}

// The first bucket after a window. Windows end `lateness` before the bucket of `now` begins, so
// that their reports have had time to arrive.
internal fn Objective.window_end(self, now: Moment) -> Int {
  proved require @bucket > 0s

  @bucket_at(now) - @lateness / @bucket
}

// Where the claims say that every window ends: the buckets before this one have had `lateness` for
// their reports to arrive. It doesn't call `window_end`, so that a slip there breaks a proof.
internal spec fn Objective.settled_until(self, now: Moment) -> Int {
  require @bucket > 0s

  @bucket_at(now) - @lateness / @bucket
}

// The first bucket of a window of this length.
internal fn Objective.window_start(self, length: Duration, now: Moment) -> Int {
  proved require @bucket > 0s

  claim if @fits(length) and @allows_lateness(length) {
    (@bucket_at(now) - result) * @bucket.micros() == length.micros() + @lateness.micros()
  }

  @window_end(now) - length / @bucket
}
