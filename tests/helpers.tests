import errorbudget { Interval, Objective, Rule, Tracker, Verdict }

pub const page = Rule { name: "page", long: 1h, short: 5m, threshold: 14.4 }
pub const web = Objective { permitted: 0.001, period: 30 * 24h, rules: [page] }
pub const guarded = Objective { ..web, max_pause: 24h }
pub const hourly = Objective { permitted: 0.01, period: 1h }

pub fn needing(min_failures: Int) -> Objective {
  Objective { ..web, rules: [Rule { ..page, min_failures }] }
}

// A time on the first day of 2027, or later.
pub fn time(offset: Duration) -> Moment { Moment.from_seconds(1_798_761_600) + offset }

pub fn between(start: Duration, end: Duration) -> Interval {
  Interval { start: time(start), end: time(end) }
}

fn as_given(verdict: Verdict) -> Verdict { verdict }

// A tracker whose outcomes are their own verdicts.
pub fn tracker_for(objective: Objective) -> Tracker<Verdict> {
  Tracker<Verdict>.new(objective, as_given)
}

pub fn restored(objective: Objective, snapshots: [List<u8>], now: Moment) -> Tracker<Verdict> {
  Tracker<Verdict>.restore(objective, as_given, snapshots, now)
}

// Records 100 outcomes at the start of each minute of from..to.
pub fn run(edit tracker: Tracker<Verdict>, from: Int, to: Int, bad: Int) {
  for minute in from..to { feed(edit tracker, 1m * minute, good: 100 - bad, bad: bad) }
}

pub fn firing(tracker: Tracker<Verdict>, at: Duration) -> List<Text> {
  tracker.alerts(time(at)).map(alert => alert.rule.name)
}

// Each rule that's firing, with its long and short burns.
pub fn burns(tracker: Tracker<Verdict>, at: Duration) -> List<(Rule, F64, F64)> {
  tracker.alerts(time(at)).map(alert => (alert.rule, alert.long_burn, alert.short_burn))
}

// Records some outcomes as they happen.
pub fn feed(edit tracker: Tracker<Verdict>, at: Duration, good: Int = 0, bad: Int = 0) {
  for _ in 0..good { tracker.record(:good, time(at), time(at)) }
  for _ in 0..bad { tracker.record(:bad, time(at), time(at)) }
}
