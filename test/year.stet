// Runs a year of traffic through a 30-day objective: 31 million outcomes, a tenth of them reported
// up to a month late, with nightly maintenance, a check each minute and a forecast each day.
// It does that with neither `lateness` nor `max_pause`, and then with both.
import errorbudget { Interval, Objective, Rule, Tracker, Verdict }

const plain = Objective {
  permitted: 0.001,
  period: 30 * 24h,
  rules: [
    Rule { name: "page", long: 1h, short: 5m, threshold: 14.4 },
    Rule { name: "ticket", long: 72h, short: 6h, threshold: 1 },
  ],
}

const year = 365 * 86_400

fn judge(second: Int) -> Verdict {
  if second % 10_000 == 9_999 { :bad } else { :good }
}

// When the outcome that's reported at this second happened.
fn happened(second: Int) -> Int {
  if second % 10 == 0 { second - second * 7919 % (29 * 86_400) } else { second }
}

fn run_year(objective: Objective) {
  var tracker = Tracker<Int>.new(objective, judge), expected = 0
  for night in -29..365 {
    start = Moment.from_seconds(night * 86_400)
    tracker.add_maintenance(Interval { start, end: start + 90s })
  }

  for second in 0..year {
    now = Moment.from_seconds(second)
    at = happened(second)
    tracker.record(second, Moment.from_seconds(at), now)
    if at >= year - 30 * 86_400 and at % 86_400 >= 90 { expected += 1 }

    // Once a day, a clock that's a year ahead is refused.
    if second % 86_400 == 600 and objective.max_pause is not none {
      _ = tracker.record(second, now, now + 1s * year) catch :clock_jumped {}
    }

    if second % 60 == 0 and not tracker.alerts(now).is_empty() { panic("an alert at {now}") }
    if second % 86_400 == 1800 and tracker.forecast(now) != :lasts {
      panic("a bad forecast at {now}")
    }
  }

  counted = tracker.budget(Moment.from_seconds(year)).outcomes
  if counted != expected { panic("counted {counted} outcomes, and not {expected}") }
}

fn main() {
  run_year(plain)
  run_year(Objective { ..plain, lateness: 6m, max_pause: 1h })
}
