import errorbudget { Interval, Objective, Rule, Verdict }
import ./helpers { restored, tracker_for }

// The first moment, the last, or one in between, give or take a little.
data Time { part: Part, micros: Nudge }
type Part = Int where -2 <= it <= 2
type Nudge = Int where -4 <= it <= 4

fn Time.moment(self) -> Moment { Moment.epoch() + 1us * (@part * (1 << 58) + @micros) }

type Pause = unlimited | one_bucket | half_of_time

type Step = report(Verdict, Time, Time) | maintain(Time, Time) | confirm(Time)

test "nothing panics at the ends of time, with tiny or huge buckets" (
  steps: List<Step>,
  now: Time,
) {
  late_buckets = each(0, 2)
  pause = each(Pause.all)
  for bucket in [1us, 3us, 1us * (1 << 57), 1us * ((1 << 58) - 1)] {
    lateness = bucket * late_buckets
    max_pause: Duration? = match pause {
      :unlimited => none
      :one_bucket => bucket
      :half_of_time => 1us * (1 << 59)
    }

    // The rule is the longest that fits, if any does.
    long = bucket * ((bucket * 4 - lateness - (max_pause else 0s)) / bucket)
    rule = Rule { name: "page", long, short: bucket, threshold: 1 }
    var tracker = tracker_for(Objective {
      permitted: 0.6,
      period: bucket * 4,
      bucket,
      pace_window: bucket * 2,
      rules: if long > 0s { [rule] } else { [] },
      lateness,
      max_pause,
    })

    for step in steps {
      match step {
        :report(verdict, at, then) => _ = tracker.record(
          verdict,
          at.moment(),
          then.moment(),
        ) catch _ {}
        :maintain(start, end) => tracker.add_maintenance(Interval {
          start: start.moment(),
          end: end.moment(),
        }) catch _ {}
        :confirm(then) => tracker.confirm_time(then.moment())
      }

      budget = tracker.budget(now.moment())
      forecast = tracker.forecast(now.moment())
      expect (forecast == :overspent) == (budget.remaining_failures < 0)
      if forecast is :runs_out(time) { expect time >= now.moment() }
      expect tracker.alerts(now.moment())
        .all(alert => alert.long_burn > 1.0 and alert.short_burn > 1.0)
    }

    last = Time { part: 2, micros: 0 }.moment()
    snapshot = tracker.snapshot("a")
    expect restored(tracker.objective, [snapshot], now.moment()).snapshot("a") == snapshot
    twice = restored(tracker.objective, [snapshot, tracker.snapshot("b")], last)
    expect twice.budget(now.moment()).outcomes == 2 * tracker.budget(now.moment()).outcomes
  }
}

// An interval leaves out its end, so none can hold the last Moment.
test "an offer is refused only if its bucket has an outcome at the very end of time" {
  last = Moment.epoch() + 1us * (1 << 59)
  var tracker = tracker_for(Objective { permitted: 0.5, period: 1h })
  for early in [3us, 1us] { tracker.record(:bad, last - early, last) }
  offer = Interval { start: last.round_down(1m), end: last }
  var offered: Interval? = none
  tracker.add_maintenance(Interval { start: last - 2us, end: last }) catch :splits_bucket(wider) {
    offered = wider
  }

  expect offered == offer

  var with_last = copy tracker
  with_last.record(:bad, last, last)
  expect tracker.add_maintenance(offer) succeeds
  expect with_last.add_maintenance(offer) fails :splits_bucket(_)
}
