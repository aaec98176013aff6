import errorbudget { Interval, Objective, Rule, Verdict }
import ./helpers { tracker_for }

// The first moment, the last, or one in between, give or take a little.
data Time { part: Part, micros: Nudge }
type Part = Int where -2 <= it <= 2
type Nudge = Int where -4 <= it <= 4

fn Time.moment(self) -> Moment { Moment.epoch() + 1us * (@part * (1 << 58) + @micros) }

type Step = report(Verdict, Time, Time) | maintain(Time, Time)

test "nothing panics at the ends of time, with tiny or huge buckets" (
  steps: List<Step>,
  now: Time,
) {
  for bucket in [1us, 3us, 1us * (1 << 57), 1us * ((1 << 58) - 1)] {
    var tracker = tracker_for(Objective {
      permitted: 0.6,
      period: bucket * 4,
      bucket,
      pace_window: bucket * 2,
      rules: [Rule { name: "page", long: bucket * 4, short: bucket, threshold: 1 }],
    })

    for step in steps {
      match step {
        :report(verdict, at, then) => _ = tracker.record(
          verdict,
          at.moment(),
          then.moment(),
        ) catch _ {}
        :maintain(start, end) => tracker.add_maintenance(Interval {
          start: start.moment(),
          end: end.moment(),
        }) catch _ {}
      }

      budget = tracker.budget(now.moment())
      forecast = tracker.forecast(now.moment())
      expect (forecast == :overspent) == (budget.remaining_failures < 0)
      if forecast is :runs_out(time) { expect time >= now.moment() }
      expect tracker.alerts(now.moment())
        .all(alert => alert.long_burn > 1.0 and alert.short_burn > 1.0)
    }
  }
}
