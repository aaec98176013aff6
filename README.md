# errorbudget

A Stet package that tracks an objective's error budget: how much is left, when it would run out, which
burn alerts are firing, and how long each can take to fire. It does no input or output and reads no
clock, so you pass it the time.

    stet add PATH/TO/errorbudget local/errorbudget

```stet
import local/errorbudget { Interval, Objective, Rule, Tracker, Verdict }

data Response { status: Int }

fn judge(response: Response) -> Verdict { if response.status >= 500 { :bad } else { :good } }

fn main() {
  // One request in a thousand may fail, over a rolling 30 days.
  objective = Objective {
    permitted: 0.001,
    period: 30 * 24h,
    rules: [Rule { name: "page", long: 1h, short: 5m, threshold: 14.4 }],
  }

  var tracker = Tracker<Response>.new(objective, judge)
  now = Clock.now()
  tracker.add_maintenance(Interval { start: now + 2h, end: now + 3h })
  tracker.record(Response { status: 200 }, at: now - 3m, now: now)
  tracker.record(Response { status: 503 }, at: now - 2m, now: now)

  Console.print("{tracker.budget(now).remaining_failures} left, {tracker.forecast(now)}")
  for alert in tracker.alerts(now) { Console.print("{alert.rule.name} is firing") }

  // How soon would you know that 10% of requests are failing?
  for detection in tracker.detection_delays(0.1, check_every: 30s, outcome_every: 1s) {
    Console.print("{detection.rule.name}: {detection.delay}")
  }
}
```

demo/main.stet is a longer example, which follows a service through maintenance and an incident.

| Call | What it does |
|-|-|
| `Tracker<T>.new(objective, judge)` | Tracks one objective. `judge` calls each T `:good`, `:bad` or `:ignored`. It fails if the objective is unsound, as with a threshold below 1. |
| `record(outcome, at, now)` | Counts an outcome at the time that it happened. It fails if that's after `now` or has left the period, so catch that if times come from other machines. |
| `add_maintenance(interval)` | Excludes an interval, which has its start but not its end, and takes back what was counted in it. If it may hold just some of a bucket's outcomes, it fails and offers a wider interval. |
| `budget(now)` | Gives the period's outcomes and failures, and what remains as a count and as a share. |
| `forecast(now)` | Gives `:runs_out(time)`, `:lasts`, `:overspent` or `:no_recent_traffic`. |
| `alerts(now)` | Lists the rules that are firing, with both burn rates. |
| `detection_delays(rate, check_every, outcome_every)` | Gives each rule's `:within(delay)` or `:may_never_fire`. |

## How it measures
- **Buckets** are a minute long, unless you set the objective's `bucket`. The period and all windows
  have to be whole buckets. A parcel carrier might use `bucket: 1h, pace_window: 72h`.
- **The budget** covers the open bucket, and a whole period before it.
- **A rule's windows** end where the open bucket begins. A burn rate is the failure rate divided by the
  permitted one, and has to be strictly above the threshold. An empty window doesn't fire.
- **A forecast** continues the traffic and failures of the last `pace_window`, which is an hour unless
  you set it. It pauses for maintenance, and lets old outcomes leave the period as they really will.
- **A delay** runs from the start of the failures to the check that sees the alert. It assumes steady
  traffic, evenly spread failures, outcomes that are recorded before the next check, and no maintenance
  in that time. `outcome_every` is the longest gap between outcomes. Leave it out only if every bucket
  has the same number of them, and enough to show the failure rate by itself.

A 30-day objective with one-minute buckets takes a few megabytes. Recording took about 0.2 µs in
test/year.stet, and a forecast, which visits every bucket, about 2 ms.

## What's proved
- An objective is accepted exactly when it's sound, so no tracker has a threshold below 1.
- A rule fires exactly when both its windows burn faster than its threshold, and neither has been
  partly forgotten. No rule fires while either window's failures are within the permitted rate.
- An outcome in maintenance that's already been declared changes nothing at all. Every other one that's
  accepted and not ignored is counted once, in its own bucket.
- The budget's counts, and its remaining failures, are exact for the buckets in the period.
- A rule fires within its stated delay, if the counts in its long window are those of steady traffic
  that has been failing at that rate (proved.stet). Without `outcome_every`, every rate above the
  threshold gets a delay, unless that would be some 36,000 years.
- A tracker never holds more than a period's buckets and one more.

The proofs are checked with Int as the outcome type, and are about calls that return. No sum or index
can fail, but seven assumptions, such as that there are fewer than 2^63 outcomes, are checked as it runs.

## What's only tested
- Forecasts, and taking back outcomes for maintenance that's declared afterward. Both are compared
  with a model that keeps every outcome, as are the budget and the alerts.
- That evenly spaced outcomes give the counts that the delay's proof assumes, and that the delay holds
  around maintenance. Incidents are played through a tracker at each alignment of buckets and checks.
- That old maintenance is forgotten, and the floats in a Budget or an Alert, which decide nothing.
