# errorbudget

This Stet package tells you whether a service is failing more often than you've agreed that it may. A web
service could watch its failed requests with it, and a parcel carrier its late deliveries.

You set an **objective**, such as that one request in a thousand may fail over the last 30 days, and
record each request's **outcome** in a tracker. The failures that the objective permits are its **error
budget**, so a million requests have a budget of 1,000. The **burn rate** is how fast that's being spent.
At 1, failures come at just the permitted rate, and at 10 they come ten times as fast. An alert **rule**
fires when the burn rate is above its threshold in two recent windows of time. The long window shows that
the damage matters, and the short one that it's still going on.

A tracker tells you how much of the budget is left, when it would run out, which rules are firing, and how
long each can take to fire. It does no input or output and reads no clock, so you pass it the time.

The compiler [proves](#whats-proved) that its counts are exact, that rules fire just when they should, and
that they meet their stated delays in steady traffic. The burn rates that it shows, its handling of damaged
snapshots and its speed are [only tested](#whats-only-tested).

## A first example
Make a project, and add the package to it.

    stet new app tool empty
    cd app
    stet add PATH/TO/errorbudget local/errorbudget

Put this in src/main.stet, and run it with `stet run`.

```stet
import local/errorbudget { Objective, Rule, Tracker, Verdict }

// One request in a thousand may fail, over a rolling 30 days.
const objective = Objective {
  permitted: 0.001,
  period: 30 * 24h,
  rules: [Rule { name: "page", long: 1h, short: 5m, threshold: 14.4 }],
}

fn judge(status: Int) -> Verdict { if status >= 500 { :bad } else { :good } }

fn main() {
  var tracker = Tracker<Int>.new(objective, judge)

  // A request comes each second for a day, and those of the last minute fail.
  var now = Moment.from_seconds(1_798_761_600)  // A real program would use Clock.now().
  failing_from = now + 24h - 1m
  for _ in 0..86_400 {
    tracker.record(if now < failing_from { 200 } else { 503 }, at: now, now: now)
    now += 1s
  }

  budget = tracker.budget(now)
  Console.print("{budget.failures} of {budget.outcomes} requests failed.")
  Console.print("The budget has room for {budget.remaining_failures} more failures.")
  if tracker.forecast(now) is :runs_out(time) {
    Console.print("At the last hour's pace, it runs out in {(time - now) / 1m} minutes.")
  }

  for alert in tracker.alerts(now) {
    Console.print("{alert.rule.name} is firing, at a burn rate of {alert.long_burn.to_fixed(1)}.")
  }

  // How soon would you know that 10% of requests are failing?
  for detection in tracker.detection_delays(0.1, check_every: 1m, outcome_every: 1s) {
    if detection.delay is :within(delay) {
      Console.print("If 10% fail, {detection.rule.name} fires within {delay / 1m} minutes.")
    }
  }
}
```

It prints:

```text
60 of 86400 requests failed.
The budget has room for 26 more failures.
At the last hour's pace, it runs out in 28 minutes.
page is firing, at a burn rate of 16.7.
If 10% fail, page fires within 11 minutes.
```

Before you use it in a real service, set `max_pause`, which guards the history against
[a wrong clock](#a-wrong-clock). Set `lateness` too, if outcomes take a while to be reported.
demo/main.stet is a longer example, which follows a service through maintenance and an incident.

## The calls
| Call | What it does |
|-|-|
| `Tracker<T>.new(objective, judge)` | Tracks one objective. `judge` calls each T `:good`, `:bad` or `:ignored`. It fails if the objective is unsound, as with a threshold below 1. |
| `snapshot(source)` | Gives all that the tracker holds as bytes, under a name that may be any text. It changes nothing. |
| `Tracker<T>.restore(objective, judge, snapshots, now)` | Gives an ordinary tracker from a list of snapshots: one for a restart, several for a whole service, or none for a new tracker. It fails if the objective is unsound, or with a `BadSnapshot`. |
| `record(outcome, at, now)` | Counts an outcome at the time that it happened. It fails, and changes nothing, if that's after `now` (`in_future`), if `now` has jumped by more than `max_pause` (`clock_jumped`), or if the time has left the period (`too_old`). Counting it forgets, for good, what's older than the period at `now`. |
| `confirm_time(now)` | Sets the trusted time, and changes nothing else. Call it after a real pause that's longer than `max_pause`, or at the start to guard the first outcome. |
| `add_maintenance(interval)` | Excludes an interval, which has its start but not its end, and takes back what was counted in it. If it may hold just some of a bucket's outcomes, it fails and offers a wider interval. |
| `budget(now)` | Gives the period's outcomes and failures, and what remains as a count and as a share. |
| `forecast(now)` | Gives `:runs_out(time)`, `:lasts`, `:overspent` or `:no_recent_traffic`. |
| `alerts(now)` | Lists the rules that are firing, with both burn rates. |
| `detection_delays(rate, check_every, outcome_every)` | Gives each rule's `:within(delay)` or `:may_never_fire`. `outcome_every` is the longest gap between outcomes, and has to be above 0s. |
| `ideal_detection_delays(rate, check_every)` | Gives the same for ideal traffic, where every bucket has the same number of outcomes and shows the rate by itself. Real traffic can take much longer, or never fire the rule. |

## How it measures
- **Buckets** are the slices of time in which outcomes are counted. They're a minute long, unless you set
  the objective's `bucket`. The period and all windows have to be whole buckets. A parcel carrier might use
  `bucket: 1h, pace_window: 72h`.
- **The budget** covers the open bucket, which is the one that `now` is in, and a whole period before it.
- **A rule's windows** end `lateness` before the open bucket begins. A burn rate is the failure rate
  divided by the permitted one, and has to be strictly above the threshold. An empty window doesn't fire.
- **A rule never fires if its threshold times the permitted rate is 1 or more,** since no more than all of
  the outcomes can fail. Such a rule is still accepted, as is a threshold of 14.4 with 0.07 permitted.
- **`min_failures`** is how many failures a rule's long window has to hold before it can fire, and is 1
  unless you set it. They're the ones that give its burn rate, and the short window has no minimum. One
  below 1 is rejected as `bad_min_failures`. Burn rates, the budget and the forecast don't depend on it.
- **`lateness`** is how long a report may take to arrive, and is 0s unless you set it. It has to be whole
  buckets, and fit within the period when it's added to the pace window or to any long window. It delays
  alerts on prompt reports too, so set no more than you need. The budget counts every report at once.
- **A report that's later than that** still counts at its own time, so it can't fire a rule whose short
  window has moved past it. If they all are, even a total outage may raise no alert.
- **Successes that are reported later than `lateness` can page for a healthy service.** If its failures are
  reported sooner, the windows hold them without the successes around them.
- **A forecast** starts from the budget at `now`, which lacks any reports that are still on their way. It
  continues the traffic and failures of `pace_window`, which is an hour unless you set it. That window
  ends where a rule's do, so a new outage changes the pace only `lateness` after its bucket ends. It
  pauses for maintenance, and lets outcomes leave the period as they really will.
- **Taking the offer that `add_maintenance` makes can hide nearly two buckets of real outcomes,** failures
  included, from the budget and the alerts. With hour buckets, the offer for 00:55 to 01:05 is 00:00 to
  02:00. Maintenance that's declared ahead of time is never widened by the tracker that's told of it.
- **Maintenance can't be undone** or shortened, so check an interval before you declare it. A mistyped end
  hides every outcome until then.
- **A delay** runs from the start of the failures to the check that sees the alert, and includes
  `lateness`. It assumes steady traffic, evenly spread failures, outcomes that are recorded at most
  `lateness` after they happen, and no maintenance in that time. Maintenance that interrupts an incident
  starts the delay again.
- **A minimum can lengthen a delay, or make it `:may_never_fire`,** so look at the delays when you set one.
  With a request every two minutes, an hour can't hold 31 failures, even in a total outage. Ideal traffic
  may have just one outcome in a bucket, so an ideal delay allows a bucket for each failure of the
  minimum. If your service is busier than that, use `detection_delays`.
- **Recurring maintenance can keep a minimum out of reach for good, though a delay is stated,** since the
  delay assumes that there's none. With 16 hours of it each night and a request every 30 minutes, a long
  window of a day never holds 20 failures.

## A wrong clock
A tracker can't tell a wrong clock from a real pause. So it keeps a trusted time, which an outcome that's
counted or ignored moves on to that call's `now`. If you set `max_pause`, `record` refuses a `now` that's more
than that after the trusted time, not counting declared maintenance between them.

```stet
import local/errorbudget { Objective, Tracker, Verdict }

const objective = Objective { permitted: 0.001, period: 30 * 24h, max_pause: 24h }

fn judge(status: Int) -> Verdict { if status >= 500 { :bad } else { :good } }

fn main() {
  now = Clock.now()
  var tracker = Tracker<Int>.new(objective, judge)
  tracker.confirm_time(now)  // This guards the first outcome. Call it again after a real pause.
  tracker.record(503, at: now, now: now)

  // A call whose clock is a year ahead is refused, and the history is kept.
  _ = tracker.record(200, at: now, now: now + 365 * 24h) catch refusal {
    Console.print("{refusal}")
  }

  budget = tracker.budget(now)
  Console.print("{budget.failures} of {budget.outcomes} failed")
}
```

It prints:

```text
now is more than max_pause after the trusted time: if the clock is right, call confirm_time
1 of 1 failed
```

- **A jump within `max_pause` is believed,** and forgets that much of the oldest history, so keep it well
  below the period.
- **`max_pause`, `lateness` and each rule's long window have to fit within the period together,** or the
  objective is rejected as `bad_max_pause`. An exact fit is accepted. A rule can't fire while its long window
  reaches back into what's been forgotten, and with that room, no clock within `max_pause` forgets so much.
- **Without `max_pause`, a fast clock can still silence a rule** whose long window and `lateness` fill the
  period, or nearly do. One replica's is enough, for as long as it stays fast.
- **Any jump is believed without `max_pause`, or without a trusted time,** which a new tracker lacks. One
  `now` that's more than a period ahead then erases everything, and you need a new tracker.
- **After a longer real pause, every outcome is refused until you call `confirm_time`,** and a refused
  outcome fires no rule. So set `max_pause` above the longest gap between outcomes, counted or
  ignored, plus `lateness`, and don't drop the failure. Check the clock before you confirm it, since
  confirming every refusal is the same as having no `max_pause`.
- **Only `record` and `restore` are guarded.** The other calls answer for whatever `now` they're given,
  and forget nothing.

## Restarts and replicas
A snapshot is all that a tracker holds, as bytes. Restore one to restart, or restore those of several
replicas to see the whole service. You store or send them yourself, and later versions will read them.

```stet
import local/errorbudget { Objective, Tracker, Verdict }

const objective = Objective { permitted: 0.001, period: 30 * 24h, lateness: 2m, max_pause: 24h }

fn judge(status: Int) -> Verdict { if status >= 500 { :bad } else { :good } }

fn main() {
  now = Clock.now()
  var east = Tracker<Int>.new(objective, judge), west = Tracker<Int>.new(objective, judge)
  east.record(503, at: now, now: now)
  west.record(200, at: now, now: now)

  // A restart: a replica goes on from its own snapshot alone.
  saved = east.snapshot("east")
  east = Tracker<Int>.restore(objective, judge, [saved], now)
  east.record(200, at: now, now: now)

  // The whole service: restore it afresh for each look, from every replica's latest snapshot.
  whole = Tracker<Int>.restore(objective, judge, [east.snapshot("east"), west.snapshot("west")], now)
  budget = whole.budget(now)
  Console.print("{budget.failures} of {budget.outcomes} failed")
}
```

It prints:

```text
1 of 3 failed
```

The objective that you give applies, and only its bucket and period have to be as they were, so you can
set or change a rule's `min_failures`. Saved outcomes keep their verdicts. Maintenance that any snapshot
holds applies to all, and what any had forgotten is forgotten for all, as the budget's `since` shows. The
trusted time is the latest of theirs, so a long shutdown still needs `confirm_time`.

An unsound objective is rejected first. Then comes the first of these that applies to any snapshot, and
it tells of the first one listed with that fault.

| `BadSnapshot` | Why |
|-|-|
| `damaged(place)` | The bytes at that place, from 0, aren't a snapshot, or were cut short, added to or changed, or list a bucket more than once. Or they take the list past 2^62 outcomes, which no real traffic does. |
| `duplicate_source(name)` | An earlier snapshot has exactly that name. |
| `different_buckets(name)` | Its bucket or period isn't the objective's. |
| `from_future(name)` | Its trusted time or latest outcome is more than `max_pause` after `now`, maintenance or not, and the list has another snapshot. |
| `splits_bucket(intervals)` | One snapshot's maintenance may hold just some of another's outcomes in these buckets. Declare them all on any one of the trackers, and use its new snapshot. That hides every replica's outcomes in them. |
| `from_future(name)` | Its clock was put right, but had made it forget a time at which another snapshot has an outcome that would still count at `max_pause` after `now`. |

- **Different names are trusted to hold different outcomes,** so each replica must restart from its own
  snapshot alone. One that restarts from the whole service makes the others' outcomes count twice.
- **A replica that restarts under a new name counts twice while its old snapshot is listed.** Keep its name,
  or drop the old snapshot from the list.
- **Replicas should declare the same maintenance, or whole buckets.** Otherwise restoring them together can
  be refused as `splits_bucket` for a whole period, even if the maintenance was declared ahead of time.
- **`max_pause` has to cover a snapshot's age at a restart, or the restart needs `confirm_time`.** The trusted
  time is as old as the snapshot, so even a restart with no downtime can look like a jump of the clock.
- **A list of one snapshot is never `from_future`,** so a tracker can restart whatever clocks it has seen.
  Its trusted time comes back as it was, even if that's far ahead, until you call `confirm_time`.
- **Outcomes since the last snapshot are lost in a crash.** Keep a retired replica's last snapshot in the
  list until its outcomes have left the period.
- **A stated delay holds for the whole service only if `lateness` also covers the snapshots' age.**
- **A fast replica's outcomes are seen that much later,** by the whole service's budget and alerts.
- **`lateness` has to cover how slow a replica's clock may be,** too. Otherwise the short windows have moved
  past its outcomes when they arrive, and even its total outage may raise no alert.
- **Without `max_pause`, one replica's wrong clock can erase the others' history** in the restored tracker.
- **The checksum catches accidents, and not forgery.** Whoever can write a snapshot can choose its counts.

## Size and speed
A 30-day objective with one-minute buckets takes a few megabytes. Recording took about 0.1 µs in
test/year.stet, and a forecast, which visits every bucket, about 1 ms. With every bucket in use, its
snapshot is about 1.3 MB, and fifty of those were restored in under half a second (test/replicas.stet).
A restore holds all its snapshots at once, which took about 6 MB of memory for each.

## What's proved
`stet prove` checks these rules for every input. They're proved of the outcomes that you record, though a
tracker keeps only each bucket's totals.

**Objectives, budgets and alerts**
- An objective is accepted exactly when it's sound, so no tracker has a threshold or a minimum below 1.
- Every outcome that's accepted, not ignored and outside maintenance is counted once, in its own bucket,
  and `record` rightly answers `counted`, `ignored` or `in_maintenance`.
- The budget's counts, and its remaining failures, are exact for the outcomes in the period.
- A rule fires exactly when both its windows burn faster than its threshold, its long window holds its
  minimum of failures, and neither has been partly forgotten. No rule fires while either window's
  failures are within the permitted rate, or while the long one holds fewer than the minimum.
- A minimum of 1 never holds an alert back, and never changes a delay.

**The clock**
- `record` fails as `clock_jumped` exactly when the outcome isn't in the future, and `now` is more than
  `max_pause` after the trusted time, less the maintenance that the tracker holds between them.
- A refused `record` changes nothing. Only a counted outcome, an ignored one and `confirm_time` move the
  trusted time, and the last two change nothing else.
- After an outcome that's counted or ignored, the next `record` doesn't fail as `clock_jumped` if its
  `now` is at most `max_pause` later (laws/clocks.stet).
- With `max_pause` and a trusted time, one `record` with any `now` loses no outcome that would still be
  in the period after a real pause of that length (laws/clocks.stet). Declared maintenance isn't part of that
  length, so a jump across two weeks of it can lose two weeks more. Several jumps can add up.
- With `max_pause`, no part of a rule's windows is forgotten, so it fires whenever its counts call for it,
  if no `record` on any replica had a `now` more than that ahead of the one you ask with (laws/clocks.stet).

**Maintenance**
- An outcome in maintenance that's already been declared changes nothing at all. Declaring it afterward
  takes back every outcome in the interval, and no other. A refusal changes nothing.
- An interval is refused only if it's backward, or some bucket has outcomes on both sides of its start
  or its end. So it's accepted if it's declared ahead of time, or again, or in whole buckets.
- The interval that a refusal offers is less than a bucket wider at each end, and is accepted whatever
  has been recorded since. That leaves out the bucket in which a Moment's range ends, in 18,000 years.

**Forecasts**
- A forecast says `:overspent` exactly when the budget does. Otherwise it says `:no_recent_traffic`
  exactly when the pace window is empty.
- `:runs_out` gives the first microsecond, from now on, in which the recent pace overspends the rolling
  budget, or the last Moment if that's sooner. `:lasts` means that there's none. outlook.stet defines
  that future. Whether real traffic keeps its pace is, of course, not promised.

**Delays**
- In steady traffic, a rule fires within the delay that it stated for the failure rate (laws/delays.stet), if:
  - Each outcome is recorded within `lateness`, or else before the check, in any order. One that's refused
    as `clock_jumped` is recorded again at once, after `confirm_time`.
  - There's been no maintenance since the failures began.
  - The clock is right, and none of the long window has been forgotten. A clock that was ahead can cause
    that, even another replica's, unless it stayed within a `max_pause`.
- Steady traffic keeps one pace, before the failures as well as during them (traffic.stet). Nothing is
  promised if traffic drops in an outage, or if failures come at random.
  - For `detection_delays`, outcomes are evenly spaced, at most `outcome_every` apart. Once the failures
    begin, no run of outcomes is more than one failure short of the rate.
  - For `ideal_detection_delays`, every bucket has the same number of outcomes, and each whole bucket
    of the incident shows the rate.
- A rule states a delay, and not `:may_never_fire`, in at least these cases, unless its long window,
  `lateness` and the checking interval come to some 36,000 years:
  - For `detection_delays`, the rate beats the threshold by over three failures in a short window, and
    beats the minimum by over one failure in a long window.
  - For `ideal_detection_delays`, the rate beats the threshold, and the long window has at least
    `min_failures` buckets.
- Apart from `lateness` and one checking interval, a delay is at most the long window and one bucket.
  It's also at most two buckets more than the failures need to pass the long window's threshold and
  reach the minimum. That allows for the same spare failures as above, or in ideal traffic, for one
  bucket per failure of the minimum.

**Snapshots**
- If a restore accepts the bytes, its tracker keeps every rule here. A snapshot has only each bucket's
  counts and its first and last times, so the claims are then about outcomes that match those.
- When trackers are saved and restored together, in any order, each bucket has exactly their outcomes and
  failures that none of them had forgotten or has in maintenance (laws/snapshots.stet). The result has the
  objective and judge that you gave, all their maintenance in the period, and the latest trusted time.
- With `max_pause`, a restore forgets no outcome that would still be in the period at `max_pause` after `now`.
- Snapshots that trackers wrote are accepted if the objective is sound, they have none of the first five
  faults in the `BadSnapshot` table, and none has forgotten another's bucket that would still be in the
  period at `max_pause` after `now`. That a snapshot carries the name that you gave it is only tested.
- With the same objective, a tracker's own snapshot is accepted at any `now`, unless it has over
  2^62 outcomes. It brings back the same buckets, maintenance and trusted time, with the same past
  forgotten (laws/snapshots.stet). That every later call is then answered alike is only tested.

**Memory and panics**
- A tracker never holds more than a period's buckets and one more.
- It holds no maintenance that had left the period when it last counted an outcome. Intervals that
  overlap or touch are held as one, a declaration adds at most one, and an outcome adds none. There's
  no limit on how many separate intervals you may declare.
- No sum or index in the package's own code can fail. Its own panics take 2^63 outcomes, or more buckets
  than fit in memory. An argument outside its type's range, such as a gap of 0s, panics at the call.

The proofs are checked for Int and for the demo's outcome type, and are about calls that return.
An importer's release repeats some of them, so after changing the package, run slow/importer.sh.

## What's only tested
`stet test --scripts` tries these on chosen and random inputs, apart from slow/importer.sh, which you run by hand.
- `remaining_share` and an alert's burn rates are floats, and decide nothing. Like the budget, the alerts
  and the forecast, they're compared with a model that keeps every outcome, on random objectives.
- A delay holds from the end of maintenance that interrupts an incident. Random incidents are played
  through random objectives with several rules each, and with prompt or late reports.
- An unsound objective is rejected with the right reason and rule.
- Damaged bytes are refused, and no bytes crash a restore, even with forged counts. Forged snapshots of
  45,000 buckets and 45,000 intervals, in twenty shapes, don't stall one (forgeries.tests).
- A snapshot from the first version is still read, and is saved again as the same bytes.
- A restore's refusals come in the order above, each with the right place, name or intervals, and declaring
  those intervals ends the refusal. Random replicas are restored, and compared with the model.
- An importer can be released. slow/importer.sh releases every example above and compares what it prints. It
  also releases a program that makes every call under `must only panic explicitly` and `must terminate`.
  That doesn't cover an importer that says `must not panic`. A release rejects code that records outcomes
  under that line, since it allows none of the package's own panics.
- A snapshot is small, and a restore is quick (test/replicas.stet).
- A year of outcomes is recorded quickly in any order (test/replay.stet).
