# Reviews

## 2027-01-06, at 4df5012

### Bugs, worst first
**1. A program that imports the package and asks for alerts can't be released.** Nor can README.md's examples.
- Input: run `stet new app tool empty`, and in it `stet add PATH/TO/errorbudget local/errorbudget`. Put either
  of README.md's examples in src/main.stet, unchanged, and run `stet release`.
- Right answer: a release. SPEC.md asks for a package that other programs import, and that's how they ship.
- What it did: exit 1 and "Nothing was built", with 8 errors for the first example and 4 for the second:

      deps/local.errorbudget/errorbudget.stet:238:12: error: unproved: This call may not satisfy a `require`
      clause, and `must only panic explicitly` covers it. This is in package `local/errorbudget`. Its author
      needs to fix it. Also at 325:22, 360:34, 385:3, 464:6, 468:10, 478:18, 488:7.

- A program with just `new`, `record` and one of `alerts`, `forecast`, `add_maintenance` or `restore` fails
  too. With `budget`, `snapshot` or either call for delays instead, it's released. The first example also
  fails at f9e61f7, before the last ticket.
- The importer's `stet check`, `run`, `build`, `prove --thorough` and `prove deps` all pass for the first
  example, and so does the package's own `stet release`. slow/importer.sh doesn't try a release.

**2. A replica whose clock is a minute fast silences the whole service's rule, if its long window is the period.**
- Input: the objective permits 0.001 over 24h, with minute buckets, a `max_pause` of 1h, and one rule: 24h,
  1h, threshold 1. For two days, "a" and "b" each record a failure at second 58 of every minute, and nothing
  else. The clock of "b" is 1m fast. A second later, restore fresh snapshots of both, and ask for alerts,
  with the right time.
- Right answer: it fires within the 6m that it states for that traffic. Every request fails, no report is
  late and no clock steps back (NOTES.md, rules 2 and 5). Each replica alone fires at 2,879 of the 2,880 checks.
- What it did: every restore was accepted, and the rule fired at none of the 2,880 checks, though the last
  budget had 2,880 failures in 2,880 outcomes. With checks at that second, a clock that's 2s fast does the same.
- It's narrow: with equal clocks, or a long window of 23h59m, the rule fires at 2,879 checks. README.md does
  say that a partly forgotten window can't fire, but not that ordinary drift can keep it so for good.

### Known gaps that could hurt a user, for the owner to decide
Each is named in README.md or NOTES.md, so none is counted as a bug. Unless it says otherwise, the objective
permits 0.001 over 30 days, with a `max_pause` of 24h, and a rule of 1h, 5m and 14.4 that's checked each minute.
- **Recurring maintenance can keep a minimum out of reach, though a delay is stated.** Take 16h of maintenance
  each night, an outcome every 30m, and a rule of 24h, 2h and 3, with a minimum of 20. It states 10h33m for a
  total outage, and didn't fire in ten days of one. With no minimum, it fired after 1m.
- **Traffic that drops in an outage misses the delay.** With 100 good requests a second, and then one failure
  a second, the longest gap is 1s. The delay for that is 3m, and it took 36m.
- **So do failures that come at random.** With a request a second and 2% failing, 269 of 1,000 incidents
  missed the stated 47m.
- **`may_never_fire` can be said of a rule that fires.** With a request every 2m, minimums of 29 and 30 fired
  after 57m and 59m of a total outage. With one a second, a minimum of 61 has no ideal delay, and fired after 2m.
- **Planned maintenance widens the jump that's believed.** With a two-week closure declared ahead, one `record`
  with a `now` that was 14 days and 12h ahead was counted, and erased 14 of 30 days' failures for good.
- **A wrong clock at an unguarded first outcome ruins the tracker.** After one that's a year ahead, and then
  `confirm_time`, a failure is refused as `too_old`, and the budget looks untouched.
- **A real pause silences a caller who drops refusals.** After 25h, ten hours of failures raised no alert.
- **A mistyped end of maintenance can't be undone, and applies to every replica.** One that was a year late
  hid all 600 of another replica's failures from the whole service's budget and alerts.
- **A forecast doesn't see an outage's pace until its bucket ends.** With hour buckets and a request a second,
  it said `lasts` 43m into a total outage, with 13 failures left, and `overspent` a minute later.
- **Nothing warns of a stale snapshot.** With no `lateness`, one that was 5m old fired nothing for a total outage.
- **A replica that restarts under a new name counts twice if its old snapshot stays listed,** as README.md
  advises for a retired one. 3,600 failures became 7,200.

### Also tried, with nothing wrong
- 1.2 million random calls on 4,000 objectives, against a separate model that keeps every outcome. They covered
  minimums, late reports, late maintenance, wrong clocks, times before 1970, restarts, joined replicas, and
  forecasts to the microsecond.
- 2,811 steady incidents, with minimums, the latest reports and the latest failures allowed. Each met its delay.
- Two million altered snapshots with right checksums. None crashed a restore, or the 60,756 trackers that came of
  them. Empty, zeroed and doubled bytes are `damaged`. Names may have a line break, or be 20 MB long.
- 30 days of one-second buckets, and a year of minute ones. The larger was saved and restored in 0.5 s. The
  slowest job was declaring 365 future intervals on it, at 4 s.

## 2027-01-06, at 96391dd
**No new bug.** This review looked where the one above didn't. The code hasn't changed since, so its two bugs
stand. An importer's release of the first example still fails with the same 8 errors.

### More known gaps that could hurt a user, for the owner to decide
Each follows from a rule or a limit in README.md or NOTES.md, so none is counted as a bug. The objective is the
one for the gaps above, and each tracker gets a request a second.
- **A replica's skewed clock hides its outage from the whole service, and every restore is accepted.** After two
  good hours, all of "b" fails for two hours while "a" stays healthy. Restore fresh snapshots at each check.
  With right clocks, the rule fires after 2m, and at 119 of 120 checks. It states 4m.
  - If "b" is 5m slow, it never fired. A `lateness` of 5m mends that, but README.md doesn't say to allow for skew.
  - If "b" is 10m fast, it took 12m. At 3h fast it didn't fire in those two hours, the budget had none of the
    7,200 failures, and the forecast was `lasts`.
- **A restart with no downtime can look like a clock jump.** With a `max_pause` of 10m, restore a snapshot that's
  14m old, as after a crash. The next hour's 3,600 failures were all refused, and nothing fired. README.md's
  advice on choosing `max_pause` leaves out a snapshot's age, and its restart doesn't call `confirm_time`.
- **So can traffic that's all ignored.** After 24h of ignored outcomes, the next 3,600 failures were all refused.
- **Maintenance on just one replica can block the whole service's view for a period,** even if it's declared
  ahead. Only "a" declares 01:00:30 to 01:10:30. With the offer not taken, restoring "a" and "b" was refused as
  `splits_bucket` on each of the next 30 days. README.md says that maintenance declared ahead is never widened.
- **One believed jump can stop a tracker from restarting.** With a two-week closure declared, count one outcome
  whose time and `now` are 14 days and 12h ahead, and then confirm the right time. The tracker goes on counting,
  but its own snapshot is refused as `from_future` for 13 days and 12h. NOTES.md's rule 12 lacks this exception.
- **Late successes can page for a healthy service.** One request in 2,000 fails and is reported at once, and the
  successes are reported every 2h. With no `lateness`, the rule fired at 117 checks in a day, which ended with
  half the budget left.
- **A rule that can never fire is accepted.** With 0.07 permitted, a threshold of 14.4 was silent through a day's
  total outage. The only sign is `may_never_fire`, which is also said of rules that do fire.
- **Replicas that restart from the whole service double its counts each time.** After ten such restarts of two
  replicas, one failure had become 1,024, and nothing was refused.
- **A forged snapshot can stall a restore,** where README.md only warns of forged counts. List one bucket n times,
  with n separate maintenance intervals between its two outcomes, and a right checksum. It was accepted after
  39 s for an n of 45,000 (2 MB), and after 203 s for 100,000 (4.4 MB). No tracker writes such bytes.

### Also tried, with nothing wrong
- 500 random runs of two replicas, with buckets from 1µs to a week, and times up to 12,000 years either side of
  1970. Answers and snapshots were the same in native, JavaScript and WebAssembly builds, and under another
  import name. With no minimum set, they were also the same as at f9e61f7, before the last ticket.
- Outcomes that are a Str, hold a borrow or are unique, judges with bound arguments, trackers in a Map, and a
  budget and a forecast as JSON.
- Four cores sharing one locked tracker on the real clock, with 4,000 restarts among 4 million outcomes. Each
  outcome counted once.
- The text of refusals, for 100µs buckets, far-off years and a name with a line break. A snapshot with a second,
  right checksum added is `damaged`.
- Fifty years of traffic with late maintenance each day took the same 13 MB as one year, and gave a snapshot of
  the same size. Declaring 52,560 intervals took 3 s, or 4.5 s in reverse order.
- Restoring 50,000 short-lived replicas took 0.5 s. 500 full ones took 3 s and 3.4 GB, about as README.md says.
