# Notes

## Open questions
- **What does "steady traffic outside maintenance" ask of a detection delay?** It's read here as: the
  delay is a stretch of steady traffic with no maintenance in it. Earlier maintenance never
  lengthens it, but maintenance that interrupts an incident starts the delay again when it ends.
  With two hours of it starting 5m into an incident, a stated 10.5m takes 121m. Should a delay instead
  include the maintenance that's been declared?
- **What should happen to maintenance that's declared after its outcomes were counted?** A bucket
  keeps only totals, so part of one can't be taken back. Whole buckets are taken back, and an interval
  that would split a bucket's outcomes is refused, with a wider one that would be accepted.
  With hour buckets, the offer for 00:55 to 01:05 is 00:00 to 02:00, which hides 110m of real outcomes.
- **Should a delay depend on how much traffic there is?** The spec gives only a failure rate, but with
  thin traffic a short window may hold no failure at all. So a caller has to give the gap between
  outcomes, or ask for the ideal delay by name. The bound for a gap is safe but not tight. With a 5m short
  window and an outcome every 3m, it says "may never fire" of a total outage that's seen in 4m.
- **Should a forecast's pace include the open bucket?** It doesn't, so that a few outcomes can't tip it.
  With hour buckets, it can say `:lasts` 40m into a total outage, with 3m of the budget left.
- **Should there be a limit on separate maintenance intervals?** There's none, and each declaration
  copies the rest. Declaring 10,000 takes 0.02s, and 100,000 takes 5s.

## Rules that must always hold
1. Nobody is alerted while failures in a rule's windows stay at or below the permitted rate, and a
   threshold that would allow it is rejected.
2. A rule fires exactly when both its windows burn faster than its threshold, unless the clock has
   stepped back to a window that's partly forgotten.
3. What happens during maintenance never changes my budget or my alerts.
4. Every other outcome that's accepted counts once, at its own time, until it leaves the period.
5. If my reports arrive within `lateness`, a rule fires within the delay that it states.
6. Memory depends on the number of buckets, and of separate maintenance intervals that haven't left
   the period, and never on the number of outcomes.
7. Maintenance that's declared ahead of time, or again, or in whole buckets is accepted.
8. A forecast agrees with the budget on being overspent, and never says that it lasts longer than it
   would at the recent pace, starting from what's been reported.
9. A refused `record` changes nothing.
10. With `max_pause` and a trusted time, one wrong `now` costs no more history than a real pause of
    that length would.
11. An objective that sets neither `lateness` nor `max_pause` has windows that end where the open bucket
    begins, and believes every `now`.

## Other rules
- The permitted rate is above 0 and below 1. A short window may equal its long one, and no window is
  longer than the period.
- An objective is rejected as `bad_lateness` only if its permitted rate, bucket, period, pace window and
  rules are sound. A `max_pause` of 0s or less is rejected as `bad_max_pause`, after every other reason.
- A threshold so high that no failure rate can pass it is accepted, and never fires.
- A budget that's exactly spent isn't overspent. One with no outcomes has a remaining share of 1.
- There's no minimum traffic for an alert, so one failure in otherwise empty windows can fire a rule.
- An alert stops `lateness` later, just as it starts later.
- Windows go on moving during maintenance, so an alert stops once its short window is empty.
- Maintenance may overlap, repeat or be empty. It can't be canceled or shortened.
- Only counting an outcome moves the period on, so a tracker that counts none forgets no maintenance.
- No interval can hold the last Moment, so maintenance can't take back a bucket with an outcome there,
  even by the interval that a refusal offers.
- A forecast's pace leaves out maintenance, and any time before the period's first bucket with outcomes.
- Counting an outcome forgets, for good, what's older than the period at that call's `now`. If the
  clock then steps back, a budget's `since` says what it still covers, and older outcomes are refused.
  `confirm_time` brings none of it back.
- Only `in_future` comes before `clock_jumped`, so a jump is refused even for an outcome that would be
  ignored, or is in maintenance. Such outcomes aren't counted, so they don't move the trusted time.
- `confirm_time` may set the trusted time back. If that's to before the period, maintenance that had
  wholly left the period counts as part of a pause, since rule 6 leaves no room to remember it.
- An outcome that's reported twice counts twice.
