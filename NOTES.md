# Notes

## Rules that must always hold
1. A rule fires exactly when both its windows burn faster than its threshold, its long window holds at
   least `min_failures` failures, and no clock that was ahead has left a window partly forgotten. A
   threshold below 1 is rejected, so nobody is alerted while failures stay within the permitted rate.
2. A rule's minimum never changes a burn rate, the budget, the forecast or another rule.
3. What happens during maintenance never changes my budget or my alerts. Every other outcome that's
   accepted, and not ignored, counts once, at its own time, until it leaves the period.
4. If my reports arrive within `lateness`, a rule fires within the delay that it states, whatever its minimum.
5. Memory, and a snapshot's size, depend on the number of buckets, and of separate maintenance intervals
   that haven't left the period, and never on the number of outcomes.
6. Maintenance that's declared ahead of time, or again, or in whole buckets is accepted.
7. A forecast agrees with the budget on being overspent, and never says that it lasts longer than it
   would at the recent pace, starting from what's been reported.
8. A refused `record` changes nothing.
9. With `max_pause` and a trusted time, one wrong `now` costs no more history than a real pause of
   that length would. Nor does one replica's wrong clock cost the others more than that in a restore.
   Forgotten history never silences a rule, so long as no clock has been more than `max_pause` ahead of
   the one I ask with.
10. A tracker that's restored from its own snapshot, with the same objective and judge, answers every
    later call just as the original would have, whatever clocks it has seen. But one with more than 2^62
    outcomes can't be restored.
11. In whatever order I list snapshots, each of their outcomes counts exactly once, unless it's forgotten
    or in anyone's maintenance. Then it never counts.
12. No bytes can crash or stall a restore, or give a tracker that breaks these rules.
13. Every later version reads the snapshots that this one writes.
14. A sound program that imports the package can be released, whichever of its calls it uses, unless it
    says `must not panic`.

## Other rules
- The permitted rate is above 0 and below 1. A short window may equal its long one, and no window is
  longer than the period.
- An objective's faults are reported in this order: its permitted rate, bucket, period and pace window,
  each rule's windows and threshold, `bad_lateness`, `bad_max_pause`, and last `bad_min_failures`, which
  names the first such rule.
- `max_pause` has to be longer than 0s. It needn't be whole buckets, and with no rules it may be longer
  than the period. A minimum has no upper limit.
- A budget that's exactly spent isn't overspent. One with no outcomes has a remaining share of 1.
- There's no minimum traffic for an alert, so `min_failures` failures in otherwise empty windows can fire
  a rule.
- An alert stops `lateness` later, just as it starts later.
- Windows go on moving during maintenance, so an alert stops once its short window is empty.
- The delay for a gap is safe but not tight, so a rule may fire sooner, or though it says that it may never.
- A maintenance interval may be empty.
- Only counting an outcome moves the period on, so a tracker that counts none forgets no maintenance.
- No interval can hold the last Moment, so maintenance can't take back a bucket with an outcome there.
  A restore that splits such a bucket stays refused.
- A forecast's pace leaves out maintenance, and any time before the period's first bucket with outcomes.
- If the clock steps back, a budget's `since` says what it still covers, and older outcomes are refused.
  `confirm_time` brings none of them back.
- An outcome in maintenance is answered as `in_maintenance` whatever its verdict.
- `confirm_time` may set the trusted time back. If that's to before the period, maintenance that had
  wholly left the period counts as part of a pause, since rule 5 leaves no room to remember it.
- An outcome that's reported twice counts twice.
- A snapshot may list its buckets in any order.
- A snapshot's latest outcome is the latest that it still holds, so not one that maintenance took back.
- A restore joins the snapshots' maintenance first, and then forgets the stretches that have wholly left
  the period.
- A restored tracker doesn't remember its sources' names.
