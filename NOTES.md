# Notes

## Open questions
- **What does "steady traffic outside maintenance" ask of a detection delay?** It's read here as: the
  delay is a stretch of steady traffic with no maintenance in it. Earlier maintenance never
  lengthens it, but maintenance that interrupts an incident starts the delay again when it ends.
- **What should happen to maintenance that's declared after its outcomes were counted?** A bucket
  keeps only totals, so part of one can't be taken back. Whole buckets are taken back, and an interval
  that would split a bucket's outcomes is refused, with a wider one that would be accepted.

## Rules that must always hold
1. Nobody is alerted while failures in a rule's windows stay at or below the permitted rate, and a
   threshold that would allow it is rejected.
2. A rule fires exactly when both its windows burn faster than its threshold.
3. What happens during maintenance never changes my budget or my alerts.
4. Every other outcome that's accepted counts once, at its own time, until it leaves the period.
5. If a rule says that it detects a failure rate within some delay, it does.
6. Memory depends on the number of buckets, and never on the number of outcomes.
