// The laws that take several calls to state, with a part for each subject. This module is only here
// for its proofs.
import ./delay { Arrivals, Delay, Gap, brings, tips, worst_delay }
import ./history { Bucket, Entry, History, Part, are_ascending }
import ./errorbudget { Alert, Interval, Objective, Rate, Rule, Spacing, Tracker, Verdict }
import ./objective { end_of_time }
import ./restore { are_acceptable, are_written_as, kept_total, splits_nothing, still_counts }
import ./snapshot { Snapshot }
import ./traffic {
  Report, Traffic, fail_evenly, failed, filled_is_steady, happened, spaced_is_steady,
}

part laws/offers, laws/clocks, laws/delays, laws/snapshots
part laws/delay_lemmas, laws/snapshot_lemmas
