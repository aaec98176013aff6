// What a detection delay means by steady traffic. Only proofs use this file.
import ./delay { Arrivals, Gap }

// An outcome, when it happened, and the `now` at which it's recorded.
pub data Report { outcome: Int, is_failure: Bool, at: Moment, recorded: Moment }

// How many outcomes happened in the microseconds from..to.
pub spec fn happened(reports: [Report], from: Int, to: Int) -> Int {
  reports.count(report => from <= report.at.micros() < to)
}

pub spec fn failed(reports: [Report], from: Int, to: Int) -> Int {
  reports.count(report => from <= report.at.micros() < to and report.is_failure)
}

// Steady traffic brings `outcomes` in each `per` microseconds.
pub data Traffic { outcomes: Int, per: Int, arrivals: Arrivals } where outcomes > 0 and per > 0

// How many outcomes a stretch of buckets may be off that pace.
pub spec fn Traffic.slack(self) -> Int {
  match @arrivals {
    :ideal => 0
    :spaced(_) => 1
  }
}

// Whether the pace brings an outcome at least this often.
pub spec fn Traffic.comes_every(self, gap: Gap) -> Bool { @per <= @outcomes * gap.micros() }

// Whether it's as even as a caller said. Ideal traffic always is, since it needs no margin.
pub spec fn Traffic.is_as_even_as(self, said: Arrivals) -> Bool {
  @arrivals is :ideal or (said is :spaced(gap) and @comes_every(gap))
}

// A stretch has no more outcomes than the pace brings. It may have fewer, as it does in
// maintenance.
pub spec fn Traffic.limits(self, length: Int, outcomes: Int) -> Bool {
  (outcomes - @slack()) * @per <= @outcomes * length
}

// A stretch has at least the failures that the pace brings, at a rate that's in billionths.
pub spec fn Traffic.fails_at(self, rate: Int, length: Int, failures: Int) -> Bool {
  (failures + @slack()) * @per * 1_000_000_000 >= rate * (@outcomes * length - @slack() * @per)
}

// The outcomes are evenly spaced, to the microsecond. They've begun by `onset`, and the next one
// isn't due before `end`.
pub spec fn Traffic.spaces(self, reports: [Report], onset: Int, end: Int) -> Bool {
  first = reports.first() else return false
  start = first.at.micros()
  start <= onset
    and (end - start) * @outcomes <= reports.size * @per
    and every i, report in reports { report.at.micros() == start + i * @per / @outcomes }
}

// From the onset, no run of outcomes is more than one failure short of the rate.
pub spec fn fail_evenly(reports: [Report], rate: Int, onset: Int) -> Bool {
  every i, report in reports {
    every j in i..reports.size + 1 {
      report.at.micros() < onset
        or (failures_among(reports, i, j) + 1) * 1_000_000_000 >= rate * (j - i)
    }
  }
}

spec fn failures_among(reports: [Report], from: Int, to: Int) -> Int {
  if 0 <= from <= to <= reports.size {
    reports[from..to].count(report => report.is_failure)
  } else {
    0
  }
}

// That doesn't ask too much: it's met at any rate, even if each failure comes as late as it may.
pub proof fn late_failures_are_even(reports: [Report], rate: Int, onset: Int) {
  require 0 <= rate <= 1_000_000_000, fail_late(reports, rate)

  claim fail_evenly(reports, rate, onset)

  prove every i in 0..reports.size {
    every j in i..reports.size + 1 {
      (failures_among(reports, i, j) + 1) * 1_000_000_000 >= rate * (j - i)
    }
  } by {
    late_failures_add_up(reports, rate, i, j)
  }
}

pub spec fn fail_late(reports: [Report], rate: Int) -> Bool {
  every i, report in reports {
    report.is_failure == (failures_due(rate, i + 1) > failures_due(rate, i))
  }
}

spec fn failures_due(rate: Int, outcomes: Int) -> Int { outcomes * rate / 1_000_000_000 }

proof fn late_failures_add_up(reports: [Report], rate: Int, from: Int, to: Int) {
  require 0 <= rate <= 1_000_000_000, fail_late(reports, rate), 0 <= from <= to <= reports.size

  claim failures_among(reports, from, to) == failures_due(rate, to) - failures_due(rate, from)

  decreases to - from

  if from < to { late_failures_add_up(reports, rate, from, to - 1) }
}

// Evenly spaced outcomes keep to their pace within a slack of 1.
pub proof fn spaced_is_steady(
  traffic: Traffic,
  reports: [Report],
  rate: Int,
  onset: Int,
  from: Int,
  to: Int,
) {
  require traffic.arrivals is :spaced(_), rate >= 0, from <= to
  require traffic.spaces(reports, onset, to), fail_evenly(reports, rate, onset)

  claim traffic.limits(to - from, happened(reports, from, to))
  claim if from >= onset { traffic.fails_at(rate, to - from, failed(reports, from, to)) }

  start = reports[0].at.micros()
  first = traffic.due_before(from - start)
  end = traffic.due_before(to - start)

  // The stretch holds just the outcomes first..end.
  prove every i, report in reports { (from <= report.at.micros() < to) == (first <= i < end) }
  counts_of_run(reports, from, to, first, end)
  if from >= onset {
    mul_monotonic(
      rate * (end - first),
      (failed(reports, from, to) + 1) * 1_000_000_000,
      traffic.per,
    )
  }
}

// How many evenly spaced outcomes come before this many microseconds have passed.
spec fn Traffic.due_before(self, time: Int) -> Int {
  claim if time < 0 {
    result == 0
  } else {
    result >= 0 and (result - 1) * @per < time * @outcomes <= result * @per
  }

  if time < 0 { 0 } else { (time * @outcomes + @per - 1) / @per }
}

proof fn counts_of_run(reports: [Report], from: Int, to: Int, first: Int, end: Int) {
  require 0 <= first <= end <= reports.size
  require every i, report in reports { (from <= report.at.micros() < to) == (first <= i < end) }

  claim happened(reports, from, to) == end - first
  claim failed(reports, from, to) == failures_among(reports, first, end)
}

// Each of the buckets from..to has the same number of outcomes, and those after the onset each show
// the failure rate by themselves. A bucket is `per` long.
pub spec fn Traffic.fills(
  self,
  reports: [Report],
  rate: Int,
  onset: Int,
  from: Int,
  to: Int,
) -> Bool {
  every bucket in from..to { @fills_one(reports, rate, onset, bucket) }
}

spec fn Traffic.fills_one(self, reports: [Report], rate: Int, onset: Int, bucket: Int) -> Bool {
  start = bucket * @per
  happened(reports, start, start + @per) == @outcomes
    and (start < onset or failed(reports, start, start + @per) * 1_000_000_000 >= rate * @outcomes)
}

// Such buckets keep to their pace with no slack.
pub proof fn filled_is_steady(
  traffic: Traffic,
  reports: [Report],
  rate: Int,
  onset: Int,
  from: Int,
  to: Int,
) {
  spec start = from * traffic.per
  spec end = to * traffic.per

  require traffic.arrivals is :ideal, from <= to, traffic.fills(reports, rate, onset, from, to)

  claim traffic.limits(end - start, happened(reports, start, end))
  claim if start >= onset {
    traffic.fails_at(rate, end - start, failed(reports, start, end))
  }

  // A bucket can't show a rate above 0 with less than one failure.
  claim if start >= onset and rate > 0 { failed(reports, start, end) >= to - from }

  decreases to - from

  if from < to {
    next = start + traffic.per
    filled_is_steady(traffic, reports, rate, onset, from + 1, to)
    prove happened(reports, start, end)
      == happened(reports, start, next) + happened(reports, next, end)
    prove failed(reports, start, end) == failed(reports, start, next) + failed(reports, next, end)
  }
}
