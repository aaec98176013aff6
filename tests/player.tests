// Plays an incident through a tracker, for the tests of delays.
import errorbudget { Objective, Rate, Verdict }
import random
import ./helpers { between, firing, time, tracker_for }

// Times are in ticks. Failures are spread evenly, and each comes as late as the rate allows.
pub data Incident {
  objective: Objective,
  tick: Duration,
  outcomes: Int = 1,  // This many are evenly spaced in each `per`.
  per: Int = 1,
  onset: Int,
  percent: Int,
  maintenance: (Int, Int) = (0, 0),
  least_lag: Int = 0,  // A report takes from this long to arrive, up to the objective's lateness.
}

pub fn percent_rate(percent: Int) -> Rate { Rate.units(percent * 10_000_000) }

data Report { at: Int, arrives: Int, verdict: Verdict }

// For each tick before `end`, the names of the rules that a check would see firing.
pub fn play(incident: Incident, end: Int) -> List<List<Text>> {
  tick = incident.tick
  var tracker = tracker_for(incident.objective), sent = 0, since_onset = 0
  tracker.add_maintenance(between(tick * incident.maintenance.0, tick * incident.maintenance.1))

  var seen = List<List<Text>>(), on_the_way = List<Report>(), lags = random.new(incident.onset)
  lag_spread = incident.objective.lateness / tick - incident.least_lag
  for now in 0..end {
    seen.push(firing(tracker, tick * now))

    while sent * incident.per / incident.outcomes == now {
      sent += 1
      var verdict = Verdict.good
      if now >= incident.onset {
        since_onset += 1
        if since_onset * incident.percent % 100 < incident.percent { verdict = :bad }
      }

      arrives = now + incident.least_lag + lags.below(lag_spread + 1)
      on_the_way.push(Report { at: now, arrives, verdict })
    }

    for report in on_the_way {
      if report.arrives == now {
        tracker.record(report.verdict, time(tick * report.at), time(tick * now))
      }
    }

    on_the_way.retain(report => report.arrives > now)
  }

  seen
}
