// Watches a web service that gets a request each second. After a quiet week it has a maintenance
// window in which everything fails, and later an incident in which one request in ten does.
import errorbudget { Forecast, Interval, Objective, Rate, Rule, Tracker, Verdict }

data Response { status: Int }

// A client's own mistake says nothing about the service.
fn judge(response: Response) -> Verdict {
  match response.status {
    400..=499 => :ignored
    500..=599 => :bad
    else => :good
  }
}

const objective = Objective {
  permitted: 0.001,
  period: 30 * 24h,
  rules: [
    Rule { name: "page", long: 1h, short: 5m, threshold: 14.4 },
    Rule { name: "ticket", long: 6h, short: 30m, threshold: 6 },
  ],
}

const day = Moment.from_seconds(1_799_366_400)  // 2027-01-08
const upgrade = Interval { start: day + 2h, end: day + 3h }
const incident = Interval { start: day + 9h, end: day + 9h + 40m }

fn respond(now: Moment) -> Response {
  one_in = if upgrade.start <= now < upgrade.end {
    1
  } else if incident.start <= now < incident.end {
    10
  } else {
    5_000
  }

  Response { status: if now.seconds() % one_in == 0 { 503 } else { 200 } }
}

fn print_delays(tracker: Tracker<Response>) {
  rates: List<Rate> = [0.1, 0.01]
  for rate in rates {
    for detection in tracker.detection_delays(rate, check_every: 1m, outcome_every: 1s) {
      promise = match detection.delay {
        :within(delay) => "fires within {delay / 1m} minutes"
        :may_never_fire => "may never fire"
      }

      Console.print("If {F64(rate * 100)}% fail, {detection.rule.name} {promise}.")
    }
  }
}

fn describe(forecast: Forecast, now: Moment) -> Text {
  match forecast {
    :overspent => "overspent"
    :runs_out(time) => "gone in {(time - now) / 1m} minutes at this pace"
    :lasts => "enough at this pace"
    :no_recent_traffic => "no recent traffic"
  }
}

fn main() {
  var tracker = Tracker<Response>.new(objective, judge)
  tracker.add_maintenance(upgrade)
  print_delays(tracker)
  Console.print("\nMaintenance starts at {upgrade.start}, and the incident at {incident.start}.")

  var firing = List<Text>(), now = day - 7 * 24h + 1s
  while now < day + 12h {
    tracker.record(respond(now), at: now, now: now)
    now += 1s
    if now.seconds() % 60 != 0 { continue }

    // A rule fires for as long as it burns, so it's the caller who notices a change.
    names = tracker.alerts(now).map(alert => alert.rule.name)
    if names == firing { continue }
    firing = names
    left = (tracker.budget(now).remaining_share * 100.0).to_fixed(0)
    Console.print(
      "{now} firing [{firing.join(", ")}], {left}% left, {describe(tracker.forecast(now), now)}"
    )
  }
}
