#!/bin/sh
# Releases README.md's examples in a new project, and then a program that makes every call. An
# importer repeats some proofs without proofs/found/, so one that only just passes here can stop its
# release. Run this from the top.
set -eu
package=$PWD
work=$(mktemp -d)
trap 'rm -rf "$work"' EXIT

mkdir "$work/errorbudget"
cp -R ./*.stet laws "$work/errorbudget"
cd "$work"
stet new app tool empty
cd app
stet add ../errorbudget local/errorbudget
rm -f src/main.tests

# Takes all that the program should print.
release_prints() {
  stet release
  out/main > output
  printf '%s\n' "$1" | diff - output
}

# Takes a language and a number, and prints that block of README.md.
block() {
  awk -v fence='```'"$1" -v wanted="$2" \
    '/^```/ { inside = $0 == fence && ++seen == wanted; next } inside' "$package/README.md"
}

# Each example is followed by a block of text, which is what it prints.
examples=$(grep -c '^```stet$' "$package/README.md")
for number in $(seq "$examples"); do
  block stet "$number" > src/main.stet
  stet prove --fresh
  stet prove deps --fresh
  release_prints "$(block text "$number")"
done

# A release checks a Tracker's methods again for each outcome type, but only those that it reaches.
# So this program calls them all, and makes the strictest demands that the package can meet.
cat > src/main.stet <<'END'
must only panic explicitly
must terminate
must be proved

import local/errorbudget { Detection, Interval, Objective, Rule, Tracker, Verdict }

data Parcel { carrier: Text, late_by: Duration }

fn judge(parcel: Parcel) -> Verdict { if parcel.late_by > 0s { :bad } else { :good } }

const objective = Objective {
  permitted: 0.01,
  period: 30 * 24h,
  rules: [Rule { name: "page", long: 1h, short: 5m, threshold: 2 }],
  max_pause: 24h,
}

// An importer's own claim can ask for the ideal delays, by a gap of 0s.
fn ideal_delays(tracker: Tracker<Parcel>) -> List<Detection> {
  claim tracker.are_worst_delays(result, 0.5, 1m, 0s)

  tracker.ideal_detection_delays(0.5, check_every: 1m)
}

fn main() {
  now = Clock.now()
  var depot = Tracker<Parcel>.new(objective, judge)
  depot.confirm_time(now)
  depot.add_maintenance(Interval { start: now + 1h, end: now + 2h })
  depot.record(Parcel { carrier: "van", late_by: 1h }, at: now - 2m, now: now)

  tracker = Tracker<Parcel>.restore(objective, judge, [depot.snapshot("depot")], now)
  late = tracker.budget(now).failures
  firing = tracker.alerts(now).size
  delays = tracker.detection_delays(0.5, check_every: 1m, outcome_every: 1s)
    + ideal_delays(tracker)

  Console.print("{late} late, {firing} firing, {delays.size} delays, {tracker.forecast(now)}")
}
END

for call in $(sed -n 's/^pub fn Tracker\.\([a-z_]*\).*/\1/p' "$package/errorbudget.stet"); do
  grep -qF ".$call(" src/main.stet || { echo "the program above has to call $call"; exit 1; }
done

release_prints '1 late, 1 firing, 2 delays, overspent'
