import errorbudget { InvalidObjective, Objective, Rule }
import ./helpers { page, restored, time, tracker_for, web }

const note = Rule { ..page, name: "note" }

fn needing(min_failures: Int) -> Objective {
  Objective { ..web, rules: [Rule { ..page, min_failures }] }
}

test "a minimum is 1 unless it's set, and may be anything from there up" {
  expect page.min_failures == 1
  expect tracker_for(needing(each(1, 3, Int.max_value()))) succeeds
  expect tracker_for(needing(each(0, -1, Int.min_value()))) fails :bad_min_failures("page")
}

const two_bad_minimums = Objective {
  ..web,
  rules: [Rule { ..page, min_failures: 0 }, Rule { ..note, min_failures: -1 }],
}

test "the first rule with a bad minimum is named, for a new tracker and for a restore" {
  expect tracker_for(two_bad_minimums) fails :bad_min_failures("page")
  snapshot = tracker_for(web).snapshot("a")
  expect restored(two_bad_minimums, [snapshot], time(0s)) fails :bad_min_failures("page")

  only_second = Objective { ..web, rules: [page, Rule { ..note, min_failures: 0 }] }
  expect tracker_for(only_second) fails :bad_min_failures("note")
}

test "every other reason to reject an objective comes before a bad minimum" {
  var too_low = copy two_bad_minimums
  too_low.rules[1].threshold = 0.5
  expect tracker_for(too_low) fails :threshold_too_low("note")
  expect tracker_for(Objective { ..two_bad_minimums, lateness: 30s }) fails :bad_lateness
  expect tracker_for(Objective { ..two_bad_minimums, max_pause: 0s }) fails :bad_max_pause
}

expect "{InvalidObjective.bad_min_failures("page")}"
  == "rule page: min_failures has to be 1 or more"
