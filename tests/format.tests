import codec
import errorbudget { BadSnapshot }
import ./helpers { between, guarded, restored, time }

// The first version wrote this. Users hold bytes like it, so never replace it with newer ones.
const first_version: List<Text> = [
  "87c5026e0317324f7cb584cddee0fca2043603766b997de1a11e004d65d3f663061be072c90182d72910c702",
  "011e80b6ccd2f663061e00c315e4f663061be572c90182d72910c701001e00c315e4f66306a102241ff4611e",
  "000cef55f963061e00685b7ff8630641611b008793031e00c315e4f663061d00403d7f5b021b25cac8018859",
  "e2562bf3a16f",
]

fn first_snapshot() -> List<u8> {
  codec.from_hex(first_version.join("")) else panic("it's hex")
}

test "a snapshot from the first version is still read" {
  snapshot = first_snapshot()
  expect restored(guarded, [snapshot, snapshot], time(10m)) fails :duplicate_source("a")

  var tracker = restored(guarded, [snapshot], time(10m))
  early = tracker.budget(time(0s))
  expect (early.outcomes, early.failures, early.since) == (2, 1, time(5m - 30 * 24h))
  expect tracker.budget(time(10m)).outcomes == 3
  expect tracker.add_maintenance(between(20s, 30s)) fails :splits_bucket(_)
  expect tracker.record(:bad, time(2h), time(25h + 5m)) == :in_maintenance
  expect tracker.record(:bad, time(2h), time(25h + 5m + 1us)) fails :clock_jumped
}

test "a snapshot from the first version is saved again as the same bytes" {
  again = restored(guarded, [first_snapshot()], time(10m)).snapshot("a")
  expect again == first_snapshot() and again.size == 138
}

fn refusal_text(snapshots: [List<u8>]) -> Text {
  _ = restored(guarded, snapshots, time(10m)) catch BadSnapshot(reason) { return "{reason}" }
  panic("they were accepted")
}

test "a refusal's text gives the repeated source, or the place of the damage" {
  snapshot = first_snapshot()
  expect refusal_text([snapshot, snapshot]) == "source a has more than one snapshot in the list"
  expect refusal_text([snapshot, []]) == "the snapshot at place 1 is damaged, or isn't a snapshot"
}
