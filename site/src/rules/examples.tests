import ./faults
import ./grouping { Grouping }

test "each example shows what it says that it does" {
  expect faults.jams(Example.no_overlap.sequence()).is_empty()
  expect faults.jams(Example.station.sequence())[0].stroke.step > 0
  expect Grouping.propose(Example.three_groups.sequence()).count() == 3
  expect not faults.false_starts(Example.false_start.sequence()).is_empty()
  for example in Example.all { expect example.sequence().tools() == example.tools }
}
