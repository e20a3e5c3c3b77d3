import ./helpers { rolls_from }

fn record_with(picks: [Slot]) -> Record {
  Record { ring: :classic, rival: none, rolls: rolls_from([[1, 2, 3, 4, 5, 6]]), picks }
}

test "a saved pick that breaks the rules is ignored" {
  expect record_with([2, 2, 3]).replay().moves.map(move => move.pick.slot) == [2, 3]
}

test "when two tabs pick for the same turn, only the first counts" {
  seen = record_with([0])
  var record = record_with([0])
  record.add_pick(1, seen)
  record.add_pick(2, seen)
  expect record.picks == [0, 1]
}
