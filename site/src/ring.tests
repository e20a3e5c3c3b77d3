fn strand(from: Peg, to: Peg) -> Strand { Strand { from, to } }

test "a die is the number of pegs that the thread passes over" {
  expect Ring.classic.landing(0, 1) == 2
  expect Ring.classic.landing(0, 6) == 7
  expect Ring.classic.landing(10, 2) == 0
  expect Ring.tight.landing(8, 6) == 6
  expect Ring.wide.landing(10, 5) == 16
}

test "strands cross when their pegs alternate" {
  expect strand(0, 5).crosses(strand(2, 7))
  expect strand(11, 3).crosses(strand(0, 5))
  expect not strand(0, 7).crosses(strand(2, 5))
  expect not strand(0, 2).crosses(strand(3, 5))
}

test "strands that share a peg don't cross" {
  expect not strand(0, 5).crosses(strand(5, 9))
  expect not strand(0, 5).crosses(strand(0, 3))
  expect not strand(0, 5).crosses(strand(5, 0))
}

test "a strand is a repeat in either direction" {
  expect strand(0, 7).repeats(strand(0, 7))
  expect strand(0, 7).repeats(strand(7, 0))
  expect not strand(0, 7).repeats(strand(0, 6))
}
