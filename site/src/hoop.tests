// On the classic ring, these wind 0, 5, 10, 2, 7, 0: a five-pointed star with five crossings.
const pentagram: List<Die> = [4, 4, 4, 4, 5]

test "crossings are at risk until the thread closes" {
  var hoop = wound([4, 4, 4, 4])
  expect (hoop.score(), hoop.at_risk()) == (0, 3)
  expect hoop.wind(5).outcome == :closes(11, 6)
  expect (hoop.score(), hoop.at_risk(), hoop.thread.start) == (11, 0, 1)
}

test "a star stays on the ring, to be crossed" {
  step = wound(pentagram).preview(6)
  expect step.strand == Strand { from: 1, to: 8 }
  expect step.crossed.map(strand => (strand.from, strand.to)) == [(0, 5), (5, 10), (10, 2), (7, 0)]
}

test "a snap loses the open thread and nothing else" {
  // The second thread goes from 1 to 8, and then straight back to its start.
  var hoop = wound(pentagram + [6])
  expect hoop.wind(5).outcome == :snaps(4)
  expect (hoop.score(), hoop.at_risk(), hoop.thread.start) == (11, 0, 2)
  expect hoop.strands == wound(pentagram).strands
}

test "repeating a star's strand snaps the thread too" {
  expect wound(pentagram + [3]).preview(4).outcome == :snaps(2)
}

test "a strand that came off in a snap can be wound again" {
  // The strand from 0 to 7 snaps, and the next thread goes 1, 7, 0.
  expect wound([6, 5, 5]).preview(5).outcome == :winds
}

test "a thread may visit a peg twice, and pass over its start" {
  hoop = wound([1, 3, 3, 4])
  expect hoop.thread.strands.map(strand => strand.to) == [2, 6, 10, 2]
}

test "a larger star has a larger bonus, up to eight strands" {
  expect [3, 4, 5, 6, 7, 8, 20].map(star_bonus) == [1, 3, 6, 10, 15, 21, 21]
  expect wound([3, 3, 4]).score() == 1
  expect wound([1, 1, 1, 1, 1, 2]).score() == 10
}

test "starting pegs go all the way around the ring" {
  var hoop = Hoop(:tight)
  for _ in 0..9 {
    _ = hoop.wind(3)
    expect hoop.wind(4).outcome == :snaps(0)
  }

  expect hoop.thread.start == 0
}
