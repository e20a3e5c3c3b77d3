test "pegs go clockwise from the top" {
  expect peg_point(:tight, 0) == Point { x: 0.0, y: -100.0 }
  expect peg_point(:tight, 3) == Point { x: 86.6, y: 50.0 }
  expect peg_point(:tight, 6, radius: 10.0) == Point { x: -8.7, y: 5.0 }
}

test "a crossing is marked where the strands meet" {
  // The first strand is level, 150 below the top peg, and the second leans by 10 degrees.
  point = crossing_point(:tight, Strand { from: 3, to: 6 }, Strand { from: 0, to: 4 })
  expect point == Point { x: 26.4, y: 50.0 }
}

test "a path follows its strands" {
  strands = [Strand { from: 0, to: 3 }, Strand { from: 3, to: 6 }]
  expect path_along(:tight, strands) == "M0.0,-100.0 L86.6,50.0 L-86.6,50.0"
  expect path_along(:tight, []) == ""
}
