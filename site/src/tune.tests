import ./hoop { wound }

test "a move is a pluck and a chime for each crossing, then a chord for a star" {
  expect notes_for(wound([4, 4, 4]).preview(4)).map(note => note.degree) == [2, 10, 11]
  expect notes_for(wound([4, 4, 4, 4]).preview(5)).size == 8
  expect notes_for(wound([6]).preview(5)).map(note => note.goes_slack) == [true]
}

test "five degrees make an octave" {
  expect Note { degree: 5, length: 1.0, volume: 1.0 }.frequency() == 392.0
}
