import ./helpers { played }

test "each player winds the die that they picked on their own hoop" {
  var game = played([[1, 2, 3, 4, 5, 6]], 0)
  expect game.pick(5) and game.pick(0)
  expect game.hoop(:first).thread.tip() == 7
  expect game.hoop(:second).thread.tip() == 2
  expect game.free_slots() == [1, 2, 3, 4]
}

test "a die can't be taken twice" {
  var game = played([[1, 2, 3, 4, 5, 6]], 1)
  expect game.preview(0) is none
  expect not game.pick(0)
  expect game.turn() == :second
}

test "five picks bring a new roll, which the other player opens" {
  game = played([[1, 1, 1, 1, 1, 1], [1, 2, 3, 4, 5, 6]], 5)
  expect game.roll() == [1, 2, 3, 4, 5, 6]
  expect game.free_slots().size == 6
  expect game.turn() == :second
  expect (game.picks_left_for(:first), game.picks_left_for(:second)) == (22, 23)
}

test "the game ends after 25 picks each, and open threads score nothing" {
  // Thirteen 1s close a star with 13 crossings. The other twelve picks snap at once.
  var game = played([[1, 1, 1, 1, 1, 2]], 49)
  expect game.pick(5)
  expect game.is_over() and game.turn() is none and not game.pick(4)
  expect (game.hoop(:first).score(), game.hoop(:second).score()) == (34, 34)
  expect game.hoop(:second).at_risk() == 2
  expect game.leader() is none
}

test "the leader is whoever has banked more" {
  expect played([[3, 1, 3, 1, 4, 6]], 5).leader() == :first
  expect played([[1, 3, 1, 3, 1, 6], [4, 1, 1, 1, 1, 1]], 6).leader() == :second
}
