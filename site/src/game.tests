import ./helpers/sample_games { one_to_six, played }

test "each player winds the die that they picked on their own hoop" {
  var game = played(one_to_six, 0)
  expect game.pick(Pick(5)) and game.pick(Pick(0))
  expect game.hoop(:first).thread.tip() == 7
  expect game.hoop(:second).thread.tip() == 2
  expect game.free_slots() == [1, 2, 3, 4]
}

test "a die can't be taken twice" {
  var game = played(one_to_six, 1)
  expect game.preview(Pick(0)) is none
  expect not game.pick(Pick(0))
  expect game.turn() == :second
}

test "five picks bring a new roll, which the other player opens" {
  game = played([[1, 1, 1, 1, 1, 1], [1, 2, 3, 4, 5, 6]], 5)
  expect game.roll() == [1, 2, 3, 4, 5, 6]
  expect game.free_slots().size == 6
  expect game.turn() == :second
  expect (game.picks_left_for(:first), game.picks_left_for(:second)) == (22, 23)
}

test "the game ends after 25 picks each, and open threads score nothing" {
  // Thirteen 1s close a star with 13 crossings. The other twelve picks snap at once.
  var game = played([[1, 1, 1, 1, 1, 2]], 49)
  expect game.pick(Pick(5))
  expect game.is_over() and game.turn() is none and not game.pick(Pick(4))
  expect (game.hoop(:first).score(), game.hoop(:second).score()) == (34, 34)
  expect game.hoop(:second).at_risk() == 2
  expect game.leader() is none
}

test "the leader is whoever has banked more" {
  expect played([[3, 1, 3, 1, 4, 6]], 5).leader() == :first
  expect played([[1, 3, 1, 3, 1, 6], [4, 1, 1, 1, 1, 1]], 6).leader() == :second
}

fn held(game: Game) -> List<Int> { Seat.all.map(seat => Int(game.nudges(seat))) }

test "a nudge winds the next number, and leaves the other dice and the other player alone" {
  (nudge, peg) = each((Nudge.up, 6), (Nudge.down, 4))
  var game = played(one_to_six, 0)
  expect held(game) == [3, 3]
  expect game.pick(Pick(3, nudge: nudge))
  expect game.hoop(:first).thread.tip() == peg and held(game) == [2, 3]
  expect game.free_slots().map(slot => game.roll()[slot]) == [1, 2, 3, 5, 6]
}

test "a nudge never goes past 1 or 6" {
  var game = played(one_to_six, 0)
  expect not game.pick(each(Pick(0, nudge: :down), Pick(5, nudge: :up)))
  expect game.moves.is_empty() and held(game) == [3, 3]
}

test "a player who has spent three nudges can't nudge, though the other can" {
  var game = played([[3; 6]], 0)
  for slot in 0..5 {
    expect game.pick(if slot % 2 == 0 { Pick(slot, nudge: :up) } else { Pick(slot) })
  }

  expect game.pick(Pick(0, nudge: :down)) and held(game) == [0, 2]
  expect not game.pick(Pick(1, nudge: each(Nudge.all)))
  expect game.pick(Pick(1))
}

test "only an unnudged snap gives a nudge back, and never a fourth" {
  // Each of these winds a 5, and then a 6 straight back along it.
  (out, back, left) = each(
    (Pick(3, nudge: :up), Pick(5), 3),
    (Pick(3, nudge: :up), Pick(4, nudge: :up), 1),
    (Pick(4), Pick(5), 3),
  )
  var game = played(one_to_six, 0)
  expect game.pick(out) and game.pick(Pick(0, nudge: :up)) and game.pick(back)
  expect game.hoop(:first).snapped.size == 1 and held(game) == [left, 2]
}

test "leftover nudges score nothing" {
  var game = played([[1, 1, 1, 1, 1, 2]], 49)
  expect game.pick(Pick(4, nudge: :up))
  expect held(game) == [3, 2] and game.leader() is none
}
