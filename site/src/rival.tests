import ./game { Roll, Seat }
import ./helpers/sample_games { drafted, played, seeded_rolls }
import ./hoop { wound }

// The die that a rival takes, or none if it nudges one.
fn chosen_die(rival: Rival, game: Game) -> Die? {
  pick = try rival.choose(game)
  if pick.nudge is none { game.roll()[pick.slot] } else { none }
}

test "a rival closes a star that's worth closing" {
  // The second player has wound four 4s, and a 5 finishes the pentagram.
  game = played([[1, 4, 1, 4, 1, 1], [4, 1, 4, 1, 1, 5]], 9)
  expect chosen_die(each(Rival.all), game) == 5
}

test "a rival with nothing to gain takes the die that would close your star" {
  // The first player is on peg 8, and needs the 4. The rival's second strand can't cross anything.
  game = played([[3, 1, 3, 2, 4, 2]], 3)
  expect chosen_die(each(Rival.all), game) == 4
}

test "a wary rival gives up its own star to stop a larger one, and a gentle one doesn't" {
  // The first player needs the 5 for 11 points, and the rival needs a 6 for 3 points.
  game = played([[4, 1, 4, 1, 4, 1], [1, 4, 6, 5, 1, 1]], 7)
  expect chosen_die(:bobbin, game) == 6
  expect chosen_die(:tassel, game) == 5
}

test "a rival avoids a snap that would cost it points" {
  // The rival has wound 0, 5, 10, 4 for one crossing, and a 5 would take it back to 10.
  game = played([[1, 4, 1, 4, 1, 1], [6, 1, 5, 1, 5, 1]], 7)
  expect chosen_die(each(Rival.all), game) == 1
}

test "a rival doesn't block with a roll's last pick, since nobody gets the sixth die" {
  // The first player needs a 2 for 10 points. For the rival, a 2 crosses nothing, and a 6
  // crosses 3.
  game = played([[1, 4, 1, 4, 1, 1], [4, 1, 4, 1, 2, 6]], 9)
  expect chosen_die(each(Rival.all), game) == 6
}

test "only Arachne plans for a roll's fifth pick" {
  // Whoever opens can be sure of three 4s, and the third crosses the first. Nothing scores sooner.
  game = played([[1, 4, 4, 4, 4, 4]], 0)
  expect Rival.all.map(rival => chosen_die(rival, game)) == [1, 1, 4]
}

test "a rival passes up a triangle early in a game, and settles for it near the end" {
  // The rival has wound two 4s. A third would cross the first, and a 2 would close for 1 point.
  position: List<Roll> = [[1, 4, 1, 4, 1, 1], [4, 4, 4, 2, 2, 2]]
  expect chosen_die(:bobbin, played(position, 5)) == 4

  // These snap every thread at its second strand, which leaves both hoops bare.
  idle: List<Roll> = [
    [6, 6, 5, 5, 6, 1],
    [6, 5, 5, 6, 6, 1],
    [5, 5, 6, 6, 5, 1],
    [5, 6, 6, 5, 5, 1],
  ]
  expect chosen_die(:bobbin, played(idle + idle + position, 45)) == 2
}

test "an open thread is worth less to a rival as its picks run out" {
  // The thread has three crossings, and is long enough for a bonus of three.
  side = Side { hoop: wound([4, 4, 4, 4]), nudges: 0 }
  expect [20, 3, 1, 0].map(picks_left => side.worth(picks_left)) == [36, 36, 12, 0]
}

test "a held nudge is worth 10 for each pick that's left, up to 60" {
  side = Side { hoop: wound([]), nudges: 2 }
  expect [20, 6, 5, 1, 0].map(picks_left => side.worth(picks_left)) == [120, 120, 100, 20, 0]
}

test "a rival spends a nudge on a large star" {
  var game = drafted([1; 10], [4; 9], [1, 5]).replay()
  expect each(Rival.all).choose(game) == Pick(5, nudge: :up)
  expect game.pick(Pick(5, nudge: :up)) and game.hoop(:second).score() == 50
}

test "a rival keeps its nudges, though one would close a small star" {
  game = drafted([1; 5], [4; 4], [1, 6]).replay()
  expect game.preview(Pick(5, nudge: :down))?.outcome == :closes(11, 6)
  expect chosen_die(each(Rival.all), game) == 6
}

test "a rival takes a die that you could nudge to close, but only if you hold a nudge" {
  rival = each(Rival.all)
  expect rival.choose(drafted([4; 9], [1; 8], [1, 1, 4, 5]).replay()) == Pick(5)
  expect rival.choose(drafted([4; 9], [1; 8], [1, 1, 4, 5], nudged: [0, 2, 4]).replay()) == Pick(2)
}

test "of picks that weigh the same, a rival prefers no nudge, then the first die, then −1" {
  // With the game's last pick, a nudge costs nothing. Every thread so far has snapped at its second
  // strand, and the rival's last one closes with a 5.
  (rival, snapping) = (each(Rival.all), List.filled_by(25, i => Die(6 - i % 2)))
  pentagram = snapping[..20] + [4, 4, 4, 4]
  expect rival.choose(drafted(snapping, pentagram, [4, 5]).replay()) == Pick(5)
  expect rival.choose(drafted(snapping, pentagram, [4, 6]).replay()) == Pick(4, nudge: :up)
  expect rival.choose(drafted(snapping, pentagram, [6, 4]).replay()) == Pick(4, nudge: :down)
  expect drafted(snapping, pentagram, [3, 1]).replay().legal_picks()
    == [Pick(4), Pick(5), Pick(4, nudge: :down), Pick(4, nudge: :up), Pick(5, nudge: :up)]
}

// Plays two hundred sets of dice from both seats.
fn wins_in_400(rival: Rival, opponent: Rival) -> Int {
  var wins = 0
  for seed in 0..200 {
    for seat in Seat.all {
      var game = Game(:classic, seeded_rolls(seed))
      while (if game.turn() == seat { rival } else { opponent }).choose(game) is some(pick) {
        _ = game.pick(pick)
      }

      if game.leader() == seat { wins += 1 }
    }
  }

  wins
}

test "each rival usually beats the one before it" {
  set_time_limit(120s)
  expect wins_in_400(:tassel, :bobbin) > 220
  expect wins_in_400(:arachne, :tassel) > 220
}
