import ./game { Roll, Seat }
import ./helpers { played, seeded_rolls }
import ./hoop { wound }

fn chosen_die(rival: Rival, game: Game) -> Die? { game.roll()[try rival.choose(game)] }

test "a rival closes a star that's worth closing" {
  // The second player has wound four 4s, and a 5 finishes the pentagram.
  game = played([[1, 4, 1, 4, 1, 1], [4, 1, 4, 1, 1, 5]], 9)
  expect chosen_die(each(Rival.all), game) == 5
}

test "a rival with nothing to gain takes the die that would close your star" {
  // The first player is on peg 8, and needs the 4. The rival's second strand can't cross anything.
  game = played([[3, 1, 3, 2, 4, 2]], 3)
  expect chosen_die(each(Rival.all), game) == 4
}

test "a wary rival gives up its own star to stop a larger one, and a gentle one doesn't" {
  // The first player needs the 5 for 11 points, and the rival needs a 6 for 3 points.
  game = played([[4, 1, 4, 1, 4, 1], [1, 4, 6, 5, 1, 1]], 7)
  expect chosen_die(:bobbin, game) == 6
  expect chosen_die(:tassel, game) == 5
}

test "a rival avoids a snap that would cost it points" {
  // The rival has wound 0, 5, 10, 4 for one crossing, and a 5 would take it back to 10.
  game = played([[1, 4, 1, 4, 1, 1], [6, 1, 5, 1, 5, 1]], 7)
  expect chosen_die(each(Rival.all), game) == 1
}

test "a rival doesn't block with a roll's last pick, since nobody gets the sixth die" {
  // The first player needs a 2 for 10 points. For the rival, a 2 crosses nothing, and a 6
  // crosses 3.
  game = played([[1, 4, 1, 4, 1, 1], [4, 1, 4, 1, 2, 6]], 9)
  expect chosen_die(each(Rival.all), game) == 6
}

test "only Arachne plans for a roll's fifth pick" {
  // Whoever opens can be sure of three 4s, and the third crosses the first. Nothing scores sooner.
  game = played([[1, 4, 4, 4, 4, 4]], 0)
  expect Rival.all.map(rival => chosen_die(rival, game)) == [1, 1, 4]
}

test "a rival passes up a triangle early in a game, and settles for it near the end" {
  // The rival has wound two 4s. A third would cross the first, and a 2 would close for 1 point.
  position: List<Roll> = [[1, 4, 1, 4, 1, 1], [4, 4, 4, 2, 2, 2]]
  expect chosen_die(:bobbin, played(position, 5)) == 4

  // These snap every thread at its second strand, which leaves both hoops bare.
  idle: List<Roll> = [
    [6, 6, 5, 5, 6, 1],
    [6, 5, 5, 6, 6, 1],
    [5, 5, 6, 6, 5, 1],
    [5, 6, 6, 5, 5, 1],
  ]
  expect chosen_die(:bobbin, played(idle + idle + position, 45)) == 2
}

test "an open thread is worth less to a rival as its picks run out" {
  // The thread has three crossings, and is long enough for a bonus of three.
  hoop = wound([4, 4, 4, 4])
  expect [20, 3, 1, 0].map(picks_left => worth(hoop, picks_left)) == [36, 36, 12, 0]
}

// Plays two hundred sets of dice from both seats.
fn wins_in_400(rival: Rival, opponent: Rival) -> Int {
  var wins = 0
  for seed in 0..200 {
    for seat in Seat.all {
      var game = Game(:classic, seeded_rolls(seed))
      while (if game.turn() == seat { rival } else { opponent }).choose(game) is some(slot) {
        _ = game.pick(Pick(slot))
      }

      if game.leader() == seat { wins += 1 }
    }
  }

  wins
}

test "each rival usually beats the one before it" {
  set_time_limit(120s)
  expect wins_in_400(:tassel, :bobbin) > 220
  expect wins_in_400(:arachne, :tassel) > 220
}
