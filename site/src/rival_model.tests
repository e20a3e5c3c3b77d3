// Compares the rivals with a slow, plain model of what README.md says of them. The model tries each
// line of play on a copy of the real game, so it never works out for itself whose turn it is, how
// many picks they have, or where the roll ends. Its numbers are its own, and not the rivals' table.
import random
import ./game { Game, Pick, Rolls, Seat, Slot }
import ./helpers { seeded_rolls }
import ./ring { Ring }
import ./rival { Rival }

fn value(game: Game, seat: Seat) -> Int {
  hoop = game.hoop(seat)
  open_point = [0, 2, 4].get(game.picks_left_for(seat)) else 6
  10 * hoop.score() + open_point * (hoop.at_risk() + hoop.thread.bonus())
}

// What the picker gains by this die, and how far the opponent can then get ahead in the same roll.
fn try_pick(game: Game, slot: Slot, more_picks: Int) -> (Int, Int) {
  seat = game.turn() else panic("the game is over")
  var next = copy game
  _ = next.pick(Pick(slot))
  gain = value(next, seat) - value(game, seat)
  if more_picks == 0 or next.roll_index() != game.roll_index() { return (gain, 0) }

  replies = next.free_slots().map(reply => try_pick(next, reply, more_picks - 1))
  (gain, replies.map(((theirs, ours)) => theirs - ours).max() else 0)
}

fn model_choice(rival: Rival, game: Game) -> Slot? {
  (more_picks, own_weight) = match rival {
    :bobbin => (1, 10)
    :tassel => (2, 1)
    :arachne => (game.picks_left(), 1)
  }

  slots = game.free_slots()
  weights = slots
    .map(slot => try_pick(game, slot, more_picks))
    .map(((gain, reply)) => own_weight * gain - reply)
  slots[try weights.find(try weights.max())]
}

test "each rival agrees with the model at every pick of whole games, on every ring" {
  set_time_limit(120s)
  (rival, ring) = (each(Rival.all), each(Ring.all))
  for seed in 0..8 {
    var game = Game(ring, seeded_rolls(seed))
    while rival.choose(game) is some(slot) {
      expect model_choice(rival, game) == slot
      _ = game.pick(Pick(slot))
    }

    expect game.moves.size == 50
  }
}

type PickCount = Int where 0 <= it <= 50

test "a rival agrees with the model after careless play" (
  rival: Rival,
  ring: Ring,
  rolls: Rolls,
  picks: PickCount,
  seed: u16,
) {
  var game = Game(ring, rolls), rng = random.new(seed)
  while game.moves.size < picks { _ = game.pick(Pick(rng.below(6))) }
  expect rival.choose(game) == model_choice(rival, game)
}
