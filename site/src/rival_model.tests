// Compares the rivals with a slow, plain model of what README.md says of them. The model tries each
// line of play on a copy of the real game, so it never works out for itself whose turn it is, how
// many picks they have, or where the roll ends. Its numbers are its own, and not the rivals' table.
import random
import ./game { Game, Pick, Rolls, Seat }
import ./helpers/sample_games { seeded_rolls }
import ./nudge { Nudge }
import ./ring { Ring }
import ./rival { Rival }

fn value(game: Game, seat: Seat) -> Int {
  hoop = game.hoop(seat)
  open_point = [0, 2, 4].get(game.picks_left_for(seat)) else 6
  nudge = [0, 10, 20, 30, 40, 50].get(game.picks_left_for(seat)) else 60
  10 * hoop.score()
    + open_point * (hoop.at_risk() + hoop.thread.bonus())
    + nudge * game.nudges(seat)
}

// Every pick that the game accepts, in the order that a rival prefers them.
fn possible_picks(game: Game) -> List<Pick> {
  var picks = List.filled_by(6, slot => Pick(slot))
  for slot in 0..6 { picks += [Pick(slot, nudge: :down), Pick(slot, nudge: :up)] }
  picks.filter(pick => game.can_pick(pick))
}

// What the picker gains by this pick, and how far the opponent can then get ahead in the same roll.
fn try_pick(game: Game, pick: Pick, more_picks: Int) -> (Int, Int) {
  seat = game.turn() else panic("the game is over")
  var next = copy game
  _ = next.pick(pick)
  gain = value(next, seat) - value(game, seat)
  if more_picks == 0 or next.roll_index() != game.roll_index() { return (gain, 0) }

  // To save time, only the first of the free dice that show a number is tried.
  (roll, free) = (next.roll(), next.free_slots())
  replies = possible_picks(next)
    .filter(reply => free.first_where(slot => roll[slot] == roll[reply.slot]) == reply.slot)
    .map(reply => try_pick(next, reply, more_picks - 1))
  (gain, replies.map(((theirs, ours)) => theirs - ours).max() else 0)
}

fn model_choice(rival: Rival, game: Game) -> Pick? {
  (more_picks, own_weight) = match rival {
    :bobbin => (1, 10)
    :tassel => (2, 1)
    :arachne => (game.picks_left(), 1)
  }

  picks = possible_picks(game)
  weights = picks
    .map(pick => try_pick(game, pick, more_picks))
    .map(((gain, reply)) => own_weight * gain - reply)
  picks[try weights.find(try weights.max())]
}

test "each rival agrees with the model at every pick of whole games, on every ring" {
  set_time_limit(120s)
  (rival, ring) = (each(Rival.all), each(Ring.all))
  for seed in 0..8 {
    var game = Game(ring, seeded_rolls(seed))
    while rival.choose(game) is some(pick) {
      expect model_choice(rival, game) == pick
      _ = game.pick(pick)
    }

    expect game.moves.size == 50
  }
}

type PickCount = Int where 0 <= it <= 50

test "a rival agrees with the model after careless play" (
  rival: Rival,
  ring: Ring,
  rolls: Rolls,
  picks: PickCount,
  seed: u16,
) {
  set_time_limit(120s)
  var game = Game(ring, rolls), rng = random.new(seed)
  nudges: List<Nudge?> = [none, none, none, none, none, none, :down, :up]
  while game.moves.size < picks {
    _ = game.pick(Pick(rng.below(6), nudge: nudges[rng.below(8)]))
  }

  expect rival.choose(game) == model_choice(rival, game)
}
