// Compares the hints with what happens when the dice are really taken.
import ./game { Pick }
import ./helpers/sample_games { seeded_record }
import ./ring { Ring }

// What the waiting player could do in this roll, if this die were taken first.
fn replies_to(game: Game, slot: Slot, may_nudge: Bool = true) -> List<Step> {
  var next = copy game
  _ = next.pick(Pick(slot))
  if next.roll_index() != game.roll_index() { return [] }
  next.legal_picks()
    .filter(reply => may_nudge or reply.nudge is none)
    .filter_map(reply => next.preview(reply))
}

fn most_banked(steps: [Step]) -> Int? {
  steps
    .filter_map(step => if step.outcome is :closes(banked, _) { some(banked) } else { none })
    .max()
}

// The game before each pick, in ten whole games.
fn positions(ring: Ring) -> List<Game> {
  var games = List<Game>()
  for seed in 0..10 {
    record = seeded_record(ring, seed)
    var game = Game(ring, record.rolls)
    for pick in record.picks {
      games.push(game)
      _ = game.pick(pick)
    }
  }

  games
}

test "a die blocks exactly when taking it stops a star that another die would allow" {
  var blocks = 0
  for game in positions(each(Ring.all)) {
    threat = most_banked(game.free_slots().flat_map(slot => replies_to(game, slot)))
    for slot in game.free_slots() {
      stopped = if most_banked(replies_to(game, slot)) is none { threat } else { none }
      expect points_blocked(game, slot) == stopped
      if stopped is not none { blocks += 1 }
    }
  }

  expect blocks > 10
}

test "each player is shown every move that they could make next in this roll, once" {
  chosen = each(none, some(Nudge.down), some(Nudge.up))
  for game in positions(each(Ring.all)) {
    for seat in Seat.all {
      nudge = if game.turn() == seat { chosen } else { none }
      possible = if game.turn() == seat {
        game.free_slots().filter_map(slot => game.preview(Pick { slot, nudge }))
      } else {
        game.free_slots().flat_map(slot => replies_to(game, slot, may_nudge: false))
      }

      shown = options(game, seat, chosen)
      expect possible.all(step => shown.count(option => option.step == step) == 1)
      for option in shown {
        expect possible.has(option.step) and game.is_free(option.slot)
        expect game.roll()[option.slot] + (nudge?.shift else 0) == option.step.die
      }
    }
  }
}
