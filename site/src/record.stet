// What's saved of a game: its setup, its dice and the picks so far. No score is saved. A game is
// always rebuilt by playing its picks, so a saved one obeys the same rules as any other.
import json { Json }
import ./game { Game, Rolls, Seat, Slot }
import ./ring { Ring }
import ./rival { Rival }

// With no rival, two people share the screen.
pub data Record { ring: Ring, rival: Rival?, rolls: Rolls, picks: List<Slot> = [] }
pub Record is Json

pub fn Record.replay(self) -> Game {
  claim every seat: Seat { result.hoop(seat).ring == @ring }

  var game = Game(@ring, @rolls)
  for slot in @picks {
    invariant every seat: Seat { game.hoop(seat).ring == @ring }

    _ = game.pick(slot)
  }

  game
}

// Adds a pick that was chosen while looking at `seen`. If another tab has played since, the pick
// would go to the wrong player or the wrong game, so it's dropped.
pub fn Record.add_pick(edit self, slot: Slot, seen: Record) {
  claim if old self == seen {
    self == Record { ..seen, picks: @picks } and @picks == seen.picks + [slot]
  } else {
    self == old self
  }

  if self == seen { @picks.push(slot) }
}

pub fn Record.name(self, seat: Seat) -> Text {
  match (@rival, seat) {
    (some(_), :first) => "You"
    (some(rival), :second) => rival.label
    (none, :first) => "Sun"
    (none, :second) => "Moon"
  }
}
