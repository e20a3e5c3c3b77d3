// What's saved of a game: its setup, its dice and the picks so far. No score is saved. A game is
// always rebuilt by playing its picks, so a saved one obeys the same rules as any other.
import json { Json }
import ./game { Game, Pick, Rolls, Seat, Slot }
import ./ring { Ring }
import ./rival { Rival }

// With no rival, two people share the screen.
pub data Record { ring: Ring, rival: Rival?, rolls: Rolls, picks: List<Pick> = [] }

pub Record is Json {
  is_saved = true
  version = 2
  fn upgrade(take old: RecordV1) -> Record {
    Record {
      ring: old.ring,
      rival: old.rival,
      rolls: old.rolls,
      picks: old.picks.map(slot => Pick(slot)),
    }
  }
}

// A game that was saved before there were nudges.
data RecordV1 { ring: Ring, rival: Rival?, rolls: Rolls, picks: List<Slot> = [] }
pub RecordV1 is Json

pub fn Record.replay(self) -> Game {
  claim every seat: Seat { result.hoop(seat).ring == @ring }
  claim result.has_rolls(@rolls)

  // A saved game comes back just as it was played, with its hoops and its nudges.
  claim identical(result, playing(@ring, @rolls, @picks))

  // Coming back to a game neither loses a pick, changes one nor adds one.
  claim if @is_legal() { result.has_picks(@picks) }

  var game = Game(@ring, @rolls)
  for at, pick in @picks {
    invariant every seat: Seat { game.hoop(seat).ring == @ring }
    invariant game.has_rolls(@rolls)
    invariant identical(game, playing(@ring, @rolls, @picks[..at]))
    invariant if @is_legal() { game.has_picks(@picks[..at]) }

    _ = game.pick(pick)
  }

  game
}

// What a new game becomes as these picks are tried on it, one after another.
spec fn playing(ring: Ring, rolls: Rolls, picks: [Pick]) -> Game {
  last = picks.last() else return Game(ring, rolls)
  after_trying(playing(ring, rolls, picks[..picks.size - 1]), last)
}

fn after_trying(take game: Game, pick: Pick) -> Game {
  _ = game.pick(pick)
  game
}

// There are at most 50 picks, none takes a die that has gone from its roll, and each nudge was one
// that its player could make.
spec fn Record.is_legal(self) -> Bool {
  @picks.size <= 50 and every later, pick in @picks {
    (pick.nudge is none or playing(@ring, @rolls, @picks[..later]).can_pick(pick))
      and every earlier in later - later % 5..later { @picks[earlier].slot != pick.slot }
  }
}

// Adds a pick that was chosen while looking at `seen`. If another tab has played since, the pick
// would go to the wrong player or the wrong game, so it's dropped.
pub fn Record.add_pick(edit self, pick: Pick, seen: Record) {
  claim if old self == seen {
    self == Record { ..seen, picks: @picks } and @picks == seen.picks + [pick]
  } else {
    self == old self
  }

  if self == seen { @picks.push(pick) }
}

pub fn Record.can_undo(self) -> Bool {
  claim result == has_pick_to_undo(@rival, @replay())

  @pick_to_undo() is not none
}

// Takes back the latest pick that a person made from this roll, with any reply. Like a pick, it's
// dropped if another tab has changed the game since `seen`.
pub fn Record.undo(edit self, seen: Record) {
  spec before = old self
  spec moves = before.replay().moves
  claim if before != seen or not has_pick_to_undo(@rival, before.replay()) {
    self == before
  } else {
    @replay().moves == moves[..moves_kept(@rival, moves.size)]
  }

  // The game goes back to one that it has been, with the same dice still to come.
  claim self == Record { ..before, picks: @picks }
  claim @picks.size <= before.picks.size and @picks == before.picks[..@picks.size]

  // Nobody gets to pick again from a roll once they've seen the next.
  claim @replay().roll_index() == before.replay().roll_index()

  // A rival is never given its turn again.
  claim if self != before and @rival is not none { @replay().turn() == :first }

  if self == seen and @pick_to_undo() is some(at) { @picks.truncate(at) }
}

// An undo takes back one move, or two if the last was a rival's.
spec fn moves_kept(rival: Rival?, made: Int) -> Int {
  if rival is not none and made % 2 == 0 { made - 2 } else { made - 1 }
}

// Whether a person has picked from the roll that's on the table.
spec fn has_pick_to_undo(rival: Rival?, game: Game) -> Bool {
  moves_kept(rival, game.moves.size) >= 5 * game.roll_index()
}

// Its place in `picks`. The game is played again to find it, since a saved pick may be illegal.
fn Record.pick_to_undo(self) -> Int? {
  claim @undo_goes_to(result, @replay())

  var game = Game(@ring, @rolls), latest: Int? = none
  for at, pick in @picks {
    invariant identical(game, playing(@ring, @rolls, @picks[..at]))
    invariant @undo_goes_to(latest, game)

    is_persons_turn = @rival is none or game.turn() == :first
    roll_index = game.roll_index()
    if game.pick(pick) and is_persons_turn { latest = at }
    if game.roll_index() != roll_index { latest = none }
  }

  latest
}

// Whether the picks before this place make just the moves that an undo keeps of this game.
spec fn Record.undo_goes_to(self, place: Int?, game: Game) -> Bool {
  at = place else return not has_pick_to_undo(@rival, game)
  0 <= at < @picks.size
    and has_pick_to_undo(@rival, game)
    and playing(@ring, @rolls, @picks[..at]).moves
      == game.moves[..moves_kept(@rival, game.moves.size)]
}

pub fn Record.name(self, seat: Seat) -> Text {
  match (@rival, seat) {
    (some(_), :first) => "You"
    (some(rival), :second) => rival.label
    (none, :first) => "Sun"
    (none, :second) => "Moon"
  }
}
