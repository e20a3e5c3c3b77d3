// The computer's players. Each weighs what a die gains for it against what the dice that it leaves
// would gain for its opponent. None of them sees past the roll that's on the table.
import json { Json }
import ./game { Game, Seat, Slot, dice_per_roll, picks_per_roll }
import ./hoop { Hoop }
import ./ring { Die }

// `foresight` is how many picks a rival looks at, counting its own. `wariness` is how much the
// opponent's gain counts against its own, as a percentage.
pub table Rival | label: Str | foresight: Int | wariness: Int {
  bobbin        | "Bobbin"   | 2              | 10
  tassel        | "Tassel"   | 3              | 100
  arachne       | "Arachne"  | 5              | 100
}

pub Rival is Json

// What the player who is about to pick can see.
data Position { mine: Hoop, theirs: Hoop, dice: List<Die>, picks_left: Int }

pub fn Rival.choose(self, game: Game) -> Slot? {
  claim (result is none) == game.free_slots().is_empty()
  claim if result is some(slot) { game.can_pick(slot) }

  (slots, roll) = (game.free_slots(), game.roll())
  seat = try game.turn()
  position = Position {
    mine: game.hoop(seat),
    theirs: game.hoop(seat.other()),
    dice: slots.map(slot => roll[slot]),
    picks_left: game.picks_left(),
  }

  slots.max_by(slot => {
    (gain, reply) = position.weigh(roll[slot], @foresight)
    gain * 100 - reply * @wariness
  })
}

// A game holds all ten of its rolls from the start, but a rival doesn't peek.
pub proof fn later_rolls_are_ignored(rival: Rival, one: Game, other: Game) {
  require one.differs_only_in_later_rolls(other)
  claim rival.choose(one) == rival.choose(other)

  prove one.roll() == other.roll()
  prove one.free_slots() == other.free_slots()
  prove every seat: Seat { identical(one.hoop(seat), other.hoop(seat)) }
}

// What this die gains, and the most that the opponent can then make of the dice that are left.
fn Position.weigh(self, die: Die, foresight: Int) -> (Int, Int) {
  next = @after(die)
  own_picks_left = next.picks_left / 2
  gain = worth(next.theirs, own_picks_left) - worth(@mine, own_picks_left + 1)
  is_roll_spent = next.dice.size <= dice_per_roll - picks_per_roll
  (gain, if foresight <= 1 or is_roll_spent { 0 } else { next.best_margin(foresight - 1) })
}

fn Position.best_margin(self, foresight: Int) -> Int {
  var best = Int.min_value()
  for die in Set.of(@dice) {
    (gain, reply) = @weigh(die, foresight)
    best = max(best, gain - reply)
  }

  best
}

// The position as the opponent will see it.
fn Position.after(self, die: Die) -> Position {
  var dice = @dice
  _ = dice.remove(dice.find(die) else panic("the die isn't on the table"))
  Position { mine: @theirs, theirs: @mine.after(die), dice, picks_left: @picks_left - 1 }
}

// A hoop's worth, in tenths of a point. An open thread is discounted by a rough chance of its
// closing, which falls to nothing as the player runs out of picks.
fn worth(hoop: Hoop, picks_left: Int) -> Int {
  chance_in_ten = min(2 * picks_left, 6)
  hoop.score() * 10 + (hoop.at_risk() + hoop.thread.bonus()) * chance_in_ten
}
