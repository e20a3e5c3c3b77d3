// The computer's players. Each weighs what a die gains for it against what the dice that it leaves
// would gain for its opponent. None of them sees past the roll that's on the table.
import json { Json }
import ./game { Game, Pick, Seat, Slot, dice_per_roll, picks_per_roll }
import ./hoop { Hoop, points_of }
import ./ring { Die }
import ./weighing { Choice, best_lead_is_greatest, choice_in, value }

// `foresight` is how many picks a rival looks at, counting its own. `wariness` is how much the
// opponent's gain counts against its own, as a percentage.
pub table Rival | label: Str | foresight: Int | wariness: Int {
  bobbin        | "Bobbin"   | 2              | 10
  tassel        | "Tassel"   | 3              | 100
  arachne       | "Arachne"  | 5              | 100
}

pub Rival is Json

// Every rival minds what it leaves, and Arachne sees to the end of the roll.
claim every rival: Rival { rival.foresight >= 2 and rival.wariness > 0 }
claim Rival.arachne.foresight >= picks_per_roll

// What the player who is about to pick can see.
data Position { mine: Hoop, theirs: Hoop, dice: List<Die>, picks_left: Int }

// There's a die for each pick that's left in the roll, and one over.
spec fn Position.is_in_a_roll(self) -> Bool {
  @picks_left > 0 and @dice.size == (@picks_left - 1) % picks_per_roll + 2
}

spec fn Position.choice(self) -> Choice {
  Choice { mine: @mine, theirs: @theirs, dice: @dice, picks_left: @picks_left }
}

pub fn Rival.choose(self, game: Game) -> Slot? {
  claim (result is none) == game.free_slots().is_empty()
  claim if result is some(slot) { game.can_pick(Pick(slot)) }

  // No other die weighs more.
  claim if result is some(chosen) and game.turn() is some(seat) {
    choice = choice_in(game, seat)
    most = choice.weight(game.roll()[chosen], @foresight, @wariness)
    every die in choice.dice { choice.weight(die, @foresight, @wariness) <= most }
  }

  // However it weighs them, it never throws away points with the last pick of the game.
  claim if game.picks_left() == 1 and result is some(chosen) {
    hoop = game.hoop(:second)
    every slot in game.free_slots() {
      hoop.after(game.roll()[slot]).score() <= hoop.after(game.roll()[chosen]).score()
    }
  }

  (slots, roll) = (game.free_slots(), game.roll())
  seat = try game.turn()
  position = Position {
    mine: game.hoop(seat),
    theirs: game.hoop(seat.other()),
    dice: slots.map(slot => roll[slot]),
    picks_left: game.picks_left(),
  }

  prove identical(position.choice(), choice_in(game, seat))
  slots.max_by(slot => position.weight_for(self, roll[slot]))
}

// A game holds all ten of its rolls from the start, but a rival doesn't peek.
pub proof fn later_rolls_are_ignored(rival: Rival, one: Game, other: Game) {
  require one.differs_only_in_later_rolls(other)
  claim rival.choose(one) == rival.choose(other)

  prove one.roll() == other.roll()
  prove one.free_slots() == other.free_slots()
  prove every seat: Seat { identical(one.hoop(seat), other.hoop(seat)) }
}

fn Position.weight_for(self, rival: Rival, die: Die) -> Int {
  proved require @is_in_a_roll() and @dice.has(die)
  claim result == @choice().weight(die, rival.foresight, rival.wariness)
  claim if @picks_left == 1 {
    result == 1000 * points_of(@mine.after(die).stars) - 100 * value(@mine, 1)
  }

  (gain, reply) = @weigh(die, rival.foresight)
  prove if @picks_left == 1 { reply == 0 }
  prove if @picks_left == 1 {
    gain == 10 * points_of(@mine.after(die).stars) - value(@mine, 1)
  }

  gain * 100 - reply * rival.wariness
}

// What this die gains, and the most that the opponent can then make of the dice that are left.
fn Position.weigh(self, die: Die, foresight: Int) -> (Int, Int) {
  proved require @is_in_a_roll() and @dice.has(die)
  claim result == (@choice().gain(die), @choice().reply(die, foresight - 1))

  next = @after(die)
  own_picks_left = next.picks_left / 2
  gain = worth(next.theirs, own_picks_left) - worth(@mine, own_picks_left + 1)
  is_roll_spent = next.dice.size <= dice_per_roll - picks_per_roll
  (gain, if foresight <= 1 or is_roll_spent { 0 } else { next.best_margin(foresight - 1) })
}

fn Position.best_margin(self, foresight: Int) -> Int {
  proved require @is_in_a_roll()
  spec most = @choice().best_lead(@dice, foresight - 1)
  claim result == most

  proof best_lead_is_greatest(@choice(), @dice, foresight - 1)
  numbers = Set.of(@dice)
  var best = Int.min_value()
  for die in numbers {
    invariant best == Int.min_value() or best <= most
    invariant every tried in numbers {
      _rest.has(tried) or @choice().lead(tried, foresight - 1) <= best <= most
    }

    (gain, reply) = @weigh(die, foresight)
    prove @dice.has(die)
    prove gain - reply == @choice().lead(die, foresight - 1)
    prove gain - reply <= most
    best = max(best, gain - reply)
  }

  best
}

// The position as the opponent will see it.
fn Position.after(self, die: Die) -> Position {
  var dice = @dice
  _ = dice.remove(dice.find(die) else panic("the die isn't on the table"))
  Position { mine: @theirs, theirs: @mine.after(die), dice, picks_left: @picks_left - 1 }
}

// A hoop's worth, in tenths of a point. An open thread is discounted by a rough chance of its
// closing, which falls to nothing as the player runs out of picks.
fn worth(hoop: Hoop, picks_left: Int) -> Int {
  claim result == value(hoop, picks_left)

  chance_in_ten = min(2 * picks_left, 6)
  hoop.score() * 10 + (hoop.at_risk() + hoop.thread.bonus()) * chance_in_ten
}
