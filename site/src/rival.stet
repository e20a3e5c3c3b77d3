// The computer's players. Each weighs what a pick gains for it against what the dice that it leaves
// would gain for its opponent. None of them sees past the roll that's on the table.
import json { Json }
import ./candidate { Candidate }
import ./game { Game, Pick, Roll, Seat, dice_per_roll, picks_per_roll, same_legal_picks }
import ./hoop { Hoop, points_of }
import ./nudge { Nudge, NudgeCount, held_after, taken_as }
import ./ring { Die }
import ./weighing { Choice, Holding, best_lead_is_greatest, choice_in, value }

// `foresight` is how many picks a rival looks at, counting its own. `wariness` is how much the
// opponent's gain counts against its own, as a percentage.
pub table Rival | label: Str | foresight: Int | wariness: Int {
  bobbin        | "Bobbin"   | 2              | 10
  tassel        | "Tassel"   | 3              | 100
  arachne       | "Arachne"  | 5              | 100
}

pub Rival is Json

// Every rival minds what it leaves, and Arachne sees to the end of the roll.
claim every rival: Rival { rival.foresight >= 2 and rival.wariness > 0 }
claim Rival.arachne.foresight >= picks_per_roll

data Side { hoop: Hoop, nudges: NudgeCount }

spec fn Side.holding(self) -> Holding { Holding { hoop: @hoop, nudges: @nudges } }

// What the player who is about to pick can see.
data Position { mine: Side, theirs: Side, dice: List<Die>, picks_left: Int }

// There's a die for each pick that's left in the roll, and one over.
spec fn Position.is_in_a_roll(self) -> Bool {
  @picks_left > 0 and @dice.size == (@picks_left - 1) % picks_per_roll + 2
}

spec fn Position.choice(self) -> Choice {
  Choice { mine: @mine.holding(), theirs: @theirs.holding(), dice: @dice, picks_left: @picks_left }
}

pub fn Rival.choose(self, game: Game) -> Pick? {
  claim (result is none) == game.free_slots().is_empty()
  claim if result is some(pick) { game.can_pick(pick) }

  // No pick that a person could make weighs more.
  claim if result is some(chosen) and game.turn() is some(seat) {
    choice = choice_in(game, seat)
    most = choice.weight(candidate_of(game.roll(), chosen), @foresight, @wariness)
    every pick in game.legal_picks() {
      choice.weight(candidate_of(game.roll(), pick), @foresight, @wariness) <= most
    }
  }

  // However it weighs them, it never throws away points with the last pick of the game, not even
  // to keep a nudge.
  claim if game.picks_left() == 1 and result is some(chosen) {
    every pick in game.legal_picks() { final_score(game, pick) <= final_score(game, chosen) }
  }

  seat = try game.turn()
  position = Position {
    mine: Side { hoop: game.hoop(seat), nudges: game.nudges(seat) },
    theirs: Side { hoop: game.hoop(seat.other()), nudges: game.nudges(seat.other()) },
    dice: game.free_slots().map(slot => game.roll()[slot]),
    picks_left: game.picks_left(),
  }

  prove identical(position.choice(), choice_in(game, seat))
  prove game.legal_picks().has(Pick(game.free_slots()[0]))
  prove every slot in game.free_slots() { position.dice.has(game.roll()[slot]) }
  prove every pick in game.legal_picks() {
    position.choice().allows(candidate_of(game.roll(), pick))
  }

  // Of picks that weigh the same, this takes the first.
  roll = game.roll()
  game.legal_picks().max_by(pick => position.weight_for(self, candidate_of(roll, pick)))
}

fn candidate_of(roll: Roll, pick: Pick) -> Candidate {
  Candidate { die: roll[pick.slot], nudge: pick.nudge }
}

spec fn final_score(game: Game, last_pick: Pick) -> Int {
  number = game.number(last_pick) else return 0
  game.hoop(:second).after(number).score()
}

// A game holds all ten of its rolls from the start, but a rival doesn't peek.
pub proof fn later_rolls_are_ignored(rival: Rival, one: Game, other: Game) {
  require one.differs_only_in_later_rolls(other)
  claim rival.choose(one) == rival.choose(other)

  prove one.roll() == other.roll()
  prove one.free_slots() == other.free_slots()
  prove every seat: Seat { identical(one.hoop(seat), other.hoop(seat)) }
  prove every seat: Seat { one.nudges(seat) == other.nudges(seat) }

  same_legal_picks(one, other)
}

fn Position.weight_for(self, rival: Rival, candidate: Candidate) -> Int {
  proved require @is_in_a_roll() and @choice().allows(candidate)
  claim result == @choice().weight(candidate, rival.foresight, rival.wariness)
  claim if @picks_left == 1 {
    result == 1000 * points_of(@mine.after(candidate).hoop.stars) - 100 * value(@mine.holding(), 1)
  }

  (gain, reply) = @weigh(candidate, rival.foresight, none)
  prove if @picks_left == 1 {
    gain == 10 * points_of(@mine.after(candidate).hoop.stars) - value(@mine.holding(), 1)
  }

  gain * 100 - reply * rival.wariness
}

// What this candidate gains, and the most that the opponent can then make of the dice that are
// left. Given a margin to beat, it settles for any reply that holds the candidate to that.
fn Position.weigh(self, candidate: Candidate, foresight: Int, to_beat: Int?) -> (Int, Int) {
  proved require @is_in_a_roll() and @choice().allows(candidate)
  spec most = @choice().reply(candidate, foresight - 1)
  claim result.0 == @choice().gain(candidate)
  claim result.1 == most or (to_beat is some(margin) and result.0 - margin <= result.1 < most)

  next = @after(candidate)
  own_picks_left = next.picks_left / 2
  gain = next.theirs.worth(own_picks_left) - @mine.worth(own_picks_left + 1)
  is_roll_spent = next.dice.size <= dice_per_roll - picks_per_roll
  if foresight <= 1 or is_roll_spent { return (gain, 0) }
  (gain, next.best_margin(foresight - 1, to_beat.map(margin => gain - margin)))
}

// Stops early at a margin that's `enough`. With nudges, a roll has too many lines to try them all.
fn Position.best_margin(self, foresight: Int, enough: Int?) -> Int {
  proved require @is_in_a_roll()
  spec most = @choice().best_lead(@choice().candidates(), foresight - 1)
  claim result == most or (enough is some(least) and least <= result < most)

  candidates = @candidates()
  proof best_lead_is_greatest(@choice(), @choice().candidates(), foresight - 1)
  var best: Int? = none
  for at, candidate in candidates {
    invariant if best is some(margin) {
      margin <= most
        and every tried in candidates[..at] { @choice().lead(tried, foresight - 1) <= margin }
    } else {
      at == 0
    }

    (gain, reply) = @weigh(candidate, foresight, best)
    margin = max(gain - reply, best else (gain - reply))
    prove @choice().lead(candidate, foresight - 1)
      == gain - @choice().reply(candidate, foresight - 1)
    if enough is some(least) and margin >= least { return margin }
    best = margin
  }

  best else panic("there's no die on the table")
}

// The unnudged candidates come first, since they're usually the best, and so end a search soonest.
const every_candidate = candidates_with(none) + candidates_with(:down) + candidates_with(:up)

fn candidates_with(nudge: Nudge?) -> List<Candidate> {
  List.filled_by(6, i => Candidate { die: 6 - i, nudge })
}

fn Position.candidates(self) -> List<Candidate> {
  claim every candidate: Candidate { result.has(candidate) == @choice().allows(candidate) }

  every_candidate.filter(
    candidate => @dice.has(candidate.die)
      and taken_as(candidate.die, candidate.nudge, @mine.nudges) is not none
  )
}

// The position as the opponent will see it.
fn Position.after(self, candidate: Candidate) -> Position {
  var dice = @dice
  _ = dice.remove(dice.find(candidate.die) else panic("the die isn't on the table"))
  Position { mine: @theirs, theirs: @mine.after(candidate), dice, picks_left: @picks_left - 1 }
}

fn Side.after(self, candidate: Candidate) -> Side {
  var hoop = @hoop
  step =
    hoop.wind(taken_as(candidate.die, candidate.nudge, @nudges) else panic("the nudge is illegal"))
  Side { hoop, nudges: held_after(@nudges, candidate.nudge, step.outcome) }
}

// A side's worth, in tenths of a point. An open thread is discounted by a rough chance of its
// closing. That falls to nothing as the player runs out of picks, and so does a nudge's worth.
fn Side.worth(self, picks_left: Int) -> Int {
  claim result == value(@holding(), picks_left)

  chance_in_ten = min(2 * picks_left, 6)
  @hoop.score() * 10
    + (@hoop.at_risk() + @hoop.thread.bonus()) * chance_in_ten
    + @nudges * min(10 * picks_left, 60)
}
