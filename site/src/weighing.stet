// What it means for a rival to weigh a pick. These definitions are only for rival.stet's claims,
// and share only the game's rules with its search.
import ./candidate { Candidate }
import ./game { Game, Seat }
import ./hoop { Hoop, points_of }
import ./nudge { NudgeCount, held_after, taken_as }
import ./ring { Die }

pub spec data Holding { hoop: Hoop, nudges: NudgeCount }

// The choice that faces the player who is about to pick. `picks_left` counts both players' picks.
pub spec data Choice { mine: Holding, theirs: Holding, dice: [Die], picks_left: Int }

pub spec fn choice_in(game: Game, seat: Seat) -> Choice {
  Choice {
    mine: Holding { hoop: game.hoop(seat), nudges: game.nudges(seat) },
    theirs: Holding { hoop: game.hoop(seat.other()), nudges: game.nudges(seat.other()) },
    dice: game.free_slots().map(slot => game.roll()[slot]),
    picks_left: game.picks_left(),
  }
}

pub spec fn Choice.allows(self, candidate: Candidate) -> Bool {
  @dice.has(candidate.die) and taken_as(candidate.die, candidate.nudge, @mine.nudges) is not none
}

pub spec fn Choice.candidates(self) -> [Candidate] {
  opaque

  claim every candidate: Candidate { result.has(candidate) == @allows(candidate) }

  all = @dice.map(die => Candidate { die, nudge: none })
    + @dice.map(die => Candidate { die, nudge: :down })
    + @dice.map(die => Candidate { die, nudge: :up })
  all.filter(candidate => @allows(candidate))
}

// What a candidate gains, less a percentage of what the dice that it leaves would gain for the
// opponent.
pub spec fn Choice.weight(self, candidate: Candidate, foresight: Int, wariness: Int) -> Int {
  opaque

  100 * @gain(candidate) - wariness * @reply(candidate, foresight - 1)
}

pub spec fn Choice.gain(self, candidate: Candidate) -> Int {
  opaque

  own_picks_left = (@picks_left + 1) / 2
  value(@mine_after(candidate), own_picks_left - 1) - value(@mine, own_picks_left)
}

// How far ahead the opponent can get in this many more picks, if both choose well. The count stops
// where the dice are rolled again.
pub spec fn Choice.reply(self, candidate: Candidate, picks: Int) -> Int {
  opaque

  decreases (max(picks, 0), 0)

  if picks <= 0 or (@picks_left - 1) % 5 == 0 { return 0 }
  at = @dice.find(candidate.die) else return 0
  dice = @dice[..at] + @dice[at + 1..]
  next = Choice { mine: @theirs, theirs: @mine_after(candidate), dice, picks_left: @picks_left - 1 }
  next.best_lead(next.candidates(), picks - 1)
}

pub spec fn Choice.best_lead(self, among: [Candidate], more_picks: Int) -> Int {
  opaque

  decreases (max(more_picks, 0), among.size + 1)

  candidate = among.last() else return 0
  lead = @gain(candidate) - @reply(candidate, more_picks)
  if among.size == 1 { lead } else { max(lead, @best_lead(among[..among.size - 1], more_picks)) }
}

pub spec fn Choice.lead(self, candidate: Candidate, more_picks: Int) -> Int {
  opaque

  @gain(candidate) - @reply(candidate, more_picks)
}

spec fn Choice.mine_after(self, candidate: Candidate) -> Holding {
  (hoop, nudges) = if_it_returns(@mine.hoop, @mine.nudges, candidate) else return @mine
  Holding { hoop, nudges }
}

// To a proof, this is none if a count overflows, which gives the definitions above a value even
// then.
fn if_it_returns(hoop: Hoop, held: NudgeCount, candidate: Candidate) -> (Hoop, NudgeCount)? {
  number = try taken_as(candidate.die, candidate.nudge, held)
  (hoop.after(number), held_after(held, candidate.nudge, hoop.preview(number).outcome))
}

pub spec fn value(holding: Holding, own_picks_left: Int) -> Int {
  hoop = holding.hoop
  10 * points_of(hoop.stars)
    + (hoop.at_risk() + hoop.thread.bonus()) * min(2 * own_picks_left, 6)
    + holding.nudges * min(10 * own_picks_left, 60)
}

pub proof fn best_lead_is_greatest(choice: Choice, among: [Candidate], more_picks: Int) {
  require not among.is_empty()

  spec best = choice.best_lead(among, more_picks)
  claim every candidate in among { choice.lead(candidate, more_picks) <= best }
  claim any candidate in among { choice.lead(candidate, more_picks) == best }

  if among.size > 1 {
    best_lead_is_greatest(choice, among[..among.size - 1], more_picks)
  }
}
