// What it means for a rival to weigh a pick. These definitions are only for rival.stet's claims,
// and share only the game's rules with its search.
import ./game { Game, Seat }
import ./hoop { Hoop, points_of }
import ./nudge { NudgeCount, Play, held_after, taken_as }
import ./ring { Die }

pub spec data Holding { hoop: Hoop, nudges: NudgeCount }

// The choice that faces the player who is about to pick. `picks_left` counts both players' picks.
pub spec data Choice { mine: Holding, theirs: Holding, dice: [Die], picks_left: Int }

pub spec fn choice_in(game: Game, seat: Seat) -> Choice {
  Choice {
    mine: Holding { hoop: game.hoop(seat), nudges: game.nudges(seat) },
    theirs: Holding { hoop: game.hoop(seat.other()), nudges: game.nudges(seat.other()) },
    dice: game.free_slots().map(slot => game.roll()[slot]),
    picks_left: game.picks_left(),
  }
}

pub spec fn Choice.allows(self, play: Play) -> Bool {
  @dice.has(play.die) and taken_as(play.die, play.nudge, @mine.nudges) is not none
}

pub spec fn Choice.plays(self) -> [Play] {
  opaque

  claim every play: Play { result.has(play) == @allows(play) }

  all = @dice.map(die => Play { die, nudge: none })
    + @dice.map(die => Play { die, nudge: :down })
    + @dice.map(die => Play { die, nudge: :up })
  all.filter(play => @allows(play))
}

// What a play gains, less a percentage of what the dice that it leaves would gain for the opponent.
pub spec fn Choice.weight(self, play: Play, foresight: Int, wariness: Int) -> Int {
  opaque

  100 * @gain(play) - wariness * @reply(play, foresight - 1)
}

pub spec fn Choice.gain(self, play: Play) -> Int {
  opaque

  own_picks_left = (@picks_left + 1) / 2
  value(@mine_after(play), own_picks_left - 1) - value(@mine, own_picks_left)
}

// How far ahead the opponent can get in this many more picks, if both choose well. The count stops
// where the dice are rolled again.
pub spec fn Choice.reply(self, play: Play, picks: Int) -> Int {
  opaque

  decreases (max(picks, 0), 0)

  if picks <= 0 or (@picks_left - 1) % 5 == 0 { return 0 }
  at = @dice.find(play.die) else return 0
  dice = @dice[..at] + @dice[at + 1..]
  next = Choice { mine: @theirs, theirs: @mine_after(play), dice, picks_left: @picks_left - 1 }
  next.best_lead(next.plays(), picks - 1)
}

pub spec fn Choice.best_lead(self, among: [Play], more_picks: Int) -> Int {
  opaque

  decreases (max(more_picks, 0), among.size + 1)

  play = among.last() else return 0
  lead = @gain(play) - @reply(play, more_picks)
  if among.size == 1 { lead } else { max(lead, @best_lead(among[..among.size - 1], more_picks)) }
}

pub spec fn Choice.lead(self, play: Play, more_picks: Int) -> Int {
  opaque

  @gain(play) - @reply(play, more_picks)
}

spec fn Choice.mine_after(self, play: Play) -> Holding {
  (hoop, nudges) = if_it_returns(@mine.hoop, @mine.nudges, play) else return @mine
  Holding { hoop, nudges }
}

// To a proof, this is none if a count overflows, which gives the definitions above a value even
// then.
fn if_it_returns(hoop: Hoop, held: NudgeCount, play: Play) -> (Hoop, NudgeCount)? {
  number = try taken_as(play.die, play.nudge, held)
  (hoop.after(number), held_after(held, play.nudge, hoop.preview(number).outcome))
}

pub spec fn value(holding: Holding, own_picks_left: Int) -> Int {
  hoop = holding.hoop
  10 * points_of(hoop.stars)
    + (hoop.at_risk() + hoop.thread.bonus()) * min(2 * own_picks_left, 6)
    + holding.nudges * min(10 * own_picks_left, 60)
}

pub proof fn best_lead_is_greatest(choice: Choice, among: [Play], more_picks: Int) {
  require not among.is_empty()

  spec best = choice.best_lead(among, more_picks)
  claim every play in among { choice.lead(play, more_picks) <= best }
  claim any play in among { choice.lead(play, more_picks) == best }

  if among.size > 1 {
    best_lead_is_greatest(choice, among[..among.size - 1], more_picks)
  }
}
