// What it means for a rival to weigh a die. These definitions are only for rival.stet's claims, and
// share only the game's rules with its search.
import ./game { Game, Seat }
import ./hoop { Hoop, points_of }
import ./ring { Die }

// The choice that faces the player who is about to pick. `picks_left` counts both players' picks.
pub spec data Choice { mine: Hoop, theirs: Hoop, dice: [Die], picks_left: Int }

pub spec fn choice_in(game: Game, seat: Seat) -> Choice {
  Choice {
    mine: game.hoop(seat),
    theirs: game.hoop(seat.other()),
    dice: game.free_slots().map(slot => game.roll()[slot]),
    picks_left: game.picks_left(),
  }
}

// What a die gains, less a percentage of what the dice that it leaves would gain for the opponent.
pub spec fn Choice.weight(self, die: Die, foresight: Int, wariness: Int) -> Int {
  opaque

  100 * @gain(die) - wariness * @reply(die, foresight - 1)
}

pub spec fn Choice.gain(self, die: Die) -> Int {
  opaque

  own_picks_left = (@picks_left + 1) / 2
  value(@mine_after(die), own_picks_left - 1) - value(@mine, own_picks_left)
}

// How far ahead the opponent can get in this many more picks, if both choose well. The count stops
// where the dice are rolled again.
pub spec fn Choice.reply(self, die: Die, picks: Int) -> Int {
  opaque

  decreases (max(picks, 0), 0)

  if picks <= 0 or (@picks_left - 1) % 5 == 0 { return 0 }
  at = @dice.find(die) else return 0
  dice = @dice[..at] + @dice[at + 1..]
  next = Choice { mine: @theirs, theirs: @mine_after(die), dice, picks_left: @picks_left - 1 }
  next.best_lead(dice, picks - 1)
}

pub spec fn Choice.best_lead(self, among: [Die], more_picks: Int) -> Int {
  opaque

  decreases (max(more_picks, 0), among.size + 1)

  die = among.last() else return 0
  lead = @gain(die) - @reply(die, more_picks)
  if among.size == 1 { lead } else { max(lead, @best_lead(among[..among.size - 1], more_picks)) }
}

pub spec fn Choice.lead(self, die: Die, more_picks: Int) -> Int {
  opaque

  @gain(die) - @reply(die, more_picks)
}

spec fn Choice.mine_after(self, die: Die) -> Hoop { if_it_returns(@mine, die) else @mine }

// To a proof, this is none if a count overflows, which gives the definitions above a value even
// then.
fn if_it_returns(hoop: Hoop, die: Die) -> Hoop? { hoop.after(die) }

pub spec fn value(hoop: Hoop, own_picks_left: Int) -> Int {
  10 * points_of(hoop.stars) + (hoop.at_risk() + hoop.thread.bonus()) * min(2 * own_picks_left, 6)
}

pub proof fn best_lead_is_greatest(choice: Choice, among: [Die], more_picks: Int) {
  require not among.is_empty()

  spec best = choice.best_lead(among, more_picks)
  claim every die in among { choice.lead(die, more_picks) <= best }
  claim any die in among { choice.lead(die, more_picks) == best }

  if among.size > 1 {
    best_lead_is_greatest(choice, among[..among.size - 1], more_picks)
  }
}
