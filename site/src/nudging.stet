// The nudge that a person has chosen, but not yet spent. It isn't saved, and it's canceled whenever
// the game changes, in this tab or another.
import ./nudge { Nudge }
import ./session

pub var chosen: Nudge? = none

pub live can_choose = not session.is_rivals_turn
  and session.current.turn() is some(seat)
  and session.current.nudges(seat) > 0

pub fn toggle(nudge: Nudge) {
  if @can_choose {
    @chosen = if @chosen == nudge { none } else { nudge }
  }
}

pub fn cancel() { @chosen = none }
