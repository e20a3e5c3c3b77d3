// Nudges, which a player spends to take a die as one higher or one lower.
import json { Json }
import ./hoop { Outcome }
import ./ring { Die }

pub const most_nudges = 3

pub type NudgeCount = Int where 0 <= it <= most_nudges

pub table Nudge | shift: Int | label: Str {
  down          | -1         | "−1"
  up            | 1          | "+1"
}

pub Nudge is Json

// The number that a die is taken as, or none if a player who holds this many can't nudge it so.
pub fn taken_as(die: Die, nudge: Nudge?, held: NudgeCount) -> Die? {
  claim match nudge {
    none => result == die
    some(:down) => if held > 0 and die > 1 { result == die - 1 } else { result is none }
    some(:up) => if held > 0 and die < 6 { result == die + 1 } else { result is none }
  }

  way = nudge else return die
  if held == 0 { none } else { Die.of(die + way.shift) }
}

// How many nudges a player holds after their own pick.
pub fn held_after(held: NudgeCount, nudge: Nudge?, outcome: Outcome) -> NudgeCount {
  proved require nudge is none or held > 0

  if nudge is not none { return held - 1 }
  if outcome is :snaps(_) { min(held + 1, most_nudges) } else { held }
}
