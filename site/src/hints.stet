// What the page tells a person about the dice on the table, so that they needn't count pegs.
import ./game { Game, Pick, Seat, Slot, picks_per_roll }
import ./hoop { Hoop, Step }
import ./nudge { Nudge, taken_as }
import ./ring { Die }

pub data Option { key slot: Slot, step: Step }

// One option for each number that this player may yet get from the roll. The nudge is the one that
// the picker has chosen, and doesn't change the waiting player's options.
pub fn options(game: Game, seat: Seat, pickers_nudge: Nudge?) -> List<Option> {
  if is_rolls_last_pick(game) and game.turn() != seat { return [] }

  nudge = if game.turn() == seat { pickers_nudge } else { none }
  game.free_slots().filter_map(slot => {
    number = try game.number(Pick { slot, nudge })
    if free_slot_showing(game, number, nudge) != slot { return none }
    some(Option { slot, step: game.hoop(seat).preview(number) })
  })
}

pub fn free_slot_showing(game: Game, number: Int, nudge: Nudge?) -> Slot? {
  claim if result is some(slot) {
    game.number(Pick { slot, nudge }) == number
  } else {
    every slot: Slot { game.number(Pick { slot, nudge }) != number }
  }

  game.free_slots().first_where(slot => game.number(Pick { slot, nudge }) == number)
}

// The number that would close this hoop's thread, whether or not it's on the table.
pub fn closing_number(hoop: Hoop) -> Die? {
  claim every number: Die {
    (result == number) == (hoop.preview(number).outcome is :closes(_, _))
  }

  numbers: List<Die> = [1, 2, 3, 4, 5, 6]
  numbers.first_where(number => hoop.preview(number).outcome is :closes(_, _))
}

// Whether this nudge would let the picker close.
pub fn nudge_closes(game: Game, nudge: Nudge) -> Bool {
  claim result == any slot: Slot {
    game.preview(Pick { slot, nudge })?.outcome is some(:closes(_, _))
  }

  game.free_slots().any(slot => game.preview(Pick { slot, nudge })?.outcome is some(:closes(_, _)))
}

// What the waiting player could bank with this die, nudged or not, if taking it would leave them no
// other.
pub fn points_blocked(game: Game, slot: Slot) -> Int? {
  if is_rolls_last_pick(game) { return none }

  waiting = (try game.turn()).other()
  (hoop, held) = (game.hoop(waiting), game.nudges(waiting))
  needed = try closing_number(hoop)
  ways: List<Nudge?> = [none, :down, :up]
  closers = game.free_slots()
    .filter(free => ways.any(way => taken_as(game.roll()[free], way, held) == needed))
  if closers == [slot] and hoop.preview(needed).outcome is :closes(banked, _) {
    banked
  } else {
    none
  }
}

fn is_rolls_last_pick(game: Game) -> Bool { game.moves.size % picks_per_roll == picks_per_roll - 1 }
