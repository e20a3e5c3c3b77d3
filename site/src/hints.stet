// What the page tells a person about the dice on the table, so that they needn't count pegs.
import ./game { Game, Pick, Seat, Slot, picks_per_roll }
import ./hoop { Step }
import ./nudge { Nudge }

pub data Option { key slot: Slot, step: Step }

// One option for each number that this player may yet get from the roll. The nudge is the one that
// the picker has chosen, and doesn't change the waiting player's options.
pub fn options(game: Game, seat: Seat, pickers_nudge: Nudge?) -> List<Option> {
  is_last_pick = game.moves.size % picks_per_roll == picks_per_roll - 1
  if is_last_pick and game.turn() != seat { return [] }

  nudge = if game.turn() == seat { pickers_nudge } else { none }
  game.free_slots().filter_map(slot => {
    number = try game.number(Pick { slot, nudge })
    if free_slot_showing(game, number, nudge) != slot { return none }
    some(Option { slot, step: game.hoop(seat).preview(number) })
  })
}

pub fn free_slot_showing(game: Game, number: Int, nudge: Nudge?) -> Slot? {
  claim if result is some(slot) {
    game.number(Pick { slot, nudge }) == number
  } else {
    every slot: Slot { game.number(Pick { slot, nudge }) != number }
  }

  game.free_slots().first_where(slot => game.number(Pick { slot, nudge }) == number)
}

// What the waiting player could bank with this die, if taking it would leave them no other.
pub fn points_blocked(game: Game, slot: Slot) -> Int? {
  die = game.roll()[slot]
  if game.free_slots().count(other => game.roll()[other] == die) > 1 { return none }

  waiting = (try game.turn()).other()
  option = try options(game, waiting, none).first_where(it => it.slot == slot)
  if option.step.outcome is :closes(banked, _) { banked } else { none }
}
