// What the page tells a person about the dice on the table, so that they needn't count pegs.
import ./game { Game, Seat, Slot, picks_per_roll }
import ./hoop { Step }

pub data Option { key slot: Slot, step: Step }

// One option for each number that this player may yet get from the roll.
pub fn options(game: Game, seat: Seat) -> List<Option> {
  is_last_pick = game.moves.size % picks_per_roll == picks_per_roll - 1
  if is_last_pick and game.turn() != seat { return [] }

  game.free_slots()
    .filter(slot => free_slot_showing(game, game.roll()[slot]) == slot)
    .map(slot => Option { slot, step: game.hoop(seat).preview(game.roll()[slot]) })
}

pub fn free_slot_showing(game: Game, number: Int) -> Slot? {
  game.free_slots().first_where(slot => game.roll()[slot] == number)
}

// What the waiting player could bank with this die, if taking it would leave them no other.
pub fn points_blocked(game: Game, slot: Slot) -> Int? {
  die = game.roll()[slot]
  if game.free_slots().count(other => game.roll()[other] == die) > 1 { return none }

  waiting = (try game.turn()).other()
  option = try options(game, waiting).first_where(it => it.slot == slot)
  if option.step.outcome is :closes(banked, _) { banked } else { none }
}
