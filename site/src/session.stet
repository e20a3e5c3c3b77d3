// The game that's being played. It's kept in the browser, so it outlasts a reload.
import storage
import ./game { Roll, Slot, dice_per_roll, rolls_per_game }
import ./record { Record }
import ./ring { Ring }
import ./rival { Rival }

var first_deal = deal(:classic, none)
live saved = storage.slot("game", @first_deal)

pub live setup = @saved.value
pub live current = @setup.replay()

// The die that the pointer or the keyboard's focus is on.
pub var aimed_slot: Slot? = none
pub live aimed_step = if @aimed_slot is some(slot) { @current.preview(slot) } else { none }

pub fn aim(slot: Slot?) { @aimed_slot = slot }

fn deal(ring: Ring, rival: Rival?) -> Record {
  Record { ring, rival, rolls: List.filled_by(rolls_per_game, _ => roll_dice()) }
}

fn roll_dice() -> Roll {
  var roll: Roll = [1; dice_per_roll]
  for edit die in roll { die = 1 + Random.below(6) }
  roll
}

pub fn pick(slot: Slot) {
  if not @current.can_pick(slot) { return }
  @aimed_slot = none
  seen = @setup
  @saved.change(it => it.add_pick(slot, seen))
}
