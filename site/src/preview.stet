// The pick that's being shown before it's made. A person aims in the tray with the pointer or the
// focus, and on their rim with the pointer. A rival shows its choice just before it takes it.
import ./game { Pick, Slot }
import ./nudging
import ./session

var tray_aim: Slot? = none
var rim_aim: Slot? = none
var rivals_choice: Pick? = none

// These are the picker's, whether that's a person or a rival.
pub live slot = if session.is_rivals_turn { @rivals_choice?.slot } else { @rim_aim else @tray_aim }
pub live nudge = if session.is_rivals_turn { @rivals_choice?.nudge } else { nudging.chosen }

pub live step = if @slot is some(slot) {
  session.current.preview(Pick(slot, nudge: @nudge))
} else {
  none
}

pub fn aim_in_tray(slot: Slot?) {
  @tray_aim = slot
  @rim_aim = none
}

pub fn aim_in_tray_unless_aiming(slot: Slot) {
  if @tray_aim is none { @tray_aim = slot }
}

pub fn aim_on_rim(slot: Slot) {
  @tray_aim = none
  @rim_aim = slot
}

pub fn drop_tray_aim() { @tray_aim = none }
pub fn drop_rim_aim() { @rim_aim = none }

pub fn drop_tray_aim_at(slot: Slot) {
  if @tray_aim == slot { drop_tray_aim() }
}

pub fn show_rivals_choice(choice: Pick?) { @rivals_choice = choice }

// A die that's removed never hears the pointer or the focus leave. A rim's dice are laid out afresh
// at each change of the game or the nudge, and the tray goes when the game ends.
task drop_aim_at_removed_die {
  restart on session.record, nudging.chosen

  drop_rim_aim()
  if session.current.is_over() { drop_tray_aim() }
}
