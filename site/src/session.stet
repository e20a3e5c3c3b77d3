// The game that's being played. It's kept in the browser, so it outlasts a reload.
import storage
import ./animations
import ./dealer
import ./game { Pick, Slot }
import ./nudge { Nudge }
import ./record { Record }
import ./ring { Ring }
import ./rival { Rival }
import ./saved_gallery
import ./sound

// This is the game whenever none is saved. Its dice are always new, since the gallery knows a game
// by its dice, and a player would know the rolls of an old one.
var spare_deal = dealer.deal(:classic, :bobbin)
live saved = storage.slot("game", @spare_deal, on.outside_change: cancel_nudge())

pub live record = @saved.value
pub live current = @record.replay()
pub live is_rivals_turn = @record.rival is not none and @current.turn() == :second

// A person aims in the tray with the pointer or the focus, and on their rim with the pointer. A
// rival shows its choice just before it takes it.
var tray_aim: Slot? = none
var rim_aim: Slot? = none
var rivals_aim: Pick? = none
pub live aimed_slot = if @is_rivals_turn { @rivals_aim?.slot } else { @rim_aim else @tray_aim }

pub live aimed_step = if @aimed_slot is some(slot) {
  @current.preview(Pick(slot, nudge: @chosen_nudge))
} else {
  none
}

// The nudge that the picker has chosen, but not yet spent. It isn't saved, and it's dropped
// whenever the game changes, in this tab or another.
var persons_nudge: Nudge? = none
pub live chosen_nudge = if @is_rivals_turn { @rivals_aim?.nudge } else { @persons_nudge }

pub live can_nudge =
  not @is_rivals_turn and @current.turn() is some(seat) and @current.nudges(seat) > 0

pub live can_undo = @record.can_undo()

// Until the spare deal is saved, a reload or another tab would deal its own. An empty change saves
// it, and leaves alone both another tab's game and one that this version can't read.
task save_or_replace_spare_deal {
  restart on @saved.found?.rolls, @saved.is_unreadable

  if @saved.found is none {
    @saved.change(_ => {})
  } else {
    @spare_deal = dealer.deal(:classic, :bobbin)
  }
}

// Takes in any change by another tab that this one hasn't heard of yet.
pub fn read_again() { @saved.read_again() }

pub fn start(ring: Ring, rival: Rival?) {
  // If saving the last game's stars has failed so far, this is the last chance.
  saved_gallery.catch_up()
  @saved.set(dealer.deal(ring, rival))
  @tray_aim = none
  cancel_nudge()
  let_dice_settle()
}

pub fn aim(slot: Slot?) {
  @tray_aim = slot
  @rim_aim = none
}

pub fn aim_unless_aiming(slot: Slot) {
  if @tray_aim is none { @tray_aim = slot }
}

pub fn aim_on_rim(slot: Slot) {
  @tray_aim = none
  @rim_aim = slot
}

pub fn leave_rim() { @rim_aim = none }

// A die that's removed never hears the pointer or the focus leave. A rim's dice are laid out afresh
// at each change of the game or the nudge, and the tray goes when the game ends.
task drop_aim_at_removed_die {
  restart on @record, @persons_nudge

  leave_rim()
  if @current.is_over() { @tray_aim = none }
}

pub fn toggle_nudge(nudge: Nudge) {
  if @can_nudge {
    @persons_nudge = if @persons_nudge == nudge { none } else { nudge }
  }
}

pub fn cancel_nudge() { @persons_nudge = none }

// Takes a die for a person, if it's theirs to take.
pub fn pick(slot: Slot) {
  chosen = Pick(slot, nudge: @persons_nudge)
  if @is_rivals_turn or let_dice_settle.running or not @current.can_pick(chosen) { return }
  sound.wake()
  play(chosen)
}

fn play(chosen: Pick) {
  // No pick throws the dice that are still to come again.
  claim never uses Random

  (seen, roll_index, moves_before) = (@record, @current.roll_index(), @current.moves.size)
  @saved.change(it => it.add_pick(chosen, seen))
  cancel_nudge()
  if @tray_aim == chosen.slot { @tray_aim = none }
  if @current.roll_index() != roll_index { let_dice_settle() }

  // If another tab has just undone a pick, the last move is an old one.
  if @current.moves.size > moves_before and @current.moves.last() is some(move) {
    animations.show(@current.moves.size - 1, move)
  }
}

pub fn undo() {
  // No undo throws the dice again.
  claim never uses Random

  if not @can_undo { return }
  seen = @record

  // The gallery may have lost its note of which game the stars are from.
  saved_gallery.catch_up()
  @saved.change(it => it.undo(seen))
  cancel_nudge()
}

// Without this pause, a double click that brings new dice would take one of them too.
action let_dice_settle() {
  restart if running

  await sleep(600ms)
}

task take_rivals_turn {
  run while @is_rivals_turn
  restart on @record

  claim never uses Random

  @rivals_aim = none
  rival = @record.rival else return
  await sleep(900ms)
  chosen = rival.choose(@current) else return
  @rivals_aim = chosen
  await sleep(700ms)
  @rivals_aim = none
  play(chosen)
}
