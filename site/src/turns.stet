// All that changes the game: starting one, a person's pick, a rival's turn and an undo.
import ./animations
import ./dealer
import ./game { Pick, Slot }
import ./nudging
import ./preview
import ./ring { Ring }
import ./rival { Rival }
import ./saved_gallery
import ./session
import ./sound

pub live can_undo = session.record.can_undo()

pub fn start_game(ring: Ring, rival: Rival?) {
  // If saving the last game's keepsakes has failed so far, this is the last chance.
  saved_gallery.catch_up()
  session.save_new_game(dealer.deal(ring, rival))
  preview.drop_tray_aim()
  nudging.cancel()
  let_dice_settle()
}

// Takes this die with any nudge that the person has chosen, if they may do that now.
pub fn pick_for_person(slot: Slot) {
  pick = Pick(slot, nudge: nudging.chosen)
  if session.is_rivals_turn or let_dice_settle.running or not session.current.can_pick(pick) {
    return
  }

  sound.wake()
  save_and_show(pick)
}

task pick_for_rival {
  run while session.is_rivals_turn
  restart on session.record

  claim never uses Random

  preview.show_rivals_choice(none)
  rival = session.record.rival else return
  await sleep(900ms)
  pick = rival.choose(session.current) else return
  preview.show_rivals_choice(pick)
  await sleep(700ms)
  preview.show_rivals_choice(none)
  save_and_show(pick)
}

fn save_and_show(pick: Pick) {
  // No pick throws the dice that are still to come again.
  claim never uses Random

  (roll_before, moves_before) = (session.current.roll_index(), session.current.moves.size)
  session.save_pick(pick, session.record)
  nudging.cancel()
  preview.drop_tray_aim_at(pick.slot)
  if session.current.roll_index() != roll_before { let_dice_settle() }

  // If another tab has just undone a pick, the last move is an old one.
  if session.current.moves.size > moves_before and session.current.moves.last() is some(move) {
    animations.show(session.current.moves.size - 1, move)
  }
}

pub fn undo() {
  // No undo throws the dice again.
  claim never uses Random

  if not @can_undo { return }
  seen = session.record

  // The gallery may have lost its note of which game its keepsakes are from.
  saved_gallery.catch_up()
  session.save_undo(seen)
  nudging.cancel()
}

// Without this pause, a double click that brings new dice would take one of them too.
action let_dice_settle() {
  restart if running

  await sleep(600ms)
}
