// The shared roll, in the middle of the table.
import ./commentary { Commentary }
import ./die_face { DieFace }
import ./dyes { tone }
import ./game { Pick, Slot, dice_per_roll, rolls_per_game }
import ./hints
import ./nudge_buttons { NudgeButtons }
import ./preview
import ./session
import ./turns
import ./words

pub view Tray() {
  <section class="tray" aria-label="The shared roll">
    <header>
      if session.current.turn() is some(seat) {
        <h2 class="seat-{seat.name}">{words.prompt(session.record, seat)}</h2>
      }
      <p class="roll-count">"Roll {session.current.roll_index() + 1} of {rolls_per_game}"</p>
    </header>
    <div class="dice" class.theirs={session.is_rivals_turn}>
      for slot in 0..dice_per_roll { <DieButton slot={slot}/> }
    </div>
    <NudgeButtons/>
    <Commentary/>
  </section>
}

// It's never `disabled`, since that would take the keyboard's focus away after every pick.
view DieButton(slot: Slot) {
  live taker = session.current.move_that_took(slot).map(move => session.record.name(move.seat))
  live step = session.current.preview(Pick(slot, nudge: preview.nudge))
  live die = @step?.die else session.current.roll()[slot]
  var has_focus = false

  task preview_each_new_roll {
    run while @has_focus
    restart on session.current.roll_index(), session.record.rolls

    preview.aim_in_tray_unless_aiming(slot)
  }

  fn set_focus(is_focused: Bool) {
    @has_focus = is_focused
    preview.aim_in_tray(if is_focused { slot } else { none })
  }

  fn take_die(event: PointerEvent) {
    // A tap leaves the focus here too, but on a phone a preview would hide the latest moves.
    if event.touch { set_focus(false) }
    turns.pick_for_person(slot)
  }

  <button
    id="die-{slot}"
    class="plain die {tone(@step?.outcome else :winds)}"
    class.taken={@taker is not none}
    class.stuck={@taker is none and @step is none}
    class.lifted={@step is not none and preview.slot == slot}
    aria-label="Skip {@die}"
    aria-describedby="caption-{slot}"
    aria-disabled={@step is none or session.is_rivals_turn}
    on.pointermove={preview.aim_in_tray(slot)}
    on.pointerleave={preview.aim_in_tray(none)}
    on.focus={set_focus(true)}
    on.blur={set_focus(false)}
    on.click={take_die(event)}
  >
    <span class="cube" key={session.current.roll_index()} style.animation-delay="{slot * 35}ms">
      <DieFace die={@die}/>
    </span>
    <span id="caption-{slot}" class="under">
      <span class="caption">{@step.map(words.caption) else @taker else "Can't"}</span>
      if @step is not none and hints.points_blocked(session.current, slot) is some(blocked) {
        <span class="blocks">"Blocks {blocked}"</span>
      }
    </span>
  </button>
}
