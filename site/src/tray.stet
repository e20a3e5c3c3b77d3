// The shared roll, in the middle of the table.
import ./die_face { DieFace }
import ./game { Slot, dice_per_roll, rolls_per_game }
import ./session

pub view Tray() {
  <section class="tray" aria-label="The shared roll">
    <header>
      if session.current.turn() is some(seat) {
        <h2 class="seat-{seat.name}">"{session.setup.name(seat)} to pick"</h2>
      }
      <p class="roll-count">"Roll {session.current.roll_index() + 1} of {rolls_per_game}"</p>
    </header>
    <div class="dice">
      for slot in 0..dice_per_roll { <DieButton slot={slot}/> }
    </div>
  </section>
}

// It's never `disabled`, since that would take the keyboard's focus away after every pick.
view DieButton(slot: Slot) {
  live die = session.current.roll()[slot]
  live taker = session.current.move_that_took(slot).map(move => session.setup.name(move.seat))

  <button
    id="die-{slot}"
    class="plain die"
    class.taken={@taker is not none}
    aria-label="Skip {@die}"
    aria-disabled={not session.current.can_pick(slot)}
    on.click={session.pick(slot)}
  >
    <span class="cube" key={session.current.roll_index()}><DieFace die={@die}/></span>
    <span class="caption">{@taker else ""}</span>
  </button>
}
