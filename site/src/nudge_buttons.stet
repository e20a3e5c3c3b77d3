// The two buttons that choose a nudge. They show a rival's choice too.
import ./hints
import ./nudge { Nudge }
import ./session

// Like the dice, these are never `disabled`, so that they keep the keyboard's focus.
pub view NudgeButtons() {
  <div class="nudge-buttons" role="group" aria-label="Nudge a die">
    <span aria-hidden="true">"Nudge"</span>
    for way in Nudge.all {
      <button
        class.closes={hints.nudge_closes(session.current, way)}
        aria-pressed={session.chosen_nudge == way}
        aria-disabled={not session.can_nudge}
        on.click={session.toggle_nudge(way)}
      >
        {way.label}
      </button>
    }
  </div>
}
