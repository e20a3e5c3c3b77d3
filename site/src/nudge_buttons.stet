// The two buttons that choose a nudge. They show a rival's choice too.
import ./hints
import ./nudge { Nudge }
import ./nudging
import ./preview
import ./session

// Like the dice, these are never `disabled`, so that they keep the keyboard's focus.
pub view NudgeButtons() {
  <div class="nudge-buttons" role="group" aria-label="Nudge a die">
    <span aria-hidden="true">"Nudge"</span>
    for way in Nudge.all {
      <button
        class.closes={hints.nudge_closes(session.current, way)}
        aria-pressed={preview.nudge == way}
        aria-disabled={not nudging.can_choose}
        on.click={nudging.toggle(way)}
      >
        {way.label}
      </button>
    }
  </div>
}
