// The dialog that sets up a game.
import widgets/dialog
import ./ring { Ring }
import ./rival { Rival }
import ./session
import ./turns

table describe_rival(rival: Rival) -> Str {
  :bobbin  => "Gentle. Mostly minds its own thread."
  :tassel  => "Sharp. Takes the die that you need."
  :arachne => "Ruthless. Plans the whole roll."
}

table describe_ring(ring: Ring) -> Str {
  :tight   => "Threads snap often."
  :classic => "A fair balance."
  :wide    => "Room for big stars."
}

pub view NewGame(on.close) {
  var chosen_rival = session.record.rival
  var chosen_ring = session.record.ring

  fn start() {
    turns.start_game(@chosen_ring, @chosen_rival)
    on.close()
  }

  <dialog.Dialog aria-label="Set up a game" on.close={on.close()}>
    <form on.submit={start()}>
      <h2>"A new game"</h2>
      // The focus starts here, since a small screen scrolls to wherever it is.
      <fieldset class="opponents">
        <legend>"Play against"</legend>
        for rival in Rival.all {
          <Choice
            name="opponent"
            label={rival.label}
            is_chosen={@chosen_rival == rival}
            takes_focus={true}
            on.choose={@chosen_rival = rival}
          >
            {describe_rival(rival)}
          </Choice>
        }
        <Choice
          name="opponent"
          label="A friend"
          is_chosen={@chosen_rival is none}
          takes_focus={true}
          on.choose={@chosen_rival = none}
        >
          "Share this screen, as Sun and Moon."
        </Choice>
      </fieldset>
      <fieldset class="rings">
        <legend>"Ring"</legend>
        for ring in Ring.all {
          <Choice
            name="ring"
            label="{ring.pegs} pegs"
            is_chosen={@chosen_ring == ring}
            on.choose={@chosen_ring = ring}
          >
            {describe_ring(ring)}
          </Choice>
        }
      </fieldset>
      if not session.current.moves.is_empty() and not session.current.is_over() {
        <p class="muted">"This ends the game that you're playing."</p>
      }
      <footer>
        <button type="button" on.click={on.close()}>"Cancel"</button>
        <button class="primary">"Roll the dice"</button>
      </footer>
    </form>
  </dialog.Dialog>
}

view Choice(
  name: HtmlName,
  label: Str,
  is_chosen: Bool,
  takes_focus: Bool = false,
  on.choose,
  children: view(),
) {
  <label class="choice">
    <input
      type="radio"
      name={name}
      aria-label={label}
      checked={is_chosen}
      autofocus={is_chosen and takes_focus}
      on.change={on.choose()}
    />
    <b>{label}</b>
    <small>children()</small>
  </label>
}
