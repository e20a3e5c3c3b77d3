// What takes the tray's place when the game is over.
import ./race { Race }
import ./session
import ./words

pub view Results(on.play_again) {
  <section class="results" aria-label="The result">
    <h2 class="seat-{session.current.leader()?.name else "neither"}" tabindex="-1" autofocus>
      {words.verdict(session.record, session.current)}
    </h2>
    <Race record={session.record}/>
    <button class="primary" on.click={on.play_again()}>"Play again"</button>
  </section>
}
