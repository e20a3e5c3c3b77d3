// The words under the dice: what a die would do, and what has just happened.
import ./game { picks_per_roll }
import ./hints
import ./preview
import ./session
import ./words

pub view Commentary() {
  <div class="words">
    if session.current.picks_left() <= picks_per_roll {
      <p class="last-roll">"Last roll! A thread that's left open scores nothing."</p>
    }
    <div class="commentary"><Forecast/><LatestMoves/></div>
  </div>
}

view Forecast() {
  if preview.slot is some(slot) and preview.step is some(step) and not session.is_rivals_turn {
    <p class="forecast">
      {words.forecast(step)}
      if hints.points_blocked(session.current, slot) is some(blocked) {
        " It blocks a star worth {blocked}."
      }
    </p>
  } else if session.current.roll_index() == 0 {
    <p class="forecast">
      "A die skips that many pegs. Cross strands for points, then land on your ★ peg to bank them."
    </p>
  }
}

view LatestMoves() {
  live moves = session.current.moves

  <div class="moves" role="log" aria-label="The latest moves">
    for i in max(@moves.size - 2, 0)..@moves.size {
      move = @moves.get(i) else continue
      <p class="seat-{move.seat.name}">{words.report(session.record.name(move.seat), move)}</p>
    }
  </div>
}
