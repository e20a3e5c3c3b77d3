// One player's side of the table: their points, their hoop and their next bonus.
import ./aiming { Aim, Landings }
import ./animations
import ./flourish { Flourish }
import ./game { Seat }
import ./hints
import ./hoop_picture { DreamStar, HoopPicture }
import ./keepsake { Keepsake }
import ./nudge { most_nudges }
import ./preview
import ./save_button { SaveButton }
import ./session
import ./thread { star_bonus }
import ./words

pub view Player(seat: Seat) {
  live hoop = session.current.hoop(seat)
  live name = session.record.name(seat)
  live has_turn = session.current.turn() == seat
  live is_over = session.current.is_over()
  live description = "A hoop with {@hoop.stars.size.with_noun("star", "stars")}"
    + " and {@hoop.thread.strands.size.with_noun("open strand", "open strands")}"

  <section class="player seat-{seat.name}" class.active={@has_turn} aria-label={@name}>
    <header>
      <hgroup>
        <h2>{@name}</h2>
        <p class="picks">
          "{session.current.picks_left_for(seat).with_noun("pick", "picks")} left"
        </p>
      </hgroup>
      <dl>
        <div class="at-risk" class.nothing={@is_over or @hoop.at_risk() == 0}>
          <dt>
            if @is_over { "Left open" } else { "At risk" }
          </dt>
          <dd key={@hoop.at_risk()}>"{@hoop.at_risk()}"</dd>
        </div>
        <div class="banked"><dt>"Banked"</dt><dd key={@hoop.score()}>"{@hoop.score()}"</dd></div>
      </dl>
      if not @is_over { <Prospects seat={seat}/> }
    </header>
    <div class="board">
      <HoopPicture hoop={@hoop} seat={seat} label={@description} is_finished={@is_over}>
        if session.current.moves.is_empty() { <DreamStar ring={@hoop.ring}/> }
        <Landings seat={seat}/>
        if @has_turn and preview.step is some(step) {
          <Aim hoop={@hoop} seat={seat} step={step}/>
        }
        for _, shown in animations.playing {
          if shown.move.seat == seat { <Flourish hoop={@hoop} move={shown.move}/> }
        }
      </HoopPicture>
    </div>
    if @is_over {
      <footer>
        <p class="breakdown">{words.breakdown(@hoop)}</p>
        <SaveButton keepsake={Keepsake(session.record, seat)}/>
      </footer>
    } else {
      <BonusLadder strands_if_closed={@hoop.thread.strands.size + 1}/>
    }
  </section>
}

// What a player has to get home with: their nudges, and the number that they need.
view Prospects(seat: Seat) {
  live held = Int(session.current.nudges(seat))

  <div class="prospects">
    <p class="nudges">
      for i in 0..most_nudges { <span class="token" class.spent={i >= @held}></span> }
      {@held.with_noun("nudge", "nudges")}
    </p>
    if hints.closing_number(session.current.hoop(seat)) is some(number) {
      <p class="needed">"Closes with a {number}"</p>
    }
  </div>
}

// Lights the bonus that the thread would earn if its next strand closed it.
view BonusLadder(strands_if_closed: Int) {
  <div class="ladder">
    <p><b>"Star bonus"</b> <small>"for strands"</small></p>
    for strands in 3..=8 {
      <p class="rung" class.lit={min(strands_if_closed, 8) == strands}>
        <b>"+{star_bonus(strands)}"</b>
        <small>
          if strands == 8 { "8+" } else { "{strands}" }
        </small>
      </p>
    }
  </div>
}
