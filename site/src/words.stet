// The page's sentences about dice and moves.
import ./game { Game, Move, Seat }
import ./hoop { Hoop, Step }
import ./record { Record }

pub fn prompt(record: Record, seat: Seat) -> Text {
  match (record.rival, seat) {
    (some(_), :first) => "Take a die"
    (some(rival), :second) => "{rival.label} is choosing…"
    (none, _) => "{record.name(seat)}, take a die"
  }
}

// This has to fit under a die.
pub fn caption(step: Step) -> Text {
  match step.outcome {
    :winds => "+{step.crossed.size}"
    :closes(banked, _) => "Bank {banked}"
    :snaps(_) => "Snap"
  }
}

pub fn forecast(step: Step) -> Text {
  skip = "Skip {step.die.with_noun("peg", "pegs")}"
  match step.outcome {
    :winds if step.crossed.is_empty() => "{skip}, crossing nothing."
    :winds => "{skip} and cross {step.crossed.size.with_noun("strand", "strands")}."
    :closes(banked, bonus) =>
      "{skip} and close the star: {banked - bonus} for crossings, and a bonus of {bonus}."
    :snaps(0) => "That repeats a strand, so the thread would snap."
    :snaps(lost) => "That repeats a strand, so the thread would snap and lose {points(lost)}."
  }
}

pub fn report(name: Str, move: Move) -> Text {
  step = move.step
  took = if move.pick.nudge is none {
    "{name} took a {step.die}"
  } else {
    "{name} nudged a {move.rolled()} to a {step.die}"
  }

  match step.outcome {
    :winds if step.crossed.is_empty() => "{took}."
    :winds => "{took} and crossed {step.crossed.size.with_noun("strand", "strands")}."
    :closes(banked, _) => "{took}, closed a star and banked {points(banked)}."
    :snaps(0) => "{took} and snapped the thread."
    :snaps(lost) => "{took}, snapped the thread and lost {points(lost)}."
  }
}

pub fn verdict(record: Record, game: Game) -> Text {
  winner = game.leader() else return "It's a tie"
  margin = game.hoop(winner).score() - game.hoop(winner.other()).score()
  if record.rival is not none and winner == :first { return "You win by {margin}!" }
  "{record.name(winner)} wins by {margin}"
}

// Where a final score came from.
pub fn breakdown(hoop: Hoop) -> Text {
  if hoop.stars.is_empty() { return "No thread was closed" }
  crossings = hoop.banked_crossings().with_noun("crossing", "crossings")
  "{crossings} + {hoop.banked_bonuses()} for {hoop.stars.size.with_noun("star", "stars")}"
}

pub fn points(count: Int) -> Text { count.with_noun("point", "points") }
