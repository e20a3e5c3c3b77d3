// The threads' colors. The first player's are warm, and the second's are cool.
import ./game { Seat }
import ./hoop { Outcome }
import ./thread { Thread }

const warm: List<Literal> = ["#ffc857", "#ff6f9c", "#ff9454", "#ffe9c2"]
const cool: List<Literal> = ["#55e0d2", "#b79cff", "#62b0ff", "#b4f08c"]

// A thread's color goes by its starting peg. The last peg and the first have the same one.
pub fn dye(seat: Seat, thread: Thread) -> Literal {
  colors = if seat == :first { warm } else { cool }
  colors[thread.start % colors.size]
}

// The class that colors a die by what it does.
pub table tone(outcome: Outcome) -> Literal {
  :winds        => "winds"
  :closes(_, _) => "closes"
  :snaps(_)     => "snaps"
}
