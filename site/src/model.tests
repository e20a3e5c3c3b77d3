// Compares the rules with a slow, plain model, which walks from peg to peg and finds crossings by
// measuring straight lines.
import math { tau }
import ./hoop { Hoop }
import ./ring { Die, Ring, Strand }

// Which side of the line from peg a to peg b another peg is on: 1, -1, or 0 if it's on the line.
fn side(pegs: Int, a: Int, b: Int, other: Int) -> F64 {
  angles = [a, b, other].map(peg => tau * F64(peg) / F64(pegs))
  (x, y) = (angles.map(angle => angle.cos()), angles.map(angle => angle.sin()))
  area = (x[1] - x[0]) * (y[2] - y[0]) - (y[1] - y[0]) * (x[2] - x[0])
  if area.abs() < 0.000001 { 0.0 } else { area.sign() }
}

fn lines_cross(pegs: Int, a: Int, b: Int, c: Int, d: Int) -> Bool {
  side(pegs, a, b, c) * side(pegs, a, b, d) < 0.0
    and side(pegs, c, d, a) * side(pegs, c, d, b) < 0.0
}

test "peg order agrees with straight lines, for every pair of strands on every ring" {
  pegs = each(Ring.all).pegs
  strands = List.filled_by(pegs * pegs, i => Strand { from: i / pegs, to: i % pegs })
  for one in strands {
    for other in strands {
      expect one.crosses(other) == lines_cross(pegs, one.from, one.to, other.from, other.to)
    }
  }
}

data Model {
  pegs: Int,
  start: Int = 0,
  tip: Int = 0,
  closed: List<(Int, Int)> = [],
  open: List<(Int, Int)> = [],
  banked: Int = 0,
  at_risk: Int = 0,
}

fn Model.wind(edit self, die: Die) {
  from = @tip
  for _ in 0..=die {
    @tip = if @tip == @pegs - 1 { 0 } else { @tip + 1 }
  }

  (to, pegs, lines) = (@tip, @pegs, @closed + @open)
  if lines.has((from, to)) or lines.has((to, from)) { return @start_afresh() }

  @at_risk += lines.count(((c, d)) => lines_cross(pegs, from, to, c, d))
  @open.push((from, to))
  if to == @start {
    length = min(@open.size, 8)
    @banked += @at_risk + (length - 1) * (length - 2) / 2
    @closed += @open
    @start_afresh()
  }
}

fn Model.start_afresh(edit self) {
  @start = (@start + 1) % @pegs
  @tip = @start
  @open = []
  @at_risk = 0
}

test "a hoop agrees with the model after every die" (ring: Ring, dice: [Die; 25]) {
  var hoop = Hoop(ring), model = Model { pegs: ring.pegs }
  for die in dice {
    _ = hoop.wind(die)
    model.wind(die)
    expect (hoop.score(), hoop.at_risk()) == (model.banked, model.at_risk)
    expect hoop.strands.map(strand => (Int(strand.from), Int(strand.to)))
      == model.closed + model.open
  }
}
