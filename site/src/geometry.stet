// Where things are drawn, with a hoop's center at the origin. No rule depends on this.
import math { tau }
import ./ring { Peg, Ring, Strand }

pub const peg_radius = 100.0

pub data Point { x: F64, y: F64 }

pub fn peg_point(ring: Ring, peg: Peg, radius: F64 = peg_radius) -> Point {
  angle = tau * F64(peg) / F64(ring.pegs)
  rounded(radius * angle.sin(), -radius * angle.cos())
}

// Where two strands meet, given that they cross.
pub fn crossing_point(ring: Ring, one: Strand, other: Strand) -> Point {
  (a, b) = (peg_point(ring, one.from), peg_point(ring, one.to))
  (c, d) = (peg_point(ring, other.from), peg_point(ring, other.to))
  along = ((c.x - a.x) * (d.y - c.y) - (c.y - a.y) * (d.x - c.x))
    / ((b.x - a.x) * (d.y - c.y) - (b.y - a.y) * (d.x - c.x))
  rounded(a.x + along * (b.x - a.x), a.y + along * (b.y - a.y))
}

// Everywhere that two of these strands cross.
pub fn crossing_points(ring: Ring, strands: [Strand]) -> List<Point> {
  var points = List<Point>()
  for i, strand in strands {
    for earlier in strands[..i] {
      if strand.crosses(earlier) { points.push(crossing_point(ring, strand, earlier)) }
    }
  }

  points
}

// An SVG path along strands that are joined end to end.
pub fn path_along(ring: Ring, strands: [Strand]) -> Text {
  first = strands.first() else return ""
  points = ([first.from] + strands.map(strand => strand.to)).map(peg => peg_point(ring, peg))
  "M" + points.map(point => "{point.x.to_fixed(1)},{point.y.to_fixed(1)}").join(" L")
}

// Adding zero turns a negative zero into a plain one.
fn rounded(x: F64, y: F64) -> Point { Point { x: x.round_to(1) + 0.0, y: y.round_to(1) + 0.0 } }
