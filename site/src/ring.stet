// A ring of pegs, and the strands that are stretched between them. Whether two strands cross is
// decided by the order of their pegs, and never by their coordinates.
import json { Json }

// Pegs are numbered clockwise from the top, and the widest ring has 17.
pub type Peg = Int where 0 <= it < 17
pub type Die = Int where 1 <= it <= 6

// With an odd number of pegs, three strands never meet at one spot, so each crossing has its own.
pub table Ring | pegs: Int {
  tight        | 9
  classic      | 13
  wide         | 17
}

pub Ring is Json

// The peg that's this many places clockwise.
pub fn Ring.after(self, peg: Peg, places: u8) -> Peg { (peg + places) % @pegs }

// The thread passes over as many pegs as the die shows, and catches on the next one.
pub fn Ring.landing(self, from: Peg, die: Die) -> Peg {
  claim result < @pegs
  claim if from < @pegs {
    result != from and (result - from - 1 + @pegs) % @pegs == die
  }

  @after(from, u8(die + 1))
}

pub data Strand { from: Peg, to: Peg }

// A strand that's wound backward is still the same strand.
pub fn Strand.repeats(self, other: Strand) -> Bool {
  claim result == (self == other or (@from == other.to and @to == other.from))

  @ends() == other.ends()
}

pub fn Strand.crosses(self, other: Strand) -> Bool {
  // Two strands cross exactly when a walk around the ring meets their ends alternately.
  claim result
    == (is_clockwise(@from, other.from, @to, other.to)
      or is_clockwise(@from, other.to, @to, other.from))

  // Strands that share a peg don't cross.
  claim if @from == other.from or @from == other.to or @to == other.from or @to == other.to {
    not result
  }

  (low, high) = @ends()
  (other_low, other_high) = other.ends()
  low < other_low < high < other_high or other_low < low < other_high < high
}

fn Strand.ends(self) -> (Peg, Peg) { (min(@from, @to), max(@from, @to)) }

// Whether a clockwise walk meets four different pegs in this order.
spec fn is_clockwise(a: Peg, b: Peg, c: Peg, d: Peg) -> Bool {
  a < b < c < d or b < c < d < a or c < d < a < b or d < a < b < c
}

// It makes no difference which strand came first, which way it was wound, or how the ring is
// turned.
pub proof fn crossing_is_symmetric(ring: Ring, a: Strand, b: Strand) {
  require a.from < ring.pegs and a.to < ring.pegs and b.from < ring.pegs and b.to < ring.pegs
  claim a.crosses(b) == b.crosses(a)
  claim a.crosses(b) == Strand { from: a.to, to: a.from }.crosses(b)
  claim a.crosses(b) == turned(ring, a).crosses(turned(ring, b))
}

spec fn turned(ring: Ring, strand: Strand) -> Strand {
  Strand { from: ring.after(strand.from, 1), to: ring.after(strand.to, 1) }
}
