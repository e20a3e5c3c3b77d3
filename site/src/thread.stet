// One unbroken length of thread, and what it's worth if it closes.
import ./ring { Peg, Strand }

pub type Thread {
  pub readonly start: Peg,
  pub readonly strands: List<Strand> = [],
  // This counts the crossings that its strands made, with each other or with earlier threads.
  pub readonly crossings: Int = 0,
}
  claim @crossings >= 0
  // Each strand begins where the one before it ended.
  claim @strands.is_empty() or @strands[0].from == @start
  claim every i in 1..@strands.size { @strands[i].from == @strands[i - 1].to }

pub fn Thread.new(start: Peg) -> Thread { Thread { start } }

// The peg that the next strand will leave from.
pub fn Thread.tip(self) -> Peg { @strands.last()?.to else @start }

pub fn Thread.is_closed(self) -> Bool { not @strands.is_empty() and @tip() == @start }

pub fn Thread.wind_to(edit self, peg: Peg, crossings: Size) {
  @strands.push(Strand { from: @tip(), to: peg })
  @crossings += crossings
}

pub fn Thread.bonus(self) -> Int { star_bonus(@strands.size) }

// The bonus grows faster than the star does, so that there's a reason to pass up an early close.
// It stops growing, so that crossings still decide most of a score.
pub table star_bonus(strands: Int) -> Int {
  ..=2 => 0
  3    => 1
  4    => 3
  5    => 6
  6    => 10
  7    => 15
  else => 21
}
