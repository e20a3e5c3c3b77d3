// One player's hoop: a ring of pegs, the stars that they've closed, and the thread in their hand.
import ./ring { Die, Ring, Strand }
import ./thread { Thread, star_bonus }

pub type Outcome = winds | closes(banked: Int, bonus: Int) | snaps(lost: Int)

pub spec fn Outcome.banked(self) -> Int {
  if self is :closes(points, _) { points } else { 0 }
}

// What a die does to a hoop. A strand that snaps crosses nothing.
pub data Step { die: Die, strand: Strand, crossed: List<Strand>, outcome: Outcome }

pub type Hoop {
  pub readonly ring: Ring,
  pub readonly thread: Thread,
  pub readonly stars: List<Thread> = [],
  // These are all the strands that are on the ring, oldest first.
  pub readonly strands: List<Strand> = [],
  // These have come off the ring, and are kept only for the player's picture.
  pub readonly snapped: List<Thread> = [],
}
  // Only a closed thread is a star, and only stars are scored.
  claim every star in @stars { star.is_closed() }
  claim not @thread.is_closed()
  claim @thread.start < @ring.pegs and @thread.tip() < @ring.pegs
  claim @strands == strands_of(@stars) + @thread.strands
  claim has_no_repeats(@strands)
  // Every crossing on the ring has been counted once. Those between stars' strands are banked.
  claim @stars.sum(star => star.crossings) == crossing_pairs(strands_of(@stars))
  claim @stars.sum(star => star.crossings) + @thread.crossings == crossing_pairs(@strands)

spec fn has_no_repeats(strands: [Strand]) -> Bool {
  every later in 0..strands.size {
    every earlier in 0..later { not strands[later].repeats(strands[earlier]) }
  }
}

spec fn crossing_pairs(strands: [Strand]) -> Int {
  last = strands.last() else return 0
  earlier = strands[..strands.size - 1]
  crossing_pairs(earlier) + earlier.count(other => last.crosses(other))
}

spec fn strands_of(stars: [Thread]) -> [Strand] { stars.flat_map(star => star.strands) }

pub spec fn points_of(stars: [Thread]) -> Int {
  stars.sum(star => star.crossings) + stars.sum(star => star.bonus())
}

pub fn Hoop.new(ring: Ring) -> Hoop {
  // Everyone begins at the top of a bare ring, with no points.
  claim result.ring == ring and result.thread.start == 0
  claim result.strands.is_empty() and result.snapped.is_empty()
  claim result.score() == 0 and result.at_risk() == 0

  Hoop { ring, thread: Thread(0) }
}

pub fn Hoop.banked_strands(self) -> [Strand] {
  claim result == strands_of(@stars)

  @strands[..@strands.size - @thread.strands.size]
}

pub fn Hoop.banked_crossings(self) -> Int { @stars.sum(star => star.crossings) }
pub fn Hoop.banked_bonuses(self) -> Int { @stars.sum(star => star.bonus()) }
pub fn Hoop.at_risk(self) -> Int { @thread.crossings }

pub fn Hoop.score(self) -> Int {
  claim result == points_of(@stars)

  @banked_crossings() + @banked_bonuses()
}

// Works out what a die would do, without doing it.
pub fn Hoop.preview(self, die: Die) -> Step {
  from = @thread.tip()
  strand = Strand { from, to: @ring.landing(from, die) }
  if @strands.any(other => strand.repeats(other)) {
    return Step { die, strand, crossed: [], outcome: :snaps(@at_risk()) }
  }

  crossed = @strands.filter(other => strand.crosses(other))
  if strand.to != @thread.start { return Step { die, strand, crossed, outcome: :winds } }

  bonus = star_bonus(@thread.strands.size + 1)
  banked = @at_risk() + crossed.size + bonus
  Step { die, strand, crossed, outcome: :closes(banked, bonus) }
}

pub fn Hoop.wind(edit self, die: Die) -> Step {
  spec before = old self
  spec strand = Strand {
    from: before.thread.tip(),
    to: before.ring.landing(before.thread.tip(), die),
  }

  spec is_repeat = before.strands.any(other => strand.repeats(other))
  spec earned = before.strands.count(other => strand.crosses(other))

  claim result == before.preview(die) and result.strand == strand and @ring == before.ring
  claim (result.outcome is :snaps(_)) == is_repeat
  claim (result.outcome is :closes(_, _)) == (not is_repeat and strand.to == before.thread.start)
  claim match result.outcome {
    :winds => @score() == before.score() and @at_risk() == before.at_risk() + earned
    :closes(banked, bonus) => @score() == before.score() + banked
      and @at_risk() == 0
      and banked == before.at_risk() + earned + bonus
    :snaps(lost) => @score() == before.score() and @at_risk() == 0 and lost == before.at_risk()
  }

  claim points_of(@stars) == points_of(before.stars) + result.outcome.banked()
  claim if is_repeat { @thread.strands.is_empty() } else { @strands == before.strands + [strand] }
  claim result.crossed
    == if is_repeat { [] } else { before.strands.filter(other => strand.crosses(other)) }

  // A star's bonus goes by its length, and the shortest has three strands.
  claim if result.outcome is :closes(_, bonus) {
    length = before.thread.strands.size + 1
    length >= 3 and bonus == [1, 3, 6, 10, 15, 21][min(length, 8) - 3]
  }

  // Only a close adds a star, and only a snap takes a thread off.
  claim @stars.size == before.stars.size + if result.outcome is :closes(_, _) { 1 } else { 0 }
  claim @snapped == if is_repeat { before.snapped + [before.thread] } else { before.snapped }

  // After either, a new thread starts one peg clockwise from where the last one started.
  claim if result.outcome == :winds {
    @thread.start == before.thread.start
  } else {
    @thread.strands.is_empty() and @thread.start == (before.thread.start + 1) % @ring.pegs
  }

  // Whatever the die, nobody loses a banked point or a star.
  claim @score() >= before.score() and @stars.starts_with(before.stars)

  step = @preview(die)
  fresh = Thread(@ring.after(@thread.start, 1))
  if step.outcome is :snaps(_) {
    @strands.truncate(@banked_strands().size)
    @snapped.push(replace(edit @thread, fresh))
  } else {
    @strands.push(step.strand)
    @thread.wind_to(step.strand.to, step.crossed.size)
    if @thread.is_closed() { @stars.push(replace(edit @thread, fresh)) }
  }

  step
}

// A copy of the hoop with one more die wound on it.
pub fn Hoop.after(self, die: Die) -> Hoop {
  var hoop = self
  _ = hoop.wind(die)
  hoop
}

// A new hoop with these dice wound on it.
pub fn wound(dice: [Die], ring: Ring = :classic) -> Hoop {
  claim identical(result, winding(dice, ring))

  var hoop = Hoop(ring)
  for die in dice { _ = hoop.wind(die) }
  hoop
}

// What a bare hoop becomes as these dice are wound on it, one after another.
pub spec fn winding(dice: [Die], ring: Ring) -> Hoop {
  last = dice.last() else return Hoop(ring)
  winding(dice[..dice.size - 1], ring).after(last)
}

pub proof fn one_more_die(dice: [Die], die: Die, ring: Ring) {
  claim identical(winding(dice + [die], ring), winding(dice, ring).after(die))
}
