// The draft: two players take turns choosing from shared rolls, and each winds their own hoop.
import json { Json }
import ./hoop { Hoop, Step, one_more_die, points_of, winding }
import ./nudge { Nudge, NudgeCount, held_after, most_nudges, taken_as }
import ./ring { Die, Ring }

pub const dice_per_roll = 6

// One die is left over, so that the last pick is a choice too. The number of picks is odd, so the
// players take turns at having the first one.
pub const picks_per_roll = 5
pub const rolls_per_game = 10
pub const picks_per_game = picks_per_roll * rolls_per_game

pub type Roll = [Die; dice_per_roll]
pub type Rolls = List<Roll> where it.size == rolls_per_game

// A die's place in its roll.
pub type Slot = Int where 0 <= it < dice_per_roll

pub type Seat = first | second

pub fn Seat.other(self) -> Seat {
  if self == :first { :second } else { :first }
}

// A die to take, and which way to nudge it, if at all.
pub data Pick { slot: Slot, nudge: Nudge? }
pub Pick is Json

pub fn Pick.new(slot: Slot, nudge: Nudge? = none) -> Pick { Pick { slot, nudge } }

// The unnudged picks come first, and then the nudged ones by die, with −1 before +1. Rivals break
// ties in this order.
const every_pick = List.filled_by(dice_per_roll, slot => Pick(slot))
  + List.filled_by(2 * dice_per_roll, i => Pick(i / 2, nudge: Nudge.all[i % 2]))

// The step's die is the number that was wound, after any nudge.
pub data Move { seat: Seat, pick: Pick, step: Step }

// The number that the die showed before any nudge.
pub fn Move.rolled(self) -> Int { @step.die - (@pick.nudge?.shift else 0) }

pub type Game {
  rolls: Rolls,
  hoops: [Hoop; 2],
  held: [NudgeCount; 2] = [most_nudges; 2],
  pub readonly moves: List<Move> = [],
}
  claim @moves.size <= picks_per_game
  // Nobody picks twice in a row.
  claim every i, move in @moves { Int(move.seat) == i % 2 }
  claim @moves.count(move => move.seat == :first) == (@moves.size + 1) / 2
  claim @moves.count(move => move.seat == :second) == @moves.size / 2
  // Each move winds the die that was picked, with its nudge, and no die is picked twice.
  claim every i, move in @moves { move.rolled() == @rolls[i / picks_per_roll][move.pick.slot] }
  claim every later in 0..@moves.size {
    every earlier in later - later % picks_per_roll..later {
      @moves[earlier].pick.slot != @moves[later].pick.slot
    }
  }
  // Both hoops have the same ring, and each is just what its player's moves wound.
  claim @hoops[0].ring == @hoops[1].ring
  claim identical(@hoops[0], winding(dice_of(@moves, :first), @hoops[0].ring))
  claim identical(@hoops[1], winding(dice_of(@moves, :second), @hoops[1].ring))
  // Nobody has a point that they didn't bank by closing a thread, or lacks one that they did.
  claim points_of(@hoops[0].stars) == @moves.sum(move => banked_by(move, :first))
  claim points_of(@hoops[1].stars) == @moves.sum(move => banked_by(move, :second))
  // Each player holds just the nudges that their own moves have left them.
  claim @held[0] == nudges_left(@moves, :first) and @held[1] == nudges_left(@moves, :second)

pub spec fn nudges_left(moves: [Move], seat: Seat) -> Int {
  last = moves.last() else return 3
  had = nudges_left(moves[..moves.size - 1], seat)
  if last.seat != seat { return had }
  if last.pick.nudge is not none { return had - 1 }
  if last.step.outcome is :snaps(_) and had < 3 { had + 1 } else { had }
}

spec fn banked_by(move: Move, seat: Seat) -> Int {
  if move.seat == seat { move.step.outcome.banked() } else { 0 }
}

// The dice that this player took, in order.
pub spec fn dice_of(moves: [Move], seat: Seat) -> [Die] {
  moves.filter(move => move.seat == seat).map(move => move.step.die)
}

pub fn Game.new(ring: Ring, take rolls: Rolls) -> Game {
  claim result.rolls == rolls and result.moves.is_empty()
  claim every seat: Seat { result.hoop(seat).ring == ring and result.nudges(seat) == 3 }

  Game { rolls, hoops: [Hoop(ring), Hoop(ring)] }
}

pub fn Game.hoop(self, seat: Seat) -> read Hoop {
  claim identical(result, winding(dice_of(@moves, seat), result.ring))

  @hoops[Int(seat)]
}

pub fn Game.nudges(self, seat: Seat) -> NudgeCount {
  claim result == nudges_left(@moves, seat)

  @held[Int(seat)]
}

pub fn Game.picks_left(self) -> Int { picks_per_game - @moves.size }

pub fn Game.is_over(self) -> Bool {
  claim result == (@moves.size == 50)
  claim if result {
    dice_of(@moves, :first).size == 25 and dice_of(@moves, :second).size == 25
  }

  @picks_left() == 0
}

// Whose turn it is, or none once the game is over.
pub fn Game.turn(self) -> Seat? {
  if @is_over() { none } else if @moves.size % 2 == 0 { :first } else { :second }
}

pub fn Game.picks_left_for(self, seat: Seat) -> Int {
  // The players share the picks that are left, and an odd one goes to whoever is next.
  claim result == (@picks_left() + if @turn() == seat { 1 } else { 0 }) / 2

  picks_per_game / 2 - @moves.count(move => move.seat == seat)
}

// This counts from 0. The last roll stays on the table when the game ends.
pub fn Game.roll_index(self) -> Int { min(@moves.size / picks_per_roll, rolls_per_game - 1) }

pub fn Game.roll(self) -> Roll { @rolls[@roll_index()] }

// The move that took this die from the roll that's on the table.
pub fn Game.move_that_took(self, slot: Slot) -> Move? {
  @moves[@roll_index() * picks_per_roll..].first_where(move => move.pick.slot == slot)
}

pub fn Game.is_free(self, slot: Slot) -> Bool {
  // Until the game ends, every die is free that hasn't been taken since the dice were last rolled.
  claim result
    == (@moves.size < 50
      and every i in @moves.size - @moves.size % 5..@moves.size { @moves[i].pick.slot != slot })

  not @is_over() and @move_that_took(slot) is none
}

pub fn Game.free_slots(self) -> List<Slot> {
  claim every slot: Slot { result.has(slot) == @is_free(slot) }

  // So a game can't get stuck, and even a roll's last pick has two dice to choose from.
  claim result.size == if @is_over() { 0 } else { 6 - @moves.size % 5 }

  spec taken = @moves[@moves.size - @moves.size % picks_per_roll..]
  var slots = List<Slot>()
  for slot in 0..dice_per_roll {
    invariant slots.size == if @is_over() { 0 } else { slot - taken_below(taken, slot) }

    proof taken_at_most_once(taken, slot)
    if @is_free(slot) { slots.push(slot) }
  }

  slots
}

// The number that this pick would wind for the player whose turn it is, if they can make it.
pub fn Game.number(self, pick: Pick) -> Die? {
  if not @is_free(pick.slot) { return none }
  taken_as(@roll()[pick.slot], pick.nudge, @nudges(try @turn()))
}

pub fn Game.can_pick(self, pick: Pick) -> Bool {
  // Any free die can be taken as it is. A nudge has to be held, and can't go past 1 or 6.
  claim result
    == (@is_free(pick.slot) and @turn() is some(seat) and match pick.nudge {
      none => true
      some(:down) => @nudges(seat) > 0 and @roll()[pick.slot] != 1
      some(:up) => @nudges(seat) > 0 and @roll()[pick.slot] != 6
    })

  @number(pick) is not none
}

pub fn Game.legal_picks(self) -> List<Pick> {
  claim every pick: Pick { result.has(pick) == @can_pick(pick) }

  every_pick.filter(pick => @can_pick(pick))
}

// What this pick would do for the player whose turn it is.
pub fn Game.preview(self, pick: Pick) -> Step? { @hoop(try @turn()).preview(try @number(pick)) }

// Takes a die for the player whose turn it is. Returns false if it can't be taken that way.
pub fn Game.pick(edit self, pick: Pick) -> Bool {
  spec before = old self
  claim result == before.can_pick(pick)
  claim if not result { identical(self, before) }
  claim @rolls == before.rolls

  // Just the picks that can be made have a preview. A pick does what its preview said, and the
  // other player's hoop isn't touched.
  claim result == (before.preview(pick) is not none)
  claim if result {
    before.turn() is some(seat)
      and before.preview(pick) is some(step)
      and step.die == taken_as(before.roll()[pick.slot], pick.nudge, before.nudges(seat))
      and @moves == before.moves + [Move { seat, pick, step }]
      and identical(@hoop(seat), before.hoop(seat).after(step.die))
      and identical(@hoop(seat.other()), before.hoop(seat.other()))
  }

  // Only a player's own nudged pick or unnudged snap changes how many nudges they hold.
  claim every seat: Seat {
    had = before.nudges(seat)
    if not result or before.turn() != seat {
      @nudges(seat) == had
    } else if pick.nudge is not none {
      @nudges(seat) == had - 1
    } else if before.preview(pick)?.outcome is some(:snaps(_)) {
      @nudges(seat) == min(had + 1, 3)
    } else {
      @nudges(seat) == had
    }
  }

  seat = @turn() else return false
  die = @number(pick) else return false
  step = @hoops[Int(seat)].wind(die)
  @held[Int(seat)] = held_after(@held[Int(seat)], pick.nudge, step.outcome)
  @moves.push(Move { seat, pick, step })
  prove dice_of(@moves, seat) == dice_of(before.moves, seat) + [die]
  prove dice_of(@moves, seat.other()) == dice_of(before.moves, seat.other())
  prove identical(@hoops[Int(seat)], before.hoops[Int(seat)].after(die))
  proof one_more_die(dice_of(before.moves, seat), die, @hoops[0].ring)
  true
}

// Who has banked more, or none if they're level. Points at risk don't count, even at the end.
pub fn Game.leader(self) -> Seat? {
  claim every seat: Seat {
    (result == seat) == (@hoop(seat).score() > @hoop(seat.other()).score())
  }

  lead = @hoop(:first).score() - @hoop(:second).score()
  if lead > 0 { :first } else if lead < 0 { :second } else { none }
}

pub spec fn Game.has_rolls(self, rolls: Rolls) -> Bool { @rolls == rolls }

pub spec fn Game.has_picks(self, picks: [Pick]) -> Bool {
  @moves.size == picks.size and every i, move in @moves { move.pick == picks[i] }
}

// Whether two games are the same so far. Their rolls that are yet to come can be anything.
pub spec fn Game.differs_only_in_later_rolls(self, other: Game) -> Bool {
  @hoops[0].ring == other.hoops[0].ring and @moves == other.moves and every i in 0..rolls_per_game {
    i * picks_per_roll > @moves.size or @rolls[i] == other.rolls[i]
  }
}

pub proof fn same_legal_picks(one: Game, other: Game) {
  require every pick: Pick { one.can_pick(pick) == other.can_pick(pick) }
  claim one.legal_picks() == other.legal_picks()

  same_picks_among(one, other, every_pick)
}

proof fn same_picks_among(one: Game, other: Game, picks: [Pick]) {
  require every pick: Pick { one.can_pick(pick) == other.can_pick(pick) }
  claim picks.filter(pick => one.can_pick(pick)) == picks.filter(pick => other.can_pick(pick))

  if not picks.is_empty() { same_picks_among(one, other, picks[..picks.size - 1]) }
}

// How many of these moves took a die from the left of this place.
spec fn taken_below(moves: [Move], place: Int) -> Int {
  moves.count(move => move.pick.slot < place)
}

proof fn taken_at_most_once(moves: [Move], slot: Slot) {
  require every later in 0..moves.size {
    every earlier in 0..later { moves[earlier].pick.slot != moves[later].pick.slot }
  }

  claim taken_below(moves, slot + 1)
    == taken_below(moves, slot) + if moves.any(move => move.pick.slot == slot) { 1 } else { 0 }

  if not moves.is_empty() { taken_at_most_once(moves[..moves.size - 1], slot) }
}
