// What a player keeps of a game. Their dice are enough to wind their hoop again.
import json { Json }
import ./game { Seat }
import ./hoop { Hoop, wound }
import ./record { Record }
import ./ring { Die, Ring }

pub const shelf_size = 8

const beginnings: List<Text> = ["Al", "Vel", "Mir", "Cas", "Zan", "Or"]
const middles: List<Text> = ["an", "er", "ith", "op", "ar", "ul"]
const endings: List<Text> = ["a", "is", "ion", "ix", "us", "ea"]

pub data Keepsake { seat: Seat, winder: Text, opponent: Text, ring: Ring, dice: List<Die> }

pub fn Keepsake.new(record: Record, seat: Seat) -> Keepsake {
  // A star is the very hoop that its player finished with, so it has their score.
  claim identical(result.hoop(), record.replay().hoop(seat))
  claim result.hoop().score() == record.replay().hoop(seat).score()

  Keepsake {
    seat,
    winder: record.name(seat),
    opponent: record.name(seat.other()),
    ring: record.ring,
    dice: record.replay().moves.filter(move => move.seat == seat).map(move => move.step.die),
  }
}

pub fn Keepsake.hoop(self) -> Hoop { wound(@dice, ring: @ring) }

// A star is named by its first three dice, which choose a syllable each.
pub fn Keepsake.name(self) -> Text {
  var name = ""
  for i, syllables in [beginnings, middles, endings] {
    if @dice.get(i) is some(die) { name.add(syllables[die - 1]) }
  }

  name
}

pub fn Keepsake.credit(self) -> Text {
  "Wound by {@winder} against {@opponent}".replace("You", "you")
}

// The highest score is first. Of two that tie, the older stays ahead.
pub type Shelf { pub readonly stars: List<Keepsake> = [] }
pub Shelf is Json

pub fn Shelf.new() -> Shelf { Shelf {} }

// Two tabs can finish the same game, so a star that's already here isn't added again.
pub fn Shelf.offer(edit self, star: Keepsake) {
  spec before = old @stars
  claim if before.has(star) { @stars == before }
  claim if not before.has(star) {
    @stars.size == min(before.size + 1, 8)
      and every i in 1..@stars.size { @stars[i - 1].hoop().score() >= @stars[i].hoop().score() }
  }

  // No star comes from nowhere, and none is dropped unless the shelf is full of ones as good.
  claim every kept in @stars { kept == star or before.has(kept) }
  claim every offered in before + [star] {
    @stars.has(offered)
      or (@stars.size == 8
        and every kept in @stars { kept.hoop().score() >= offered.hoop().score() })
  }

  // Nor is a star's place ever given to a copy of another.
  claim if before.all_distinct(it => it) { @stars.all_distinct(it => it) }

  if @stars.has(star) { return }
  @stars.push(star)
  @stars.sort_by(it => -it.hoop().score())
  if @stars.size > shelf_size { @stars.truncate(shelf_size) }
}
