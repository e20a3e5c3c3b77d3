// What a player keeps of a game. Their dice are enough to wind their hoop again.
import json { Json }
import ./game { Rolls, Seat }
import ./hoop { Hoop, wound }
import ./record { Record }
import ./ring { Die, Ring }

pub const shelf_size = 8

const beginnings: List<Text> = ["Al", "Vel", "Mir", "Cas", "Zan", "Or"]
const middles: List<Text> = ["an", "er", "ith", "op", "ar", "ul"]
const endings: List<Text> = ["a", "is", "ion", "ix", "us", "ea"]

pub data Keepsake { seat: Seat, winder: Text, opponent: Text, ring: Ring, dice: List<Die> }

pub fn Keepsake.new(record: Record, seat: Seat) -> Keepsake {
  // A star is the very hoop that its player finished with, so it has their score.
  claim identical(result.hoop(), record.replay().hoop(seat))
  claim result.hoop().score() == record.replay().hoop(seat).score()

  Keepsake {
    seat,
    winder: record.name(seat),
    opponent: record.name(seat.other()),
    ring: record.ring,
    dice: record.replay().moves.filter(move => move.seat == seat).map(move => move.step.die),
  }
}

pub fn Keepsake.hoop(self) -> Hoop { wound(@dice, ring: @ring) }

// A star is named by its first three dice, which choose a syllable each.
pub fn Keepsake.name(self) -> Text {
  var name = ""
  for i, syllables in [beginnings, middles, endings] {
    if @dice.get(i) is some(die) { name.add(syllables[die - 1]) }
  }

  name
}

pub fn Keepsake.credit(self) -> Text {
  "Wound by {@winder} against {@opponent}".replace("You", "you")
}

// The stars that a finished game offers to the shelf. A rival's isn't among them.
fn peoples_stars(record: Record) -> List<Keepsake> {
  if record.rival is not none { return [Keepsake(record, :first)] }
  [Keepsake(record, :first), Keepsake(record, :second)]
}

// The last game to finish, which is known by its dice, and the shelf's stars without it.
data LastGame { rolls: Rolls, stars_before: List<Keepsake> }

// The highest score is first. Of two that tie, the older stays ahead.
pub type Shelf { pub readonly stars: List<Keepsake> = [], last_game: LastGame? = none }
pub Shelf is Json

pub fn Shelf.new() -> Shelf { Shelf {} }

pub fn Shelf.has_ending_of(self, record: Record) -> Bool { @last_game?.rolls == record.rolls }

// What the shelf would hold if this game hadn't ended.
spec fn Shelf.stars_without(self, record: Record) -> [Keepsake] {
  if @last_game is some(last) and last.rolls == record.rolls { last.stars_before } else { @stars }
}

// Hangs up a game's stars if it's over. If an ending of it has been undone, that one's stars come
// down, and any that they pushed out go back.
pub fn Shelf.follow(edit self, record: Record) {
  spec others = (old self).stars_without(record)
  claim @has_ending_of(record) == record.replay().is_over()
  claim if record.replay().is_over() {
    @stars_without(record) == all_but(others, peoples_stars(record))
  } else {
    @stars == others
  }

  if @last_game is some(last) and last.rolls == record.rolls {
    @stars = last.stars_before
    @last_game = none
  }

  if not record.replay().is_over() { return }
  offered = peoples_stars(record)

  // The page from before Undo may have hung these already.
  @last_game = LastGame { rolls: record.rolls, stars_before: all_but(@stars, offered) }
  for star in offered { @offer(star) }
}

fn all_but(stars: [Keepsake], unwanted: [Keepsake]) -> List<Keepsake> {
  stars.filter(star => not unwanted.has(star))
}

// Undoing a game's end leaves the shelf with just the stars that it had, even if two tabs saw it.
pub proof fn undone_ending_leaves_no_trace(shelf: Shelf, ended: Record, undone: Record) {
  require ended.replay().is_over() and not undone.replay().is_over() and undone.rolls == ended.rolls
  require not shelf.has_ending_of(ended)
  require every star in shelf.stars { not peoples_stars(ended).has(star) }
  claim following(following(shelf, ended), undone).stars == shelf.stars
  claim following(following(following(shelf, ended), ended), undone).stars == shelf.stars
}

fn following(take shelf: Shelf, record: Record) -> Shelf {
  shelf.follow(record)
  shelf
}

// Two tabs can finish the same game, so a star that's already here isn't added again.
fn Shelf.offer(edit self, star: Keepsake) {
  spec before = old @stars
  claim @last_game == old @last_game
  claim if before.has(star) { @stars == before }
  claim if not before.has(star) {
    @stars.size == min(before.size + 1, 8)
      and every i in 1..@stars.size { @stars[i - 1].hoop().score() >= @stars[i].hoop().score() }
  }

  // No star comes from nowhere, and none is dropped unless the shelf is full of ones as good.
  claim every kept in @stars { kept == star or before.has(kept) }
  claim every offered in before + [star] {
    @stars.has(offered)
      or (@stars.size == 8
        and every kept in @stars { kept.hoop().score() >= offered.hoop().score() })
  }

  // Nor is a star's place ever given to a copy of another.
  claim if before.all_distinct(it => it) { @stars.all_distinct(it => it) }

  if @stars.has(star) { return }
  @stars.push(star)
  @stars.sort_by(it => -it.hoop().score())
  if @stars.size > shelf_size { @stars.truncate(shelf_size) }
}
