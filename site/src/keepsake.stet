// What a player keeps of a game. Their dice are enough to wind their hoop again.
import json { Json, RawJson }
import ./game { Rolls, Seat }
import ./hoop { Hoop, wound }
import ./record { Record }
import ./ring { Die, Ring }

pub const shelf_size = 8

const beginnings: List<Text> = ["Al", "Vel", "Mir", "Cas", "Zan", "Or"]
const middles: List<Text> = ["an", "er", "ith", "op", "ar", "ul"]
const endings: List<Text> = ["a", "is", "ion", "ix", "us", "ea"]

pub data Keepsake { seat: Seat, winder: Text, opponent: Text, ring: Ring, dice: List<Die> }
Keepsake is Json

pub fn Keepsake.new(record: Record, seat: Seat) -> Keepsake {
  // A star is the very hoop that its player finished with, so it has their score.
  claim identical(result.hoop(), record.replay().hoop(seat))
  claim result.hoop().score() == record.replay().hoop(seat).score()

  Keepsake {
    seat,
    winder: record.name(seat),
    opponent: record.name(seat.other()),
    ring: record.ring,
    dice: record.replay().moves.filter(move => move.seat == seat).map(move => move.step.die),
  }
}

pub fn Keepsake.hoop(self) -> Hoop { wound(@dice, ring: @ring) }

// A star is named by its first three dice, which choose a syllable each.
pub fn Keepsake.name(self) -> Text {
  var name = ""
  for i, syllables in [beginnings, middles, endings] {
    if @dice.get(i) is some(die) { name.add(syllables[die - 1]) }
  }

  name
}

pub fn Keepsake.credit(self) -> Text {
  "Wound by {@winder} against {@opponent}".replace("You", "you")
}

// The stars that a finished game offers to the shelf. A rival's isn't among them.
fn peoples_stars(record: Record) -> List<Keepsake> {
  if record.rival is not none { return [Keepsake(record, :first)] }
  [Keepsake(record, :first), Keepsake(record, :second)]
}

// The last game to finish, which is known by its dice, the shelf's stars without it, and the stars
// that it offered. An older save lacks those.
data LastGame { rolls: Rolls, stars_before: List<Keepsake>, offered: List<Keepsake>? = none }

// Whether this star came with the game's ending. `record` is that game as it now stands.
fn LastGame.brought(self, star: Keepsake, record: Record) -> Bool {
  if @offered is some(offered) { return offered.has(star) }
  not @stars_before.has(star) and star.dice.starts_with(Keepsake(record, star.seat).dice)
}

// What couldn't be read of a saved shelf.
pub type Damage = some_stars | whole_list
Damage is Json

// The highest score is first. Of two that tie, the older stays ahead.
pub type Shelf {
  pub readonly stars: List<Keepsake> = [],
  last_game: LastGame? = none,
  damage: Damage? = none,
}

pub Shelf is Json

pub fn Shelf.new() -> Shelf { Shelf {} }

// Damage is worth telling of until other stars have filled the places that it left.
pub fn Shelf.damage_to_tell(self) -> Damage? {
  if @stars.size < shelf_size { @damage } else { none }
}

// A saved shelf with its parts still unread, so that each can be read by itself.
data ShelfParts is Json { stars: List<RawJson>, last_game: RawJson?, damage: RawJson? }
data LastGameParts is Json { rolls: Rolls, stars_before: List<RawJson>, offered: RawJson? }

// Whether a saved shelf has no list of stars, or any part that can't be read.
pub fn Shelf.is_damaged(text: Str) -> Bool {
  json.try_decode<ShelfParts>(text) is none or json.try_decode<Shelf>(text) is none
}

// All that can be read of a saved shelf.
pub fn Shelf.salvage(text: Str) -> Shelf {
  parts = json.try_decode<ShelfParts>(text) else return Shelf { damage: :whole_list }
  stars = readable_stars(parts.stars)
  damage = if stars.size < parts.stars.size {
    Damage.some_stars
  } else {
    read_part<Damage>(parts.damage)
  }

  last = read_part<LastGameParts>(parts.last_game) else return Shelf { stars, damage }

  // An undo brings back the stars that were pushed out, and not the twin of a damaged one.
  stars_before = readable_stars(last.stars_before).filter(
    star => stars.has(star)
      or (parts.stars.size == shelf_size
        and stars.all(kept => kept.hoop().score() >= star.hoop().score()))
  )
  offered = read_part<List<Keepsake>>(last.offered)
  Shelf { stars, last_game: LastGame { rolls: last.rolls, stars_before, offered }, damage }
}

fn readable_stars(parts: [RawJson]) -> List<Keepsake> {
  parts.filter_map(part => json.try_decode<Keepsake>(part.text()))
}

fn read_part<T: Json + Owned>(part: RawJson?) -> T? { json.try_decode<T>((try part).text()) }

pub fn Shelf.has_ending_of(self, record: Record) -> Bool { @last_game?.rolls == record.rolls }

// What the shelf would hold if this game hadn't ended.
spec fn Shelf.stars_without(self, record: Record) -> [Keepsake] {
  if @last_game is some(last) and last.rolls == record.rolls { last.stars_before } else { @stars }
}

spec fn Shelf.got_from(self, record: Record, star: Keepsake) -> Bool {
  @last_game is some(last) and last.rolls == record.rolls and last.brought(star, record)
}

// Whether the game is over, and its stars have been offered as they now are.
spec fn Shelf.has_followed(self, record: Record) -> Bool {
  record.replay().is_over()
    and @has_ending_of(record)
    and @last_game is some(last)
    and (last.offered is none or last.offered == peoples_stars(record))
}

// Whether these have the star, or else are eight that score at least as much.
spec fn is_fair_to(stars: [Keepsake], star: Keepsake) -> Bool {
  stars.has(star)
    or (stars.size == 8 and every kept in stars { kept.hoop().score() >= star.hoop().score() })
}

// Hangs up a game's stars if it's over. If an ending of it has been undone, that one's stars come
// down, and any that they pushed out go back.
pub fn Shelf.follow(edit self, record: Record) {
  spec before = old self
  spec others = before.stars_without(record)
  claim @has_ending_of(record) == record.replay().is_over()
  claim if record.replay().is_over() and not before.has_followed(record) {
    @last_game?.offered == peoples_stars(record) and every star in @stars {
      @stars_without(record).has(star) or peoples_stars(record).has(star)
    }
  }

  // Whatever is damaged, a star leaves only for eight as good, or with the ending that brought it.
  claim if not record.replay().is_over() {
    every star in before.stars { is_fair_to(@stars, star) or before.got_from(record, star) }
  } else if not before.has_ending_of(record) {
    every star in before.stars + peoples_stars(record) { is_fair_to(@stars, star) }
  }

  // Unless damage has taken a star from `others`, the shelf without this game is just those.
  claim if before.has_followed(record) {
    self == before
  } else if every star in before.stars { others.has(star) or before.got_from(record, star) } {
    if record.replay().is_over() {
      @stars_without(record) == all_but(others, peoples_stars(record))
    } else {
      @stars == others
    }
  }

  is_over = record.replay().is_over()
  offered = peoples_stars(record)
  if @last_game is some(last) and last.rolls == record.rolls {
    if is_over and (last.offered else offered) == offered { return }
    @take_down(copy last, record)
  }

  if not is_over { return }

  // These may be up already, if what was kept for Undo has been lost.
  @last_game = LastGame { rolls: record.rolls, stars_before: all_but(@stars, offered), offered }
  @offer(offered)
}

fn Shelf.take_down(edit self, last: LastGame, record: Record) {
  claim @last_game is none
  claim every star in old @stars { is_fair_to(@stars, star) or last.brought(star, record) }
  claim if every star in old @stars { last.stars_before.has(star) or last.brought(star, record) } {
    @stars == last.stars_before
  }

  // Damage may have taken a star from `stars_before` that's still on the shelf.
  missing = all_but(@stars, last.stars_before).filter(star => not last.brought(star, record))
  @stars = last.stars_before
  @last_game = none
  @offer(missing)
}

fn all_but(stars: [Keepsake], unwanted: [Keepsake]) -> List<Keepsake> {
  stars.filter(star => not unwanted.has(star))
}

// Undoing a game's end leaves the shelf with just the stars that it had, even if two tabs saw it.
pub proof fn undone_ending_leaves_no_trace(shelf: Shelf, ended: Record, undone: Record) {
  require ended.replay().is_over() and not undone.replay().is_over() and undone.rolls == ended.rolls
  require not shelf.has_ending_of(ended)
  require every star in shelf.stars { not peoples_stars(ended).has(star) }
  claim following(following(shelf, ended), undone).stars == shelf.stars
  claim following(following(following(shelf, ended), ended), undone).stars == shelf.stars
}

fn following(take shelf: Shelf, record: Record) -> Shelf {
  shelf.follow(record)
  shelf
}

// Two tabs can finish the same game, so a star that's already here isn't added again.
fn Shelf.offer(edit self, offered: [Keepsake]) {
  spec before = old @stars
  spec added = all_but(offered, before)
  claim @last_game == old @last_game
  claim if added.is_empty() {
    @stars == before
  } else {
    @stars.size == min(before.size + added.size, 8)
      and every i in 1..@stars.size { @stars[i - 1].hoop().score() >= @stars[i].hoop().score() }
  }

  // No star comes from nowhere, and none is dropped unless the shelf is full of ones as good.
  claim every kept in @stars { offered.has(kept) or before.has(kept) }
  claim every star in before + offered { is_fair_to(@stars, star) }

  // Nor is a star's place ever given to a copy of another.
  claim if before.all_distinct(it => it) and offered.all_distinct(it => it) {
    @stars.all_distinct(it => it)
  }

  newcomers = all_but(offered, @stars)
  if newcomers.is_empty() { return }
  @stars.append(newcomers)
  @stars.sort_by(it => -it.hoop().score())
  if @stars.size > shelf_size { @stars.truncate(shelf_size) }
}
