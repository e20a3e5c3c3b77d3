// The gallery of the best keepsakes, which the page calls "Best stars". It follows the game, so an
// ending hangs keepsakes up, and undoing that takes them down again.
import json { Json, RawJson }
import ./game { Rolls }
import ./keepsake { Keepsake }
import ./record { Record }

part gallery_damage

pub const capacity = 8

// The keepsakes that a finished game offers to the gallery. A rival's isn't among them.
fn offered_by(record: Record) -> List<Keepsake> {
  if record.rival is not none { return [Keepsake(record, :first)] }
  [Keepsake(record, :first), Keepsake(record, :second)]
}

// The last game to finish, which is known by its dice, the gallery's keepsakes without it, and the
// keepsakes that it offered. An older save lacks those.
data Ending { rolls: Rolls, hung_before: List<Keepsake>, offered: List<Keepsake>? = none }
Ending is Json { hung_before as "stars_before" }

// Whether this keepsake came with the game's ending. `record` is that game as it now stands.
fn Ending.brought(self, keepsake: Keepsake, record: Record) -> Bool {
  if @offered is some(offered) { return offered.has(keepsake) }
  not @hung_before.has(keepsake) and keepsake.dice.starts_with(Keepsake(record, keepsake.seat).dice)
}

// The highest score is first. Of two that tie, the older stays ahead.
pub type Gallery {
  pub readonly keepsakes: List<Keepsake> = [],
  last_ending: Ending? = none,
  damage: Damage? = none,
}

pub Gallery is Json { keepsakes as "stars", last_ending as "last_game" }

pub fn Gallery.new() -> Gallery { Gallery {} }

pub fn Gallery.has_ending_of(self, record: Record) -> Bool { @last_ending?.rolls == record.rolls }

// What the gallery would hold if this game hadn't ended.
spec fn Gallery.without(self, record: Record) -> [Keepsake] {
  if @last_ending is some(last) and last.rolls == record.rolls {
    last.hung_before
  } else {
    @keepsakes
  }
}

spec fn Gallery.got_from(self, record: Record, keepsake: Keepsake) -> Bool {
  @last_ending is some(last) and last.rolls == record.rolls and last.brought(keepsake, record)
}

// Whether the game is over, and its keepsakes have been offered as they now are.
spec fn Gallery.has_followed(self, record: Record) -> Bool {
  record.replay().is_over()
    and @has_ending_of(record)
    and @last_ending is some(last)
    and (last.offered is none or last.offered == offered_by(record))
}

// Whether these have the keepsake, or else are eight that score at least as much.
spec fn is_fair_to(keepsakes: [Keepsake], keepsake: Keepsake) -> Bool {
  keepsakes.has(keepsake)
    or (keepsakes.size == 8
      and every kept in keepsakes { kept.hoop().score() >= keepsake.hoop().score() })
}

// Hangs up a game's keepsakes if it's over. If an ending of it has been undone, that one's
// keepsakes come down, and any that they pushed out go back.
pub fn Gallery.follow(edit self, record: Record) {
  spec before = old self
  spec others = before.without(record)
  claim @has_ending_of(record) == record.replay().is_over()
  claim if record.replay().is_over() and not before.has_followed(record) {
    @last_ending?.offered == offered_by(record) and every keepsake in @keepsakes {
      @without(record).has(keepsake) or offered_by(record).has(keepsake)
    }
  }

  // Whatever is damaged, a keepsake leaves only for eight as good, or with the ending that brought
  // it.
  claim if not record.replay().is_over() {
    every keepsake in before.keepsakes {
      is_fair_to(@keepsakes, keepsake) or before.got_from(record, keepsake)
    }
  } else if not before.has_ending_of(record) {
    every keepsake in before.keepsakes + offered_by(record) { is_fair_to(@keepsakes, keepsake) }
  }

  // Unless damage has taken a keepsake from `others`, the gallery without this game is just those.
  claim if before.has_followed(record) {
    self == before
  } else if every keepsake in before.keepsakes {
    others.has(keepsake) or before.got_from(record, keepsake)
  } {
    if record.replay().is_over() {
      @without(record) == all_but(others, offered_by(record))
    } else {
      @keepsakes == others
    }
  }

  is_over = record.replay().is_over()
  offered = offered_by(record)
  if @last_ending is some(last) and last.rolls == record.rolls {
    if is_over and (last.offered else offered) == offered { return }
    @take_down(copy last, record)
  }

  if not is_over { return }

  // These may be up already, if what was kept for Undo has been lost.
  @last_ending = Ending { rolls: record.rolls, hung_before: all_but(@keepsakes, offered), offered }
  @offer(offered)
}

fn Gallery.take_down(edit self, last: Ending, record: Record) {
  claim @last_ending is none
  claim every keepsake in old @keepsakes {
    is_fair_to(@keepsakes, keepsake) or last.brought(keepsake, record)
  }

  claim if every keepsake in old @keepsakes {
    last.hung_before.has(keepsake) or last.brought(keepsake, record)
  } {
    @keepsakes == last.hung_before
  }

  // Damage may have taken a keepsake from `hung_before` that's still on the gallery.
  missing =
    all_but(@keepsakes, last.hung_before).filter(keepsake => not last.brought(keepsake, record))
  @keepsakes = last.hung_before
  @last_ending = none
  @offer(missing)
}

fn all_but(keepsakes: [Keepsake], unwanted: [Keepsake]) -> List<Keepsake> {
  keepsakes.filter(keepsake => not unwanted.has(keepsake))
}

// Undoing a game's end leaves the gallery with just the keepsakes that it had, even if two tabs saw
// it.
pub proof fn undone_ending_leaves_no_trace(gallery: Gallery, ended: Record, undone: Record) {
  require ended.replay().is_over() and not undone.replay().is_over() and undone.rolls == ended.rolls
  require not gallery.has_ending_of(ended)
  require every keepsake in gallery.keepsakes { not offered_by(ended).has(keepsake) }
  claim following(following(gallery, ended), undone).keepsakes == gallery.keepsakes
  claim following(following(following(gallery, ended), ended), undone).keepsakes
    == gallery.keepsakes
}

fn following(take gallery: Gallery, record: Record) -> Gallery {
  gallery.follow(record)
  gallery
}

// Two tabs can finish the same game, so a keepsake that's already here isn't added again.
fn Gallery.offer(edit self, offered: [Keepsake]) {
  spec before = old @keepsakes
  spec added = all_but(offered, before)
  claim @last_ending == old @last_ending
  claim if added.is_empty() {
    @keepsakes == before
  } else {
    @keepsakes.size == min(before.size + added.size, 8) and every i in 1..@keepsakes.size {
      @keepsakes[i - 1].hoop().score() >= @keepsakes[i].hoop().score()
    }
  }

  // No keepsake comes from nowhere, and none is dropped unless the gallery is full of ones as good.
  claim every kept in @keepsakes { offered.has(kept) or before.has(kept) }
  claim every keepsake in before + offered { is_fair_to(@keepsakes, keepsake) }

  // Nor is a keepsake's place ever given to a copy of another.
  claim if before.all_distinct(it => it) and offered.all_distinct(it => it) {
    @keepsakes.all_distinct(it => it)
  }

  newcomers = all_but(offered, @keepsakes)
  if newcomers.is_empty() { return }
  @keepsakes.append(newcomers)
  @keepsakes.sort_by(it => -it.hoop().score())
  if @keepsakes.size > capacity { @keepsakes.truncate(capacity) }
}
