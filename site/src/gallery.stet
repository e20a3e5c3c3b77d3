// The gallery of the best keepsakes, which the page calls "Best stars". It follows the game, so an
// ending hangs keepsakes up, and undoing that takes them down again.
import json { Json, RawJson }
import ./game { Rolls }
import ./keepsake { Keepsake }
import ./record { Record }

part gallery_damage

pub const capacity = 8

// The highest score is first. Of two that tie, the older stays ahead.
pub type Gallery {
  pub readonly keepsakes: List<Keepsake> = [],
  last_ending: Ending? = none,
  damage: Damage? = none,
}

pub Gallery is Json { keepsakes as "stars", last_ending as "last_game" }

// What's needed to undo a game's end. A game is known by its dice.
data Ending { rolls: Rolls, hung_before: List<Keepsake>, offered: List<Keepsake>? = none }
Ending is Json { hung_before as "stars_before" }

pub fn Gallery.new() -> Gallery { Gallery {} }

pub fn Gallery.has_ending_of(self, record: Record) -> Bool { @last_ending?.rolls == record.rolls }

// Brings the gallery into step with a game, however many of its changes have been missed.
pub fn Gallery.follow(edit self, record: Record) {
  spec before = old self
  spec others = before.without(record)
  spec is_over = record.replay().is_over()
  claim @has_ending_of(record) == is_over
  claim if is_over and not before.has_followed(record) {
    @last_ending?.offered == offered_by(record)
      and every one in @keepsakes { @without(record).has(one) or offered_by(record).has(one) }
  }

  // Whatever is damaged, one leaves only for eight as good, or with the ending that brought it.
  claim if not is_over {
    every one in before.keepsakes { is_fair_to(@keepsakes, one) or before.got_from(record, one) }
  } else if not before.has_ending_of(record) {
    every one in before.keepsakes + offered_by(record) { is_fair_to(@keepsakes, one) }
  }

  // Unless damage has taken one from `others`, the gallery without this game is just those.
  claim if before.has_followed(record) {
    self == before
  } else if every one in before.keepsakes { others.has(one) or before.got_from(record, one) } {
    if is_over {
      @without(record) == all_but(others, offered_by(record))
    } else {
      @keepsakes == others
    }
  }

  if @undone_ending(record) is some(ending) { @take_down(copy ending, record) }
  if not @has_ending_of(record) and record.replay().is_over() { @hang_up(record) }
}

// The last ending, if it's this game's, and the game has since been reopened or ended another way.
fn Gallery.undone_ending(self, record: Record) -> read Ending? {
  ending = try @last_ending
  if ending.rolls != record.rolls { return none }
  if record.replay().is_over() and ending.brought(record, @keepsakes) == offered_by(record) {
    return none
  }

  ending
}

fn Gallery.hang_up(edit self, record: Record) {
  offered = offered_by(record)

  // These may be up already, if what was kept for Undo has been lost.
  hung_before = all_but(@keepsakes, offered)
  @last_ending = Ending { rolls: record.rolls, hung_before, offered }
  @offer(offered)
}

// Takes down what an ending brought, and puts back any that it pushed out.
fn Gallery.take_down(edit self, ending: Ending, record: Record) {
  spec before = old @keepsakes
  spec brought = ending.brought(record, before)
  claim @last_ending is none
  claim every one in before { is_fair_to(@keepsakes, one) or brought.has(one) }
  claim if every one in before { ending.hung_before.has(one) or brought.has(one) } {
    @keepsakes == ending.hung_before
  }

  // Damage may have taken one from `hung_before` that's still hanging.
  missing = all_but(all_but(@keepsakes, ending.hung_before), ending.brought(record, @keepsakes))
  @keepsakes = ending.hung_before
  @last_ending = none
  @offer(missing)
}

// Two tabs can finish the same game, so a keepsake that's already here isn't added again.
fn Gallery.offer(edit self, offered: [Keepsake]) {
  spec before = old @keepsakes
  spec added = all_but(offered, before)
  claim @last_ending == old @last_ending
  claim if added.is_empty() {
    @keepsakes == before
  } else {
    @keepsakes.size == min(before.size + added.size, 8) and every i in 1..@keepsakes.size {
      @keepsakes[i - 1].hoop().score() >= @keepsakes[i].hoop().score()
    }
  }

  // None comes from nowhere, and none is dropped unless the gallery is full of ones as good.
  claim every one in @keepsakes { offered.has(one) or before.has(one) }
  claim every one in before + offered { is_fair_to(@keepsakes, one) }

  // Nor is one's place ever given to a copy of another.
  claim if before.all_distinct(it => it) and offered.all_distinct(it => it) {
    @keepsakes.all_distinct(it => it)
  }

  newcomers = all_but(offered, @keepsakes)
  if newcomers.is_empty() { return }
  @keepsakes.append(newcomers)
  @keepsakes.sort_by(it => -it.hoop().score())
  if @keepsakes.size <= capacity { return }

  // Any that falls off the end scores no more than those that stay.
  prove every one in @keepsakes { is_fair_to(@keepsakes[..capacity], one) }
  @keepsakes.truncate(capacity)
}

// What a finished game offers to the gallery. A rival's keepsake isn't among them.
fn offered_by(record: Record) -> List<Keepsake> {
  if record.rival is not none { return [Keepsake(record, :first)] }
  [Keepsake(record, :first), Keepsake(record, :second)]
}

// What this ending offered. An older save doesn't say, so there it's worked out from the game as it
// now stands: its own offer if it's still over, or else the newcomers that begin with its dice.
fn Ending.brought(self, record: Record, hanging: [Keepsake]) -> List<Keepsake> {
  claim if @offered is some(offered) {
    result == offered
  } else if record.replay().is_over() {
    result == offered_by(record)
  }

  if @offered is some(offered) { return offered }
  if record.replay().is_over() { return offered_by(record) }
  all_but(hanging, @hung_before).filter(it => it.dice.starts_with(Keepsake(record, it.seat).dice))
}

fn all_but(keepsakes: [Keepsake], unwanted: [Keepsake]) -> List<Keepsake> {
  keepsakes.filter(it => not unwanted.has(it))
}

// The rest of this file is only for the claims.

// What the gallery would hold if this game hadn't ended.
spec fn Gallery.without(self, record: Record) -> [Keepsake] {
  if @last_ending is some(last) and last.rolls == record.rolls {
    last.hung_before
  } else {
    @keepsakes
  }
}

spec fn Gallery.got_from(self, record: Record, keepsake: Keepsake) -> Bool {
  @last_ending is some(last)
    and last.rolls == record.rolls
    and last.brought(record, @keepsakes).has(keepsake)
}

// Whether the game is over, and its keepsakes have been offered as they now are.
spec fn Gallery.has_followed(self, record: Record) -> Bool {
  record.replay().is_over()
    and @has_ending_of(record)
    and @last_ending is some(last)
    and last.brought(record, @keepsakes) == offered_by(record)
}

// Whether these have the keepsake, or else are eight that score at least as much.
spec fn is_fair_to(hanging: [Keepsake], keepsake: Keepsake) -> Bool {
  hanging.has(keepsake)
    or (hanging.size == 8
      and every one in hanging { one.hoop().score() >= keepsake.hoop().score() })
}

// Undoing a game's end leaves the gallery with just what it had, even if two tabs saw it.
pub proof fn undone_ending_leaves_no_trace(gallery: Gallery, ended: Record, undone: Record) {
  require ended.replay().is_over() and not undone.replay().is_over() and undone.rolls == ended.rolls
  require not gallery.has_ending_of(ended)
  require every one in gallery.keepsakes { not offered_by(ended).has(one) }
  claim following(following(gallery, ended), undone).keepsakes == gallery.keepsakes
  claim following(following(following(gallery, ended), ended), undone).keepsakes
    == gallery.keepsakes
}

fn following(take gallery: Gallery, record: Record) -> Gallery {
  gallery.follow(record)
  gallery
}
