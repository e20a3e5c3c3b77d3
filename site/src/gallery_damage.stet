// Reads as much as it can of a saved gallery, so that damage to one part costs no other.
part of gallery

// What couldn't be read.
pub type Damage = some_stars | whole_list
Damage is Json

// Damage is worth telling of whenever the gallery isn't full.
pub fn Gallery.damage_to_tell(self) -> Damage? {
  if @keepsakes.size < capacity { @damage } else { none }
}

// A saved gallery's parts, by their saved names. They're still unread, so each can be tried alone.
data GalleryParts is Json { stars: List<RawJson>, last_game: RawJson?, damage: RawJson? }
data EndingParts is Json { rolls: Rolls, stars_before: List<RawJson>, offered: RawJson? }

// Whether a saved gallery has no list of keepsakes, or any part that can't be read.
pub fn Gallery.is_damaged(text: Str) -> Bool {
  json.try_decode<GalleryParts>(text) is none or json.try_decode<Gallery>(text) is none
}

pub fn Gallery.salvage(text: Str) -> Gallery {
  parts = json.try_decode<GalleryParts>(text) else return Gallery { damage: :whole_list }
  keepsakes = readable(parts.stars)
  damage = if keepsakes.size < parts.stars.size {
    Damage.some_stars
  } else {
    read_part<Damage>(parts.damage)
  }

  Gallery { keepsakes, last_ending: salvage_ending(parts, keepsakes), damage }
}

// An undo hangs up whatever is in `hung_before`. If one of those has since been damaged in the
// gallery, its sound copy here would bring it back, so that copy is left out too.
fn salvage_ending(parts: GalleryParts, hanging: [Keepsake]) -> Ending? {
  ending = try read_part<EndingParts>(parts.last_game)
  hung_before = readable(ending.stars_before)
    .filter(it => hanging.has(it) or may_have_been_pushed_out(it, hanging, parts.stars.size))
  Ending { rolls: ending.rolls, hung_before, offered: read_part<List<Keepsake>>(ending.offered) }
}

// An ending pushes a keepsake out only if the gallery is then full, and all that stay score at
// least as much. `places_filled` counts the damaged ones too, since they took up room at the time.
fn may_have_been_pushed_out(keepsake: Keepsake, hanging: [Keepsake], places_filled: Int) -> Bool {
  places_filled == capacity and hanging.all(it => it.hoop().score() >= keepsake.hoop().score())
}

fn readable(parts: [RawJson]) -> List<Keepsake> {
  parts.filter_map(part => json.try_decode<Keepsake>(part.text()))
}

fn read_part<T: Json + Owned>(part: RawJson?) -> T? { json.try_decode<T>((try part).text()) }
