// The best stars that people have wound in this browser.
import storage
import ./keepsake { Shelf }
import ./record { Record }

live saved = storage.slot("shelf", Shelf(), from_text: salvage)

pub live stars = @saved.value.stars
pub live damage = @saved.value.damage_to_tell()

fn salvage(text: Str) -> Shelf? { Shelf.salvage(text) }

// Most picks change nothing here, and so aren't worth a save, unless an earlier one has failed.
pub fn follow(record: Record) {
  if record.replay().is_over() or @saved.value.has_ending_of(record) or @saved.has_failed {
    set_damage_aside()
    @saved.change(it => it.follow(record))
  }
}

// A slot does this only for text that it can't read at all, and this one reads every text.
fn set_damage_aside() {
  if Storage.get(:local, "shelf") is some(text) and Shelf.is_damaged(text) {
    _ = Storage.set(:local, "shelf.unread", text)
  }
}
