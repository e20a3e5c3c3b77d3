// The gallery that this browser keeps, in step with the game that's being played.
import storage
import ./gallery { Gallery }
import ./record { Record }
import ./session

const storage_key = "shelf"

live saved = storage.slot(storage_key, Gallery(), from_text: salvage)

pub live keepsakes = @saved.value.keepsakes
pub live damage = @saved.value.damage_to_tell()

fn salvage(text: Str) -> Gallery? { Gallery.salvage(text) }

// This also runs when the page opens, in case the browser stopped just after saving the game.
task follow_each_change {
  restart on session.record

  follow(session.record)
}

// Follows the game at once, and as it's now saved, since another tab may have just changed it.
pub fn catch_up() {
  session.read_again()
  follow(session.record)
}

// Most picks change nothing here, and so aren't worth a save, unless an earlier one has failed.
fn follow(record: Record) {
  if record.replay().is_over() or @saved.value.has_ending_of(record) or @saved.has_failed {
    set_damage_aside()
    @saved.change(it => it.follow(record))
  }
}

// A slot does this only for text that it can't read at all, and this one reads every text.
fn set_damage_aside() {
  if Storage.get(:local, storage_key) is some(text) and Gallery.is_damaged(text) {
    _ = Storage.set(:local, "{storage_key}.unread", text)
  }
}
