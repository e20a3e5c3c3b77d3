// The best stars that people have wound in this browser.
import storage
import ./keepsake { Shelf }
import ./record { Record }

live saved = storage.slot("shelf", Shelf())

pub live stars = @saved.value.stars

// Most picks change nothing here, and so aren't worth a save, unless an earlier one has failed.
pub fn follow(record: Record) {
  if record.replay().is_over() or @saved.value.has_ending_of(record) or @saved.has_failed {
    @saved.change(it => it.follow(record))
  }
}
