// The best stars that people have wound in this browser.
import storage
import ./keepsake { Keepsake, Shelf }

live saved = storage.slot("shelf", Shelf())

pub live stars = @saved.value.stars

pub fn offer(star: Keepsake) { @saved.change(it => it.offer(star)) }
