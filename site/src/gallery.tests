// The gallery's own rules. saved_gallery.tests has the page's use of them.
import ./helpers/sample_games { seeded_record }
import ./ring { Die }

fn sample(winder: Str, take dice: List<Die>) -> Keepsake {
  Keepsake { seat: :first, winder, opponent: "Moon", ring: :classic, dice }
}

test "a full gallery drops its lowest star, and the newest of those that tie" {
  var gallery = Gallery()
  for i in 1..=9 { gallery.offer([sample("{i}", [3, 3, 4])]) }
  gallery.offer([sample("best", [4, 4, 4, 4, 5])])
  gallery.offer([sample("best", [4, 4, 4, 4, 5])])
  expect gallery.keepsakes.map(it => it.winder) == ["best", "1", "2", "3", "4", "5", "6", "7"]
}

test "an undone ending gives back the stars that it pushed off a full gallery" {
  var gallery = Gallery()
  for i in 1..=8 { gallery.offer([sample("{i}", [3, 3, 4])]) }
  var record = Record { ..seeded_record(:classic, 1), rival: each(none, :tassel) }
  before = copy gallery

  // Each tab that's open follows the game.
  for _ in 0..each(1, 2) { gallery.follow(record) }
  expect gallery.keepsakes.last()?.winder == if record.rival is none { "6" } else { "7" }
  record.undo(copy record)
  gallery.follow(record)
  expect gallery == before
}

test "a later game, finished or not, takes down no star of an earlier one" {
  var gallery = Gallery(), later = seeded_record(:classic, 2)
  gallery.follow(seeded_record(:classic, 1))
  earlier = copy gallery.keepsakes
  if each(true, false) { gallery.follow(later) }
  later.undo(copy later)
  gallery.follow(later)
  expect gallery.keepsakes == earlier and earlier.size == 2
}

test "a second ending replaces the first, though the gallery never heard of the undo" {
  first = seeded_record(:classic, 1)
  var second = copy first, gallery = Gallery()
  second.undo(first)
  other_pick = second.replay()
      .legal_picks()
      .first_where(
        pick => pick != first.picks[49]
          and second.replay().preview(pick)?.die != first.replay().moves[49].step.die
      )
    else panic("there's no other pick")
  second.picks.push(other_pick)
  gallery.follow(first)
  gallery.follow(second)
  expect gallery.keepsakes.size == 2 and offered_by(second).all(it => gallery.keepsakes.has(it))
}
