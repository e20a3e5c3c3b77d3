import json { Json }
import test_tabs { BrowserTab, css }
import ./game { Seat }
import ./helpers { drafted }
import ./pages { open_record, take_dice }
import ./record { Record }
import ./ring { Die, Ring }

with test_tabs

const scores: List<Int> = [140, 138, 128, 113, 85, 72, 66, 45]

const windings: List<List<Die>> = [
  [1, 5, 6, 1, 2, 6, 4, 4, 4, 6, 1, 5, 3, 4, 6, 6, 6, 5, 2, 5, 2, 6, 3, 5, 3],
  [1, 5, 3, 3, 6, 1, 5, 2, 4, 6, 1, 3, 4, 4, 2, 2, 5, 1, 4, 4, 6, 3, 6, 2, 5],
  [6, 3, 5, 4, 6, 6, 3, 4, 5, 3, 4, 6, 6, 3, 4, 6, 6, 5, 4, 3, 4, 3, 1, 6, 6],
  [3, 3, 4, 4, 3, 4, 4, 6, 5, 3, 5, 5, 5, 4, 6, 2, 2, 5, 5, 1, 3, 4, 5, 5, 2],
  [3, 4, 1, 3, 3, 3, 5, 2, 4, 5, 3, 4, 5, 6, 3, 5, 2, 5, 5, 4, 1, 2, 4, 5, 2],
  [2, 1, 4, 4, 6, 4, 4, 6, 6, 3, 5, 6, 1, 5, 5, 4, 2, 3, 4, 4, 2, 6, 6, 4, 3],
  [2, 1, 2, 4, 6, 4, 1, 5, 4, 5, 4, 6, 2, 2, 4, 4, 4, 1, 3, 5, 6, 6, 5, 3, 4],
  [1, 3, 4, 5, 3, 5, 5, 4, 4, 2, 5, 6, 5, 6, 6, 6, 4, 2, 1, 2, 3, 3, 3, 6, 4],
]

const star_lost = "At least one star couldn't be read, so it's left out."
const list_lost = "The saved list of stars couldn't be read, so the gallery started again."

data SavedStar { seat: Seat, winder: Text, opponent: Text, ring: Ring, dice: List<Die> }
SavedStar is Json

fn eight_stars() -> Text {
  json.encode(windings.map(dice => SavedStar {
    seat: :first,
    winder: "You",
    opponent: "Tassel",
    ring: :classic,
    dice,
  }))
}

// In this game against a rival, `finish` makes your last pick, and you end with 98 points.
fn open_with_gallery(shelf: Str) -> BrowserTab {
  yours: List<Die> = [5, 2, 4, 5, 4, 5, 1, 5, 5, 5, 4, 6, 3, 4, 5, 4, 6, 1, 6, 2, 1, 1, 1, 2]
  tab = open_record(Record { ..drafted(yours, [1; 24], [5]), rival: :bobbin })
  tab.store(:local, "shelf", shelf)
  tab.reload()
  tab
}

fn finish(tab: BrowserTab) { take_dice(tab, [3]) }

// The scores in Best stars, and what it says of any damage.
fn gallery(tab: BrowserTab) -> (List<Int>, Text) {
  tab.click("Best stars")
  shown = tab.texts(css("dialog h3")).filter_map(title => title.words().list()[1].to_int())
  warning = tab.texts(css("dialog .warning")).join("")
  expect tab.has_text(css("dialog"), "There are none yet") == (shown.is_empty() and warning == "")
  tab.click("Close")
  (shown, warning)
}

test "one damaged star is left out, and the other seven are kept" {
  damaged = `{"stars":` + eight_stars().replace("[1,5,6,", "[9,5,6,") + "}"
  tab = open_with_gallery(damaged)
  expect gallery(tab) == (scores[1..], star_lost)
  finish(tab)
  if each(false, true) { tab.reload() }
  expect gallery(tab) == ([138, 128, 113, 98, 85, 72, 66, 45], "")
  expect tab.stored(:local, "shelf.unread") == damaged
}

test "damage to what's kept for Undo hides no star" {
  damaged = `{"stars":` + eight_stars() + `,"last_game":{"rolls":[[9]],"stars_before":[]}}`
  tab = open_with_gallery(damaged)
  expect gallery(tab) == (scores, "")
  finish(tab)
  expect gallery(tab) == ([140, 138, 128, 113, 98, 85, 72, 66], "")
  expect tab.stored(:local, "shelf.unread") == damaged
}

test "with no list of stars to read, the gallery starts empty and says why" {
  damaged = each("", "[", "[]", "null", `{}`, `{"stars":null}`, `{"stars":7}`, `{"starz":[]}`)
  tab = open_with_gallery(damaged)
  expect gallery(tab) == ([], list_lost)
  finish(tab)
  tab.reload()
  expect gallery(tab) == ([98], list_lost)
  expect tab.stored(:local, "shelf.unread") == damaged
}
