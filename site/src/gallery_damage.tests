// What's shown and kept of a gallery whose saved text has been damaged.
import json { Json }
import test_tabs { BrowserTab, css }
import ./game { Seat }
import ./helpers/page_readings { gallery_text }
import ./helpers/page_steps {
  open_game, open_record, save_gallery_elsewhere, start_new_game, take_dice,
}
import ./helpers/sample_games { drafted, whole_game }
import ./hoop { wound }
import ./record { Record }
import ./ring { Die, Ring }

with test_tabs

const scores: List<Int> = [140, 138, 128, 113, 85, 72, 66, 45]

const windings: List<List<Die>> = [
  [1, 5, 6, 1, 2, 6, 4, 4, 4, 6, 1, 5, 3, 4, 6, 6, 6, 5, 2, 5, 2, 6, 3, 5, 3],
  [1, 5, 3, 3, 6, 1, 5, 2, 4, 6, 1, 3, 4, 4, 2, 2, 5, 1, 4, 4, 6, 3, 6, 2, 5],
  [6, 3, 5, 4, 6, 6, 3, 4, 5, 3, 4, 6, 6, 3, 4, 6, 6, 5, 4, 3, 4, 3, 1, 6, 6],
  [3, 3, 4, 4, 3, 4, 4, 6, 5, 3, 5, 5, 5, 4, 6, 2, 2, 5, 5, 1, 3, 4, 5, 5, 2],
  [3, 4, 1, 3, 3, 3, 5, 2, 4, 5, 3, 4, 5, 6, 3, 5, 2, 5, 5, 4, 1, 2, 4, 5, 2],
  [2, 1, 4, 4, 6, 4, 4, 6, 6, 3, 5, 6, 1, 5, 5, 4, 2, 3, 4, 4, 2, 6, 6, 4, 3],
  [2, 1, 2, 4, 6, 4, 1, 5, 4, 5, 4, 6, 2, 2, 4, 4, 4, 1, 3, 5, 6, 6, 5, 3, 4],
  [1, 3, 4, 5, 3, 5, 5, 4, 4, 2, 5, 6, 5, 6, 6, 6, 4, 2, 1, 2, 3, 3, 3, 6, 4],
]

const star_lost = "At least one star couldn't be read, so it's left out."
const list_lost = "The saved list of stars couldn't be read, so the gallery started again."

data SavedStar { seat: Seat, winder: Text, opponent: Text, ring: Ring, dice: List<Die> }
SavedStar is Json

fn eight_stars() -> Text {
  json.encode(windings.map(dice => SavedStar {
    seat: :first,
    winder: "You",
    opponent: "Tassel",
    ring: :classic,
    dice,
  }))
}

// In this game against a rival, `finish` makes your last pick, and you end with 98 points.
fn open_with_gallery(text: Str) -> BrowserTab {
  yours: List<Die> = [5, 2, 4, 5, 4, 5, 1, 5, 5, 5, 4, 6, 3, 4, 5, 4, 6, 1, 6, 2, 1, 1, 1, 2]
  open_record(Record { ..drafted(yours, [1; 24], [5]), rival: :bobbin }, gallery: text)
}

fn finish(tab: BrowserTab) { take_dice(tab, [3]) }

// The scores in Best stars, and what it says of any damage.
fn gallery(tab: BrowserTab) -> (List<Int>, Text) {
  tab.click("Best stars")
  shown = tab.texts(css("dialog h3")).filter_map(title => title.words().list()[1].to_int())
  warning = tab.texts(css("dialog .warning")).join("")
  expect tab.has_text(css("dialog"), "There are none yet") == (shown.is_empty() and warning == "")
  tab.click("Close")
  (shown, warning)
}

test "one damaged star is left out, and the other seven are kept" {
  damaged = `{"stars":` + eight_stars().replace("[1,5,6,", "[9,5,6,") + "}"
  tab = open_with_gallery(damaged)
  expect gallery(tab) == (scores[1..], star_lost)
  finish(tab)
  if each(false, true) { tab.reload() }
  expect gallery(tab) == ([138, 128, 113, 98, 85, 72, 66, 45], "")
  expect tab.stored(:local, "shelf.unread") == damaged
}

test "the notice of damage comes back when an undo leaves the gallery short again" {
  tab = open_with_gallery(`{"stars":` + eight_stars().replace("[1,5,6,", "[9,5,6,") + "}")
  finish(tab)
  expect gallery(tab) == ([138, 128, 113, 98, 85, 72, 66, 45], "")
  tab.press("u")
  for _ in 0..2 {
    expect gallery(tab) == ([138, 128, 113, 85, 72, 66, 45], star_lost)
    tab.reload()
  }
}

test "damage to what's kept for Undo hides no star" {
  damaged = `{"stars":` + eight_stars() + `,"last_game":{"rolls":[[9]],"stars_before":[]}}`
  tab = open_with_gallery(damaged)
  expect gallery(tab) == (scores, "")
  finish(tab)
  expect gallery(tab) == ([140, 138, 128, 113, 98, 85, 72, 66], "")
  expect tab.stored(:local, "shelf.unread") == damaged
}

test "opening on the last game to end neither repairs a damaged star nor hides the warning" {
  tab = open_with_gallery(`{"stars":` + eight_stars() + "}")
  finish(tab)
  var tree = json.parse(gallery_text(tab)).tree()

  // An older save doesn't say what its last game offered.
  if each(false, true) { _ = tree.remove_at(["last_game", "offered"]) }
  (place, shown, undone) = each(
    ("0", [138, 128, 113, 98, 85, 72, 66], scores[1..]),
    ("4", [140, 138, 128, 113, 85, 72, 66], scores),
  )
  _ = tree.put_at(["stars", place, "dice", "0"], json.from_int(9))
  save_gallery_elsewhere(tab, tree.json())
  for _ in 0..2 {
    expect gallery(tab) == (shown, star_lost)
    tab.reload()
  }

  tab.click("Undo")
  expect gallery(tab).0 == undone
}

test "an undo keeps a star whose twin in what's kept for Undo is damaged" {
  tab = open_with_gallery(`{"stars":` + eight_stars() + "}")
  finish(tab)
  var tree = json.parse(gallery_text(tab)).tree()
  if each(false, true) { _ = tree.remove_at(["last_game", "offered"]) }
  _ = tree.put_at(["last_game", "stars_before", "0", "dice", "0"], json.from_int(9))
  save_gallery_elsewhere(tab, tree.json())
  tab.reload()
  tab.click("Undo")
  expect gallery(tab) == (scores, "")
}

test "with no list of stars to read, the gallery starts empty and says why" {
  damaged = each("", "[", "[]", "null", `{}`, `{"stars":null}`, `{"stars":7}`, `{"starz":[]}`)
  tab = open_with_gallery(damaged)
  expect gallery(tab) == ([], list_lost)
  finish(tab)
  tab.reload()
  expect gallery(tab) == ([98], list_lost)
  expect tab.stored(:local, "shelf.unread") == damaged
}

test "text that lacks only its last character has no list of stars" {
  damaged = `{"stars":` + eight_stars()
  tab = open_with_gallery(damaged)
  expect gallery(tab) == ([], list_lost)
  finish(tab)
  expect gallery(tab) == ([98], list_lost)
  expect tab.stored(:local, "shelf.unread") == damaged
}

test "a damaged gallery doesn't stop a game from ending, or its stars from being kept" {
  tab = open_game(49, rolls: whole_game)
  save_gallery_elsewhere(
    tab,
    each(
      "[",
      `{"stars":[{"seat":"first","winder":"Sun","opponent":"Moon","ring":"classic","dice":[7]}]}`,
    ),
  )
  take_dice(tab, [4])
  tab.click("Best stars")
  expect tab.texts(css("dialog h3")) == ["Casopix, 11 points", "Casopea, 1 point"]
}

// Follows `route` down from here as far as it goes, and puts this value there.
fn put_junk(edit tree: json.Tree, take path: List<Text>, route: [u8], value: Str) {
  for turn in route {
    steps = tree.edit_at(path.map(step => step[..]), part => steps_into(part)) else break
    if steps.is_empty() { break }
    path.push(steps[Int(turn) % steps.size])
  }

  _ = tree.put_at(path.map(step => step[..]), json.parse(value).tree())
}

fn steps_into(tree: json.Tree) -> List<Text> {
  var steps = List<Text>()
  for _ in tree.root().as_list() else json.no_items { steps.push("{steps.size}") }
  for member in tree.root().as_object() else json.no_members { steps.push(member.name) }
  steps
}

fn readable_stars(text: Str) -> List<SavedStar> {
  var found = List<SavedStar>()
  doc = json.parse(text)
  for item in doc.at("stars").items() {
    if json.try_decode<SavedStar>(item.json()) is some(star) { found.push(star) }
  }

  found
}

fn SavedStar.score(self) -> Int { wound(@dice, ring: @ring).score() }

type Depth = Int where 0 <= it <= 4
data Harm { is_to_undo: Bool, route: [u8; 4], depth: Depth, value: Junk }

// Some of these can be read in some places, as a 3 can among dice.
table Junk | json: Str {
  nine     | "9"
  three    | "3"
  null     | "null"
  list     | "[]"
  word     | `"tight"`
}

test "whatever is damaged, a readable star leaves only for better ones, or if its ending is undone" (
  harms: [Harm; 2],
  is_reloaded: Bool,
  is_undone: Bool,
) {
  set_time_limit(120s)
  tab = open_with_gallery(`{"stars":` + eight_stars() + "}")
  finish(tab)
  var tree = json.parse(gallery_text(tab)).tree()
  games_star = readable_stars(tree.json())[4]
  for harm in harms {
    (part, depth) = if harm.is_to_undo {
      ("last_game", harm.depth)
    } else {
      ("stars", harm.depth + 1)
    }

    put_junk(edit tree, [part], harm.route[..min(depth, 4)], harm.value.json)
  }

  // Without a reload, the page doesn't hear of the damage until it next saves.
  readable = readable_stars(tree.json())
  save_gallery_elsewhere(tab, tree.json(), is_heard: false)
  if is_reloaded { tab.reload() }
  if is_undone { tab.click("Undo") } else { start_new_game(tab, button: "Play again") }

  kept = readable_stars(gallery_text(tab))
  expect not (is_undone and kept.has(games_star))
  for star in readable {
    expect kept.has(star)
      or (is_undone and star == games_star)
      or kept.count(other => other.score() >= star.score()) == 8
  }

  warning = if kept.size < 8 and readable.size < 8 { star_lost } else { "" }
  expect gallery(tab) == (kept.map(star => star.score()), warning)
}
