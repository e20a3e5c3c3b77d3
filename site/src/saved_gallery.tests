// Which keepsakes the page saves as games end and are undone, even with two tabs or full storage.
import test_tabs { css, open_tab, wait }
import ./game { Pick }
import ./helpers/page_readings { picks_left, saved_game, saved_winders }
import ./helpers/page_steps {
  open_game, save_elsewhere, save_gallery_elsewhere, start_new_game, take_dice,
}
import ./helpers/sample_games { bare_gallery, seeded_record, whole_game }
import ./keepsake { Keepsake }
import ./record { Record }
import ./rival { Rival }

with test_tabs

test "a game that's given up before its last pick leaves no star" {
  tab = open_game(48, rolls: whole_game)
  take_dice(tab, [3])
  start_new_game(tab)
  tab.click("Best stars")
  expect tab.is_visible("There are none yet. Finish a game, and your star will hang here.")
}

test "both friends' stars outlast their game, and can still be saved" {
  tab = open_game(49, rolls: whole_game)
  take_dice(tab, [4])
  start_new_game(tab, button: "Play again")
  tab.reload()
  tab.click("Best stars")
  expect tab.texts(css("dialog h3")) == ["Casopix, 11 points", "Casopea, 1 point"]
  expect tab.count(css("dialog .bead")) == 5
  tab.click("Save star Casopea")
  expect tab.downloads().map(file => file.name) == ["peg-star-casopea-1.svg"]
}

test "against a rival, only your star is kept, and only once with two tabs open" {
  tab = open_game(49, rolls: whole_game, rival: :bobbin)
  _ = open_tab("/")
  wait(5s)
  tab.click("Best stars")
  expect tab.texts(css("dialog small")) == ["Wound by you against Bobbin"]
}

test "stars that couldn't be saved as the game ended are saved before the next one begins" {
  tab = open_game(49, rolls: whole_game)
  tab.set_storage_full(true)
  take_dice(tab, [4])
  tab.set_storage_full(false)
  start_new_game(tab, button: "Play again")
  tab.reload()
  tab.click("Best stars")
  expect tab.texts(css("dialog h3")) == ["Casopix, 11 points", "Casopea, 1 point"]
}

test "whenever there's room, a finished game's stars are saved" {
  rival = each(none, some(Rival.bobbin))
  people: List<Text> = if rival is none { ["Sun", "Moon"] } else { ["You"] }

  // With 50 picks and no gallery, the browser stopped after saving the game.
  tab = open_game(each(50, 48), rolls: whole_game, rival: rival)
  for visit in 1..=each(1, 2) {
    is_full = each(false, true)
    tab.set_storage_full(is_full)
    if visit > 1 { tab.reload() }
    if not tab.is_visible("Play again") {
      take_dice(tab, if rival is none { [3, 4] } else { [3] })
    }

    expect is_full or saved_winders(tab) == people
  }

  tab.set_storage_full(false)
  start_new_game(tab, button: "Play again")
  expect saved_winders(tab) == people
}

test "an undone ending leaves no trace in the scores, the chart, the gallery or a picture" {
  // Moon closes a triangle with the last pick, and then takes the other die instead.
  tab = open_game(49, rolls: whole_game)
  other = open_tab("/")
  take_dice(tab, [4])
  expect saved_winders(tab) == ["Sun", "Moon"]
  tab.press("u")
  expect other.is_visible("Moon, take a die") and saved_winders(tab) == []
  if each(false, true) { tab.reload() }
  tab.press("1")
  expect tab.texts(css(".banked dd")) == ["11", "0"]
  expect tab.attribute(css(".seat-second .kept"), "d") == "M0,100 H250"
  tab.click(css(".seat-second .save"))
  expect tab.downloads()[0].text().contains(">0 points")
  other.click("Best stars")
  expect other.texts(css("dialog h3")) == ["Casopix, 11 points", "Casopea, 0 points"]
}

test "a star that an undone ending pushed out of a full gallery comes back" {
  tab = open_game(48, rolls: whole_game, rival: :bobbin)
  triangles = List.filled_by(8, i => Keepsake {
    seat: :first,
    winder: "{i}",
    opponent: "Moon",
    ring: :classic,
    dice: [3, 3, 4],
  })

  save_gallery_elsewhere(tab, bare_gallery(triangles))
  take_dice(tab, [3])
  expect saved_winders(tab) == ["You", "0", "1", "2", "3", "4", "5", "6"]
  tab.reload()
  tab.click("Undo")
  expect picks_left(tab) == ["1 pick left", "1 pick left"]
  expect saved_winders(tab) == ["0", "1", "2", "3", "4", "5", "6", "7"]
}

test "an undone ending's stars come down even if the browser stopped just after the undo" {
  tab = open_game(50, rolls: whole_game)
  game = saved_game(tab)
  save_elsewhere(tab, Record { ..game, picks: game.picks[..49] }, is_heard: false)
  expect saved_winders(tab) == ["Sun", "Moon"]
  tab.reload()
  expect saved_winders(tab) == []
}

test "an undone ending's stars come down once there's room to save that" {
  tab = open_game(50, rolls: whole_game)
  tab.set_storage_full(true)
  tab.click("Undo")
  tab.set_storage_full(false)
  start_new_game(tab)
  expect saved_winders(tab) == []
}

test "a new game keeps the last one's stars just if it's over, though another tab just changed that" {
  is_over = each(false, true)
  tab = open_game(if is_over { 49 } else { 50 }, rolls: whole_game)
  game = saved_game(tab)
  picks = if is_over { game.picks + [Pick(4)] } else { game.picks[..49] }
  save_elsewhere(tab, Record { ..game, picks }, is_heard: false)
  start_new_game(tab)
  expect saved_winders(tab).size == if is_over { 2 } else { 0 }
}

test "an undo that's dropped for another tab's new game leaves the stars up" {
  tab = open_game(50, rolls: whole_game)
  next_game = Record { ..seeded_record(:classic, 1), picks: [] }
  save_elsewhere(tab, next_game, is_heard: false)
  tab.click("Undo")
  expect saved_game(tab) == next_game and saved_winders(tab) == ["Sun", "Moon"]
}
