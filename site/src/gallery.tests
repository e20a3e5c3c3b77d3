import json
import test_tabs { BrowserTab, css, open_tab, wait }
import ./helpers { seeded_record }
import ./keepsake { Shelf }
import ./pages { open_game, open_record, take_dice, whole_game }
import ./ring { Ring }
import ./rival { Rival }

with test_tabs

test "the gallery says when it's empty" {
  tab = open_tab("/")
  tab.click("Best stars")
  expect tab.is_visible("There are none yet. Finish a game, and your star will hang here.")
}

test "a game that's given up before its last pick leaves no star" {
  tab = open_game(48, rolls: whole_game)
  take_dice(tab, [3])
  tab.click("New game")
  tab.click("Roll the dice")
  tab.click("Best stars")
  expect tab.is_visible("There are none yet. Finish a game, and your star will hang here.")
}

test "both friends' stars outlast their game, and can still be saved" {
  tab = open_game(49, rolls: whole_game)
  take_dice(tab, [4])
  tab.click("Play again")
  tab.click("Roll the dice")
  tab.reload()
  tab.click("Best stars")
  expect tab.texts(css("dialog h3")) == ["Casopix, 11 points", "Casopea, 1 point"]
  expect tab.count(css("dialog .bead")) == 5
  tab.click("Save star Casopea")
  expect tab.downloads().map(file => file.name) == ["peg-star-casopea-1.svg"]
}

test "against a rival, only your star is kept, and only once with two tabs open" {
  tab = open_game(49, rolls: whole_game, rival: :bobbin)
  _ = open_tab("/")
  wait(5s)
  tab.click("Best stars")
  expect tab.texts(css("dialog small")) == ["Wound by you against Bobbin"]
}

test "on every ring, a kept star and its picture have the score that the game ended with" {
  ring = each(Ring.all)
  var record = seeded_record(ring, 1)
  last_pick = record.picks.pop() else panic("the game has no picks")
  tab = open_record(record)
  if last_pick.nudge is some(way) { tab.click(way.label) }
  take_dice(tab, [last_pick.slot])
  scores = tab.texts(css(".banked dd")).filter_map(text => text.to_int()).sorted().reversed()
  expect scores[0] > scores[1] > 1

  tab.reload()
  tab.click("Best stars")
  for i, score in scores {
    expect tab.texts(css("dialog h3"))[i].ends_with(", {score} points")
    tab.click(css("dialog li:nth-child({i + 1}) .save"))
    expect tab.downloads()[i].text().contains(">{score} points ·")
  }

  expect tab.count(css("dialog .peg")) == 2 * ring.pegs
}

test "a damaged gallery doesn't stop a game from ending, or its stars from being kept" {
  tab = open_game(49, rolls: whole_game)
  tab.store(
    :local,
    "shelf",
    each(
      "[",
      `{"stars":[{"seat":"first","winder":"Sun","opponent":"Moon","ring":"classic","dice":[7]}]}`,
    ),
  )
  take_dice(tab, [4])
  tab.click("Best stars")
  expect tab.texts(css("dialog h3")) == ["Casopix, 11 points", "Casopea, 1 point"]
}

test "stars that couldn't be saved as the game ended are saved before the next one begins" {
  tab = open_game(49, rolls: whole_game)
  tab.set_storage_full(true)
  take_dice(tab, [4])
  tab.set_storage_full(false)
  tab.click("Play again")
  tab.click("Roll the dice")
  tab.reload()
  tab.click("Best stars")
  expect tab.texts(css("dialog h3")) == ["Casopix, 11 points", "Casopea, 1 point"]
}

test "whenever there's room, a finished game's stars are saved" {
  rival = each(none, some(Rival.bobbin))
  people: List<Text> = if rival is none { ["Sun", "Moon"] } else { ["You"] }

  // With 50 picks and no gallery, the browser stopped after saving the game.
  tab = open_game(each(50, 48), rolls: whole_game, rival: rival)
  for visit in 1..=each(1, 2) {
    is_full = each(false, true)
    tab.set_storage_full(is_full)
    if visit > 1 { tab.reload() }
    if not tab.is_visible("Play again") {
      take_dice(tab, if rival is none { [3, 4] } else { [3] })
    }

    expect is_full or saved_winders(tab) == people
  }

  tab.set_storage_full(false)
  tab.click("Play again")
  tab.click("Roll the dice")
  expect saved_winders(tab) == people
}

fn saved_winders(tab: BrowserTab) -> List<Text> {
  text = tab.stored(:local, "shelf") else return []
  json.decode<Shelf>(text).stars.map(star => star.winder)
}
