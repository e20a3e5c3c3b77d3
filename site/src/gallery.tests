import test_tabs { css, open_tab, wait }
import ./pages { open_game, take_dice, whole_game }

with test_tabs

test "the gallery says when it's empty" {
  tab = open_tab("/")
  tab.click("Best stars")
  expect tab.is_visible("There are none yet. Finish a game, and your star will hang here.")
}

test "both friends' stars outlast their game, and can still be saved" {
  tab = open_game(49, rolls: whole_game)
  take_dice(tab, [4])
  tab.click("Play again")
  tab.click("Roll the dice")
  tab.reload()
  tab.click("Best stars")
  expect tab.texts(css("dialog h3")) == ["Casopix, 11 points", "Casopea, 1 point"]
  expect tab.count(css("dialog .bead")) == 5
  tab.click("Save star Casopea")
  expect tab.downloads().map(file => file.name) == ["peg-star-casopea-1.svg"]
}

test "against a rival, only your star is kept, and only once with two tabs open" {
  tab = open_game(49, rolls: whole_game, rival: :bobbin)
  _ = open_tab("/")
  wait(5s)
  tab.click("Best stars")
  expect tab.texts(css("dialog small")) == ["Wound by you against Bobbin"]
}
