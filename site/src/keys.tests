// Taking a die by key, and what holds for every key. The keys for a nudge are in nudging.tests, and
// U is in undo.tests.
import test_tabs { css, wait }
import ./game { Roll }
import ./helpers/page_readings { picks_left }
import ./helpers/page_steps { open_game, press_keys }
import ./helpers/sample_games { one_to_six }

with test_tabs

test "a number key takes that die, once, if it's on the table" {
  tab = open_game(0)
  tab.press("3")
  expect tab.count(css(".taken")) == 0
  tab.key_down("4")
  wait(1s)
  tab.key_repeat("4")
  tab.key_up("4")
  tab.press("1")
  expect tab.texts(css(".moves p")) == ["Sun took a 4.", "Moon took a 1."]
}

test "each number has its key" {
  number = each(1..7)
  tab = open_game(0, rolls: [[6, 1, 5, 2, 3, 4]])
  tab.press("{number}")
  expect tab.texts(css(".moves p")) == ["Sun took a {number}."]
}

test "holding Enter on a die doesn't take the next roll's die too" {
  tab = open_game(4)
  tab.focus(css("#die-4"))
  tab.key_down("enter")
  wait(1s)
  tab.key_repeat("enter")
  expect tab.is_visible("Roll 2 of 10") and tab.count(css(".taken")) == 0
}

test "keys don't play the game behind a dialog" {
  tab = open_game(0)
  tab.press(each("n", "?"))
  tab.press("4")
  expect tab.count(css(".taken")) == 0
  tab.press("escape")
  tab.press("4")
  expect tab.count(css(".taken")) == 1
}

test "with Ctrl or Alt, a number takes no die, and U undoes nothing" {
  modifier = each("ctrl", "alt")
  tab = open_game(0, rolls: one_to_six)
  tab.press("{modifier}+4")
  expect picks_left(tab) == ["25 picks left", "25 picks left"]
  press_keys(tab, ["4", "{modifier}+u"])
  expect picks_left(tab) == ["24 picks left", "25 picks left"]
}
