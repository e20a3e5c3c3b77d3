// The words under the tray.
import test_tabs { css }
import ./helpers/page_steps { open_game, take_dice }

with test_tabs

test "the latest moves are told in words" {
  tab = open_game(7)
  expect tab.texts(css(".moves p"))
    == ["Moon took a 6 and crossed 1 strand.", "Sun took a 4 and crossed 2 strands."]
  take_dice(tab, [2, 3])
  expect tab.texts(css(".moves p")) == [
    "Moon took a 5, snapped the thread and lost 1 point.",
    "Sun took a 5, closed a star and banked 11 points.",
  ]
}

test "the last roll comes with a warning" {
  warning = "Last roll! A thread that's left open scores nothing."
  tab = open_game(44)
  expect not tab.is_visible(warning)
  take_dice(tab, [4])
  expect tab.is_visible(warning) and tab.is_visible(css(".forecast"))
}
