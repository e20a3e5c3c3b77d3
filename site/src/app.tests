// The page as a whole.
import test_tabs { css, open_tab }
import ./helpers/page_readings { picks_left, points }
import ./helpers/page_steps { open_game, take_free_dice }
import ./rival { Rival }

with test_tabs

test "a first visit has two bare hoops and six dice" {
  tab = open_tab("/")
  expect tab.count(css(".player .peg")) == 26
  expect tab.count(css(".die")) == 6 and tab.count(css(".dream")) == 2
  expect points(tab) == ["0", "0", "0", "0"]
  expect picks_left(tab) == ["25 picks left", "25 picks left"]
}

test "a whole game against the rival, with the sound on, takes 25 picks" {
  set_time_limit(120s)
  tab = open_tab("/")
  take_free_dice(tab, 25)
  expect tab.is_visible("Play again") and tab.count(css(".save")) == 2
  expect tab.browser_messages() == []
}

test "random clicks, keys and reloads never break the page" {
  set_time_limit(120s)
  tab = open_game(each(0, 46), rival: each(none, some(Rival.arachne)))
  tab.run_random_steps(60)
}
