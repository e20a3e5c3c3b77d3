import test_tabs { css, open_tab, wait }
import ./game { Pick, Roll }
import ./helpers/page_readings { saved_game }
import ./helpers/page_steps { open_game, save_elsewhere }
import ./record { Record }

with test_tabs

test "a strand sparks at each crossing, and the sparks go" {
  tab = open_game(10)
  tab.click("Skip 6")
  expect tab.count(css(".seat-first .spark")) == 4
  expect tab.texts(css(".flourish")) == ["+4"]
  wait(3s)
  expect tab.count(css(".flourish")) == 0
}

test "a snap and a star play at once, each on its own hoop, and not again after a reload" {
  tab = open_game(7)
  tab.click(css("#die-2"))
  tab.click(css("#die-3"))
  expect tab.texts(css(".flourish")) == ["★ 11", "Snap!"]
  expect tab.count(css(".seat-second .scrap")) == 3
  tab.reload()
  expect tab.count(css(".flourish")) == 0
}

test "a star doesn't burst over a game that another tab has just begun" {
  tab = open_game(8)
  other = open_tab("/")
  other.click("New game")
  tab.click(css("#die-3"))
  expect tab.texts(css(".flourish")) == ["★ 11"]
  other.click("Roll the dice")
  expect tab.texts(css(".flourish")) == []
}

test "whatever another tab saves, a flourish stays just if its move is still in the game" {
  tab = open_game(8)
  tab.click(css("#die-3"))
  game = saved_game(tab)
  (saved, has_move) = each(
    (Record { ..game, picks: game.picks + [Pick(4)] }, true),
    (Record { ..game, picks: game.picks[..8] }, false),
    (Record { ..game, picks: game.picks[..8] + [Pick(4)] }, false),
    (Record { ..game, ring: :tight }, false),
  )
  save_elsewhere(tab, saved)
  expect tab.count(css(".flourish")) == if has_move { 1 } else { 0 }
}

test "a pick that's undone and made again plays for its whole time" {
  tab = open_game(8)
  tab.press("5")
  wait(1500ms)
  tab.press("u")
  expect tab.count(css(".flourish")) == 0
  tab.press("5")
  wait(1500ms)
  expect tab.texts(css(".flourish")) == ["★ 11"]
  wait(1s)
  expect tab.count(css(".flourish")) == 0
}

test "a pick that's dropped for another tab's undo doesn't play an earlier move again" {
  tab = open_game(9)
  game = saved_game(tab)
  save_elsewhere(tab, Record { ..game, picks: game.picks[..8] }, is_heard: false)
  tab.click(css("#die-4"))
  expect saved_game(tab).picks.size == 8 and tab.count(css(".flourish")) == 0
}
