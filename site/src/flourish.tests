import test_tabs { css, open_tab, wait }
import ./pages { open_game }

with test_tabs

test "a strand sparks at each crossing, and the sparks go" {
  tab = open_game(10)
  tab.click("Skip 6")
  expect tab.count(css(".seat-first .spark")) == 4
  expect tab.texts(css(".flourish")) == ["+4"]
  wait(3s)
  expect tab.count(css(".flourish")) == 0
}

test "a snap and a star play at once, each on its own hoop, and not again after a reload" {
  tab = open_game(7)
  tab.click(css("#die-2"))
  tab.click(css("#die-3"))
  expect tab.texts(css(".flourish")) == ["★ 11", "Snap!"]
  expect tab.count(css(".seat-second .scrap")) == 3
  tab.reload()
  expect tab.count(css(".flourish")) == 0
}

test "a star doesn't burst over a game that another tab has just begun" {
  tab = open_game(8)
  other = open_tab("/")
  other.click("New game")
  tab.click(css("#die-3"))
  expect tab.texts(css(".flourish")) == ["★ 11"]
  other.click("Roll the dice")
  expect tab.texts(css(".flourish")) == []
}
