// The marks that a preview draws on a hoop, and the dice on its rim.
import test_tabs { css }
import ./helpers/page_readings { points }
import ./helpers/page_steps { open_game }

with test_tabs

test "pointing at a die draws its strand, its crossings and the pegs that it skips" {
  tab = open_game(10)
  tab.hover("Skip 5")
  expect tab.attribute(css(".seat-first .aimed"), "d") == "M46.5,-88.5 L-23.9,97.1"
  expect tab.count(css(".crossing")) == 3
  expect tab.texts(css(".skipped")) == ["1", "2", "3", "4", "5"]
  expect tab.attribute(css(".skipped", text: "1"), "transform") == "translate(82.3 -56.8)"
  expect tab.is_visible("Skip 5 pegs and cross 3 strands.")
  tab.hover("Skip 1")
  mark = css(".aim > circle:nth-child(2)")
  expect tab.attribute(mark, "cx") == "70.4" and tab.attribute(mark, "cy") == "-53.9"
  tab.hover(css("h1"))
  expect tab.count(css(".aimed")) == 0
}

test "a die on the rim can be taken, but only from the hoop whose turn it is" {
  tab = open_game(7)
  tab.click(css(".seat-first .closes .landing"))
  expect points(tab) == ["3", "0", "1", "0"]
  tab.click(css(".seat-second .snaps .landing"))
  expect tab.attribute(css(".closes .landing"), "transform") == "translate(0 -121) scale(0.85)"
  tab.click(css(".seat-first .closes .landing"))
  expect points(tab) == ["0", "11", "0", "0"]
}

test "a skipped starting peg keeps its star, with its count on it" {
  // Sun is on peg 10, so the third peg that a 4 skips is the start.
  tab = open_game(4)
  tab.hover(css("#die-4"))
  expect tab.texts(css(".skipped:has(circle)")) == ["1", "2", "4"]
  expect tab.texts(css(".skipped:has(path)")) == ["3"]
}
