// The drawing of a hoop. player.tests also reads it back through whole games.
import test_tabs { css }
import ./helpers/page_steps { open_game }
import ./helpers/sample_games { pentagram_path }

with test_tabs

test "a hoop draws its star, its open strand, its start and its tip" {
  tab = open_game(11)
  expect tab.count(css(".bead")) == 5 and tab.count(css(".dream")) == 0
  expect tab.attribute(css(".seat-first .star"), "d") == pentagram_path
  expect tab.attribute(css(".seat-first .strand"), "d") == "M46.5,-88.5 L-66.3,74.9"
  expect tab.attribute(css(".seat-first .start"), "transform") == "translate(46.5 -88.5)"
  expect tab.attribute(css(".seat-first .tip"), "cx") == "-66.3"
}

test "the faint star on a bare hoop is nowhere near a peg" {
  tab = open_game(0)
  star = tab.bounding_box(css(".seat-first .dream"))
  expect not tab.bounding_boxes(css(".seat-first .peg")).any(peg => peg.overlaps(star))
}
