// What Best stars shows, and the pictures that it saves.
import test_tabs { css, open_tab }
import ./helpers/page_steps { make_pick, open_record }
import ./helpers/sample_games { seeded_record }
import ./ring { Ring }

with test_tabs

test "the gallery says when it's empty" {
  tab = open_tab("/")
  tab.click("Best stars")
  expect tab.is_visible("There are none yet. Finish a game, and your star will hang here.")
}

test "on every ring, a kept star and its picture have the score that the game ended with" {
  ring = each(Ring.all)
  var record = seeded_record(ring, 1)
  last_pick = record.picks.pop() else panic("the game has no picks")
  tab = open_record(record)
  make_pick(tab, last_pick)
  scores = tab.texts(css(".banked dd")).filter_map(text => text.to_int()).sorted().reversed()
  expect scores[0] > scores[1] > 1

  tab.reload()
  tab.click("Best stars")
  for i, score in scores {
    expect tab.texts(css("dialog h3"))[i].ends_with(", {score} points")
    tab.click(css("dialog li:nth-child({i + 1}) .save"))
    expect tab.downloads()[i].text().contains(">{score} points ·")
  }

  expect tab.count(css("dialog .peg")) == 2 * ring.pegs
}
