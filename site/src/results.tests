import test_tabs { css }
import ./game { Pick, Roll }
import ./helpers/page_readings { points, saved_game }
import ./helpers/page_steps { open_game, open_record, start_new_game, take_dice }
import ./helpers/sample_games { whole_game }

with test_tabs

test "the last pick brings the result, in which an open thread counts for nothing" {
  tab = open_game(49, rolls: whole_game)
  take_dice(tab, [4])
  expect tab.is_focused(css("h2", text: "Sun wins by 10"))
  expect tab.texts(css(".results h2.seat-first")) == ["Sun wins by 10"]
  expect points(tab) == ["2", "11", "0", "1"]
  expect tab.texts(css(".at-risk dt")) == ["Left open", "Left open"]
  expect tab.texts(css(".breakdown"))
    == ["5 crossings + 6 for 1 star", "0 crossings + 1 for 1 star"]
  expect tab.count(css(".die")) == 0 and tab.count(css(".landing")) == 0
}

test "the verdict names you, the rival, or neither" {
  expect open_game(50, rolls: whole_game, rival: :tassel).is_visible("You win by 10!")
  expect open_game(50, rolls: [[1, 1, 1, 1, 1, 1]]).is_visible("It's a tie")

  // With this opening, the first player only ever snaps.
  tab = open_game(50, rolls: whole_game[4..6] + whole_game[2..], rival: :tassel)
  expect tab.is_visible("Tassel wins by 1") and tab.is_visible("No thread was closed")
}

test "the chart steps up at the picks that scored" {
  // The scale goes to 20, so a point is 5 units high, and a pick is 5 units wide.
  tab = open_game(50, rolls: whole_game)
  expect tab.texts(css(".race text")) == ["0", "10", "20", "First pick", "Last pick"]
  expect tab.attribute(css(".seat-first .kept"), "d") == "M0,100 H40 V45 H250"
  expect tab.attribute(css(".seat-second .kept"), "d") == "M0,100 H245 V95 H250"
  expect tab.attribute(css(".seat-second .risked"), "d")
    == "M0,100 H25 V95 H35 V100 H245 V95 H250 V100 Z M0,100 H245 V95 H250 V100 Z"
}

test "the chart has room for points that were never banked" {
  // Each player winds twelve 1s and a 6, for 13 crossings, and from then on only snaps.
  ones: List<Roll> = List.filled(4, [1; 6])
  turning: List<Roll> = [[1, 1, 1, 1, 6, 1]]
  tab = open_game(50, rolls: ones + turning + whole_game[2..7])
  expect points(tab) == ["0", "0", "0", "0"]
  expect tab.texts(css(".race text"))[..3] == ["0", "10", "20"]
}

test "the chart leaves out a saved pick that breaks the rules" {
  var record = saved_game(open_game(50, rolls: whole_game))
  record.picks.insert(1, each(Pick(0), Pick(5, nudge: :down)))
  expect open_record(record).attribute(css(".seat-first .kept"), "d") == "M0,100 H40 V45 H250"
}

test "playing again starts from bare hoops" {
  tab = open_game(50, rolls: whole_game)
  start_new_game(tab, button: "Play again")
  expect tab.is_visible("Roll 1 of 10") and tab.count(css(".star")) == 0
}
