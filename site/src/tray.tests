// What the dice in the tray show and say.
import test_tabs { css }
import ./helpers/page_steps { open_game, open_record }
import ./helpers/sample_games { drafted }

with test_tabs

test "each die shows its number" {
  tab = open_game(10)
  expect tab.is_visible("Roll 3 of 10")
  expect List.filled_by(6, slot => tab.count(css("#die-{slot} .pip"))) == [6, 1, 5, 2, 3, 4]
}

test "each die says who took it, or what it would do" {
  // The first player is on peg 7 of the pentagram, with a 5, a 1 and a 2 to choose from.
  expect open_game(8).texts(css(".caption")) == ["Moon", "Sun", "Moon", "Bank 11", "+0", "+0"]
  expect open_game(7).texts(css(".caption")) == ["Moon", "Sun", "Snap", "Snap", "+2", "+2"]
  expect open_game(10).texts(css(".caption")) == ["+4", "+2", "+3", "+2", "+2", "+4"]
}

test "the only die that closes the other player's star is marked as a block" {
  tab = open_game(3, rolls: [[3, 1, 3, 2, 4, 2]])
  expect tab.texts(css(".blocks")) == ["Blocks 1"]
  tab.hover("Skip 4")
  expect tab.is_visible("Skip 4 pegs, crossing nothing. It blocks a star worth 1.")
}

test "a die is no block if it has a twin, or if the roll ends with this pick" {
  expect open_game(3, rolls: [[3, 1, 3, 2, 4, 4]]).count(css(".blocks")) == 0
  expect open_game(4, rolls: [[1, 3, 1, 3, 4, 2]]).count(css(".blocks")) == 0
}

test "a block counts any nudge that the waiting player holds" {
  // Moon needs a 5.
  (record, blocking) = each(
    (drafted([1; 4], [4; 4], [1, 2, 4]), true),
    (drafted([1; 4], [4; 4], [1, 4, 5]), false),
    (drafted([1; 4], [4; 4], [1, 4, 5], nudged: [1, 3, 5]), true),
    (drafted([1; 4], [4; 4], [1, 2, 4], nudged: [1, 3, 5]), false),
  )
  tab = open_record(record)

  // The picker's own nudge doesn't change which die that is.
  if each(false, true) { tab.click("+1") }
  expect tab.count(css(".blocks")) == if blocking { 1 } else { 0 }
  expect tab.is_visible(css("#die-5 .blocks", text: "Blocks 11")) == blocking
}
