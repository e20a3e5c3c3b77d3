// When a person's pick counts, and how a rival takes its turn on the page.
import test_tabs { css, open_tab, wait }
import ./game { Roll }
import ./helpers/page_readings { faces, saved_game }
import ./helpers/page_steps { open_game, press_keys, save_elsewhere }
import ./helpers/sample_games { one_to_six, rolls_from, seeded_rolls }
import ./record { Record }

with test_tabs

test "a double click takes one die" {
  tab = open_game(0)
  tab.double_click(css("#die-0"))
  expect tab.texts(css(".taken .caption")) == ["Sun"]
}

test "a double click on a roll's last pick takes nothing from the next roll" {
  tab = open_game(4)
  tab.double_click(css("#die-4"))
  expect tab.is_visible("Roll 2 of 10") and tab.is_visible("Moon, take a die")
}

test "a click on a die that's gone saves nothing" {
  tab = open_game(1)
  tab.fire_event(css("#die-0"), "click")
  expect saved_game(tab).picks == [Pick(0)]
}

test "a person can't pick for the rival" {
  tab = open_game(1, rival: :bobbin)
  tab.fire_event(css("#die-5"), "click")
  expect tab.count(css(".taken")) == 1
}

test "the rival shows its choice, takes it and hands the turn back" {
  tab = open_game(2, rolls: [[3, 1, 3, 2, 4, 2]], rival: :tassel)
  tab.click(css("#die-2"))
  expect tab.is_visible("Tassel is choosing…")
  wait(1s)
  expect tab.count(css(".seat-second .skipped")) == 4
  wait(1s)
  expect tab.texts(css(".moves p")) == ["You took a 3.", "Tassel took a 4."]
  expect tab.is_visible("Take a die")
}

test "the rival that picks is the one that was chosen" {
  // Bobbin closes its own star here, and Tassel blocks yours.
  (rival, report) = each(
    (Rival.bobbin, "Bobbin took a 6, closed a star and banked 3 points."),
    (Rival.tassel, "Tassel took a 5."),
  )
  tab = open_game(7, rolls: [[4, 1, 4, 1, 4, 1], [1, 4, 6, 5, 1, 1]], rival: rival)
  wait(3s)
  expect tab.texts(css(".moves .seat-second")) == [report]
}

test "neither the page nor the rival's pick gives away a later roll" {
  // The rival is about to take the second, the fourth or the first die of a roll.
  (picks, rolls_seen) = each((1, 1), (13, 3), (25, 6))
  var screens = List<Text>()
  for seed in 1..=2 {
    rolls = seeded_rolls(0)[..rolls_seen] + seeded_rolls(seed)[rolls_seen..]
    tab = open_game(picks, rolls: rolls, rival: :arachne)
    wait(5s)
    expect tab.is_visible("Take a die")
    screens.push(tab.screen())
    tab.close()
  }

  expect screens[0] == screens[1]
}

test "a rival takes its turn behind a dialog, and that can be undone once it's closed" {
  tab = open_game(0, rolls: one_to_six, rival: :tassel)
  press_keys(tab, ["3", "?"])
  wait(3s)
  expect tab.texts(css("dialog h2")) == ["How to play"]
  expect tab.texts(css(".moves p")) == ["You took a 3.", "Tassel took a 1."]
  tab.click("Got it")
  tab.press("u")
  expect tab.is_visible("Take a die") and faces(tab) == [1, 2, 3, 4, 5, 6]
}

test "a reload in the middle of the rival's turn gives it just one pick" {
  tab = open_game(1, rival: :bobbin)
  wait(1s)
  tab.reload()
  wait(10s)
  expect tab.count(css(".taken")) == 2
}

test "two tabs share one game, and the rival picks once between them" {
  tab = open_game(0, rival: :arachne)
  other = open_tab("/")
  tab.click(css("#die-0"))
  other.fire_event(css("#die-1"), "click")
  wait(10s)
  expect (tab.count(css(".taken")), other.count(css(".taken"))) == (2, 2)
}

test "a rival chooses again if another tab changes the game while it aims" {
  // It wants the 4, to block a triangle. The other game has that die in another place.
  tab = open_game(3, rolls: [[3, 1, 3, 2, 4, 2]], rival: :tassel)
  wait(1s)
  other_game = Record { ..saved_game(tab), rolls: rolls_from([[3, 1, 3, 2, 2, 4]]) }
  save_elsewhere(tab, other_game)
  wait(5s)
  expect saved_game(tab).picks == [Pick(0), Pick(1), Pick(2), Pick(5)]
}
