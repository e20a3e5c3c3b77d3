import test_tabs { css, open_tab, wait }
import ./helpers/page_readings { picks_left, points, saved_game }
import ./helpers/page_steps { open_game, start_new_game, take_dice }

with test_tabs

test "a new game has the chosen rival and ring, and they're offered again next time" {
  tab = open_game(10)
  tab.click("New game")
  tab.click("Arachne")
  tab.click("17 pegs")
  expect tab.is_visible("This ends the game that you're playing.")
  tab.click("Roll the dice")
  expect tab.texts(css(".player h2")) == ["You", "Arachne"]
  expect tab.count(css(".seat-first .peg")) == 17
  expect points(tab) == ["0", "0", "0", "0"]

  tab.reload()
  tab.click("New game")
  expect tab.is_checked("Arachne") and tab.is_checked("17 pegs")
  expect not tab.is_visible("This ends the game that you're playing.")
}

test "canceling leaves the game alone, and forgets what was chosen" {
  tab = open_game(10)
  tab.click("New game")
  tab.click("9 pegs")
  tab.click("Cancel")
  expect points(tab) == ["0", "11", "0", "0"]
  tab.click("New game")
  expect tab.is_checked("13 pegs") and tab.is_checked("A friend")
}

test "a rival that was about to pick doesn't pick in the new game" {
  tab = open_game(1, rival: :bobbin)
  wait(1s)
  start_new_game(tab)
  wait(5s)
  expect picks_left(tab) == ["25 picks left", "25 picks left"]
}

test "each new game has dice of its own" {
  tab = open_game(0)
  for _ in 0..2 {
    before = saved_game(tab).rolls
    start_new_game(tab)
    expect saved_game(tab).rolls != before
  }
}

test "the last game's star doesn't burst over the new one" {
  tab = open_game(8)
  tab.click(css("#die-3"))
  tab.click("New game")
  expect tab.count(css(".flourish")) == 1
  tab.click("Roll the dice")
  expect tab.count(css(".flourish")) == 0
}

test "a new game that can't be saved is still the one that's played" {
  tab = open_game(10)
  tab.set_storage_full(true)
  start_new_game(tab)
  wait(1s)
  take_dice(tab, [0])
  expect picks_left(tab) == ["24 picks left", "25 picks left"]
}

test "Enter starts a game, but not while it's still held from opening the dialog" {
  tab = open_game(10)
  tab.focus("New game")
  tab.key_down("enter")
  wait(1s)
  tab.key_repeat("enter")
  tab.key_up("enter")
  expect saved_game(tab).picks.size == 10
  tab.press("enter")
  expect saved_game(tab).picks.size == 0
}

test "a game's sixty dice have every number among them" {
  tab = open_tab("/")
  start_new_game(tab)
  record = saved_game(tab)
  for number in 1..=6 {
    expect record.rolls.any(roll => roll.any(die => die == number))
  }
}
