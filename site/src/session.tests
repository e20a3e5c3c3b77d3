import test_tabs { css, open_tab, wait }
import ./game { Roll, Rolls }
import ./helpers/page_readings {
  chosen_nudge, faces, nudges, picks_left, saved_game, saved_winders,
}
import ./helpers/page_steps {
  open_game, open_page, open_record, press_keys, save_elsewhere, start_new_game, take_dice,
  take_free_dice,
}
import ./helpers/sample_games { one_to_six, rolls_from, seeded_rolls }
import ./rival { Rival }

with test_tabs

test "the rival shows its choice, takes it and hands the turn back" {
  tab = open_game(2, rolls: [[3, 1, 3, 2, 4, 2]], rival: :tassel)
  tab.click(css("#die-2"))
  expect tab.is_visible("Tassel is choosing…")
  wait(1s)
  expect tab.count(css(".seat-second .skipped")) == 4
  wait(1s)
  expect tab.texts(css(".moves p")) == ["You took a 3.", "Tassel took a 4."]
  expect tab.is_visible("Take a die")
}

test "the rival that picks is the one that was chosen" {
  // Bobbin closes its own star here, and Tassel blocks yours.
  (rival, report) = each(
    (Rival.bobbin, "Bobbin took a 6, closed a star and banked 3 points."),
    (Rival.tassel, "Tassel took a 5."),
  )
  tab = open_game(7, rolls: [[4, 1, 4, 1, 4, 1], [1, 4, 6, 5, 1, 1]], rival: rival)
  wait(3s)
  expect tab.texts(css(".moves .seat-second")) == [report]
}

test "neither the page nor the rival's pick gives away a later roll" {
  // The rival is about to take the second, the fourth or the first die of a roll.
  (picks, rolls_seen) = each((1, 1), (13, 3), (25, 6))
  var screens = List<Text>()
  for seed in 1..=2 {
    rolls = seeded_rolls(0)[..rolls_seen] + seeded_rolls(seed)[rolls_seen..]
    tab = open_game(picks, rolls: rolls, rival: :arachne)
    wait(5s)
    expect tab.is_visible("Take a die")
    screens.push(tab.screen())
    tab.close()
  }

  expect screens[0] == screens[1]
}

test "a rival takes its turn behind a dialog, and that can be undone once it's closed" {
  tab = open_game(0, rolls: one_to_six, rival: :tassel)
  press_keys(tab, ["3", "?"])
  wait(3s)
  expect tab.texts(css("dialog h2")) == ["How to play"]
  expect tab.texts(css(".moves p")) == ["You took a 3.", "Tassel took a 1."]
  tab.click("Got it")
  tab.press("u")
  expect tab.is_visible("Take a die") and faces(tab) == [1, 2, 3, 4, 5, 6]
}

test "a person can't pick for the rival" {
  tab = open_game(1, rival: :bobbin)
  tab.fire_event(css("#die-5"), "click")
  expect tab.count(css(".taken")) == 1
}

test "a reload in the middle of the rival's turn gives it just one pick" {
  tab = open_game(1, rival: :bobbin)
  wait(1s)
  tab.reload()
  wait(10s)
  expect tab.count(css(".taken")) == 2
}

test "two tabs share one game, and the rival picks once between them" {
  tab = open_game(0, rival: :arachne)
  other = open_tab("/")
  tab.click(css("#die-0"))
  other.fire_event(css("#die-1"), "click")
  wait(10s)
  expect (tab.count(css(".taken")), other.count(css(".taken"))) == (2, 2)
}

test "a pick is dropped if another tab has just taken that turn" {
  tab = open_game(0)
  save_elsewhere(tab, Record { ..saved_game(tab), picks: [Pick(5)] }, is_heard: false)
  tab.click(css("#die-0"))
  expect saved_game(tab).picks == [Pick(5)]
  expect tab.texts(css(".moves p")) == ["Sun took a 1."]
}

test "a rival chooses again if another tab changes the game while it aims" {
  // It wants the 4, to block a triangle. The other game has that die in another place.
  tab = open_game(3, rolls: [[3, 1, 3, 2, 4, 2]], rival: :tassel)
  wait(1s)
  other_game = Record { ..saved_game(tab), rolls: rolls_from([[3, 1, 3, 2, 2, 4]]) }
  save_elsewhere(tab, other_game)
  wait(5s)
  expect saved_game(tab).picks == [Pick(0), Pick(1), Pick(2), Pick(5)]
}

test "a click on a die that's gone saves nothing" {
  tab = open_game(1)
  tab.fire_event(css("#die-0"), "click")
  expect saved_game(tab).picks == [Pick(0)]
}

test "a double click on a roll's last pick takes nothing from the next roll" {
  tab = open_game(4)
  tab.double_click(css("#die-4"))
  expect tab.is_visible("Roll 2 of 10") and tab.is_visible("Moon, take a die")
}

test "the latest moves are told in words" {
  tab = open_game(7)
  expect tab.texts(css(".moves p"))
    == ["Moon took a 6 and crossed 1 strand.", "Sun took a 4 and crossed 2 strands."]
  take_dice(tab, [2, 3])
  expect tab.texts(css(".moves p")) == [
    "Moon took a 5, snapped the thread and lost 1 point.",
    "Sun took a 5, closed a star and banked 11 points.",
  ]
}

test "the last roll comes with a warning" {
  warning = "Last roll! A thread that's left open scores nothing."
  tab = open_game(44)
  expect not tab.is_visible(warning)
  take_dice(tab, [4])
  expect tab.is_visible(warning) and tab.is_visible(css(".forecast"))
}

test "a whole game against the rival, with the sound on, takes 25 picks" {
  set_time_limit(120s)
  tab = open_tab("/")
  take_free_dice(tab, 25)
  expect tab.is_visible("Play again") and tab.count(css(".save")) == 2
  expect tab.browser_messages() == []
}

test "deleting the saved game deals new dice, and leaves the last game's star" {
  set_time_limit(120s)
  tab = open_page()
  first_dice = saved_game(tab).rolls
  take_free_dice(tab, 25)
  start_new_game(tab, button: "Play again")
  save_elsewhere(tab, none)
  expect saved_winders(tab) == ["You"]
  expect saved_game(tab).rolls != first_dice and faces(tab) == saved_game(tab).rolls[0]
  expect picks_left(tab) == ["25 picks left", "25 picks left"]
  tab.reload()
  tab.click("Best stars")
  expect tab.texts(css("dialog small")) == ["Wound by you against Bobbin"]
}

test "when another tab removes the game, the page is as on a first visit, with no nudge chosen" {
  tab = open_record(Record { ring: :wide, rival: none, rolls: rolls_from(one_to_six) })
  press_keys(tab, ["1", "2", "+"])
  expect chosen_nudge(tab) == ["+1"]
  save_elsewhere(tab, none)
  expect tab.texts(css(".player h2")) == ["You", "Bobbin"]
  expect tab.count(css(".seat-first .peg")) == 13
  expect picks_left(tab) == ["25 picks left", "25 picks left"]
  expect nudges(tab) == ["3 nudges", "3 nudges"] and chosen_nudge(tab) == []
}

type Event = pick | new_game | delete | delete_unheard | damage_and_delete

test "however often the saved game goes, no game's dice come back, and every tab has the new ones" {
  set_time_limit(120s)
  tab = open_page()
  tabs = if each(false, true) { [tab, open_tab("/")][..] } else { [tab][..] }
  var dealt: List<Rolls> = [saved_game(tab).rolls]
  for event in [each(Event.all), each(Event.all), Event.delete] {
    match event {
      :pick => take_free_dice(tab, 1)
      :new_game => start_new_game(tab)
      :delete => save_elsewhere(tab, none)
      :delete_unheard => {
        save_elsewhere(tab, none, is_heard: false)

        // A second tab does hear it, and deals. A tab by itself finds out when it picks.
        if tabs.size == 1 { take_free_dice(tab, 1) }
      }
      :damage_and_delete => {
        tab.store(:local, "game", "damaged")
        save_elsewhere(tab, none)
      }
    }

    wait(1s)
    if event == :pick { continue }
    game = saved_game(tab)
    expect game.picks.is_empty() and not dealt.has(game.rolls)
    for shown in tabs { expect faces(shown) == game.rolls[0] }
    dealt.push(game.rolls)
  }
}

test "random clicks, keys and reloads never break the page" {
  set_time_limit(120s)
  tab = open_game(each(0, 46), rival: each(none, some(Rival.arachne)))
  tab.run_random_steps(60)
}
