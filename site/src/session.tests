// The saved game: reloads, other tabs, and storage that's full, damaged or deleted.
import test_tabs { css, open_tab, wait }
import ./game { Roll, Rolls }
import ./helpers/page_readings {
  chosen_nudge, faces, is_undo_dimmed, nudges, picks_left, points, saved_game, saved_winders,
}
import ./helpers/page_steps {
  open_game, open_page, open_record, press_keys, save_elsewhere, start_new_game, take_dice,
  take_free_dice,
}
import ./helpers/sample_games { one_to_six, rolls_from }

with test_tabs

test "a reload keeps the game" {
  tab = open_game(8)
  take_dice(tab, [3])
  tab.reload()
  expect points(tab) == ["0", "11", "0", "0"]
}

test "a reload doesn't throw a first visit's dice again" {
  tab = open_tab("/")
  before = tab.screen()
  tab.reload()
  expect tab.screen() == before
}

test "however a game began, a second tab and a reload show the same one" {
  (is_damaged, starts_anew, picks) = (each(false, true), each(false, true), each(false, true))
  tab = if is_damaged { open_page(game: "damaged") } else { open_page() }
  if starts_anew {
    start_new_game(tab)
    wait(1s)
  }

  if picks { take_dice(tab, [0]) }
  wait(3s)

  // Another version may be able to read the old game, so it's left alone until someone plays.
  if is_damaged and not starts_anew and not picks {
    expect tab.stored(:local, "game") == "damaged"
    return
  }

  before = tab.screen()
  expect open_tab("/").screen() == before and tab.screen() == before
  tab.reload()
  expect tab.screen() == before
}

test "a pick is dropped if another tab has just taken that turn" {
  tab = open_game(0)
  save_elsewhere(tab, Record { ..saved_game(tab), picks: [Pick(5)] }, is_heard: false)
  tab.click(css("#die-0"))
  expect saved_game(tab).picks == [Pick(5)]
  expect tab.texts(css(".moves p")) == ["Sun took a 1."]
}

test "the game goes on when the browser can't save it" {
  tab = open_game(7)
  tab.set_storage_full(true)
  take_dice(tab, [2, 3])
  expect points(tab) == ["0", "11", "0", "0"]
}

test "while storage is full, a reload goes back to the last save, even in an earlier roll" {
  tab = open_game(0, rolls: one_to_six)
  press_keys(tab, ["1", "2", "3", "4"])
  tab.set_storage_full(true)
  tab.press("5")
  expect tab.is_visible("Moon, take a die") and tab.is_visible("Roll 2 of 10")
  expect is_undo_dimmed(tab)
  tab.reload()
  expect tab.is_visible("Sun, take a die") and tab.is_visible("Roll 1 of 10")
  expect faces(tab) == [5, 6] and picks_left(tab) == ["23 picks left", "23 picks left"]
}

test "a damaged save gives way to a new game" {
  damaged = `{"ring":"classic","rolls":[[9]],"picks":[0]}`
  tab = open_page(game: damaged)
  tab.click(css("#die-0"))
  expect tab.count(css(".seat-first .strand")) == 1
  expect tab.stored(:local, "game.unread") == damaged
}

test "deleting the saved game deals new dice, and leaves the last game's star" {
  set_time_limit(120s)
  tab = open_page()
  first_dice = saved_game(tab).rolls
  take_free_dice(tab, 25)
  start_new_game(tab, button: "Play again")
  save_elsewhere(tab, none)
  expect saved_winders(tab) == ["You"]
  expect saved_game(tab).rolls != first_dice and faces(tab) == saved_game(tab).rolls[0]
  expect picks_left(tab) == ["25 picks left", "25 picks left"]
  tab.reload()
  tab.click("Best stars")
  expect tab.texts(css("dialog small")) == ["Wound by you against Bobbin"]
}

test "when another tab removes the game, the page is as on a first visit, with no nudge chosen" {
  tab = open_record(Record { ring: :wide, rival: none, rolls: rolls_from(one_to_six) })
  press_keys(tab, ["1", "2", "+"])
  expect chosen_nudge(tab) == ["+1"]
  save_elsewhere(tab, none)
  expect tab.texts(css(".player h2")) == ["You", "Bobbin"]
  expect tab.count(css(".seat-first .peg")) == 13
  expect picks_left(tab) == ["25 picks left", "25 picks left"]
  expect nudges(tab) == ["3 nudges", "3 nudges"] and chosen_nudge(tab) == []
}

type Event = pick | new_game | delete | delete_unheard | damage_and_delete

test "however often the saved game goes, no game's dice come back, and every tab has the new ones" {
  set_time_limit(120s)
  tab = open_page()
  tabs = if each(false, true) { [tab, open_tab("/")][..] } else { [tab][..] }
  var dealt: List<Rolls> = [saved_game(tab).rolls]
  for event in [each(Event.all), each(Event.all), Event.delete] {
    match event {
      :pick => take_free_dice(tab, 1)
      :new_game => start_new_game(tab)
      :delete => save_elsewhere(tab, none)
      :delete_unheard => {
        save_elsewhere(tab, none, is_heard: false)

        // A second tab does hear it, and deals. A tab by itself finds out when it picks.
        if tabs.size == 1 { take_free_dice(tab, 1) }
      }
      :damage_and_delete => {
        tab.store(:local, "game", "damaged")
        save_elsewhere(tab, none)
      }
    }

    wait(1s)
    if event == :pick { continue }
    game = saved_game(tab)
    expect game.picks.is_empty() and not dealt.has(game.rolls)
    for shown in tabs { expect faces(shown) == game.rolls[0] }
    dealt.push(game.rolls)
  }
}
