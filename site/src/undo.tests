// Undo on the page. record.tests has which picks it takes back, and saved_gallery.tests has what it
// does to the gallery.
import test_tabs { css, open_tab, wait }
import ./game { Pick, Roll }
import ./helpers/page_readings {
  chosen_nudge, faces, is_undo_dimmed, nudges, picks_left, points, saved_game, saved_winders,
}
import ./helpers/page_steps {
  make_pick, open_game, open_record, press_keys, save_elsewhere, take_dice,
}
import ./helpers/sample_games { drafted, one_to_six, seeded_record }
import ./record { Record }
import ./rival { Rival }

with test_tabs

test "between friends, each undo takes back one pick, until none is left" {
  tab = open_game(0, rolls: one_to_six)
  at_first = tab.screen()
  tab.press("u")
  expect is_undo_dimmed(tab) and tab.screen() == at_first

  press_keys(tab, ["4", "2"])
  tab.click("Undo")
  expect tab.is_visible("Moon, take a die") and faces(tab) == [1, 2, 3, 5, 6]
  expect tab.count(css(".seat-second .strand")) == 0
  expect picks_left(tab) == ["24 picks left", "25 picks left"]
  expect tab.attribute(css(".seat-first .strand"), "d") == "M0.0,-100.0 L66.3,74.9"
  expect tab.texts(css(".moves p")) == ["Sun took a 4."] and not is_undo_dimmed(tab)

  tab.click("Undo")
  expect tab.is_visible("Sun, take a die") and faces(tab) == [1, 2, 3, 4, 5, 6]
  expect is_undo_dimmed(tab) and tab.is_focused("Undo") and tab.screen() == at_first
}

test "Undo is dimmed once the next roll is out, also after a reload and in another tab" {
  tab = open_game(0, rolls: one_to_six)
  press_keys(tab, ["1", "2", "3", "4"])
  expect not is_undo_dimmed(tab)
  tab.press("5")
  if each(false, true) { tab.reload() }
  for shown in [tab, open_tab("/")] {
    expect is_undo_dimmed(shown)
    shown.press("u")
    shown.fire_event("Undo", "click")
    expect shown.is_visible("Roll 2 of 10") and saved_game(shown).picks.size == 5
  }

  wait(1s)
  tab.press("1")
  expect not is_undo_dimmed(tab)
  tab.click("Undo")
  expect tab.is_visible("Moon, take a die") and tab.is_visible("Roll 2 of 10")
  expect faces(tab) == [1, 2, 3, 4, 5, 6] and is_undo_dimmed(tab)
  expect picks_left(tab) == ["22 picks left", "23 picks left"]
}

test "against a rival, a pick can be undone until either player brings the next roll" {
  tab = open_game(4, rolls: one_to_six, rival: :tassel)
  tab.press("5")
  expect tab.is_visible("Tassel is choosing…") and is_undo_dimmed(tab)
  tab.press("u")
  wait(3s)
  expect saved_game(tab).picks.size == 6 and is_undo_dimmed(tab)

  tab.press("{faces(tab)[0]}")
  wait(3s)
  free = faces(tab)
  tab.press("{free[0]}")
  expect tab.is_visible("Tassel is choosing…") and saved_game(tab).picks.size == 9
  tab.press("u")
  for delay in [0s, 10s] {
    wait(delay)
    expect tab.is_visible("Take a die") and faces(tab) == free and free.size == 3
  }

  tab.press("{free[0]}")
  wait(3s)
  expect saved_game(tab).picks.size == 10 and is_undo_dimmed(tab)
}

test "a finished game can be undone as far as its last roll" {
  (rival, undos, prompt, free) =
    each((none, 5, "Moon, take a die", 6), (some(Rival.tassel), 2, "Take a die", 5))
  tab = open_game(50, rolls: one_to_six, rival: rival)
  expect not saved_winders(tab).is_empty()
  for _ in 0..undos {
    expect not is_undo_dimmed(tab)
    tab.click("Undo")
    expect saved_winders(tab) == []
  }

  expect is_undo_dimmed(tab)
  tab.press("u")
  expect tab.is_visible(prompt) and tab.is_visible("Roll 10 of 10") and faces(tab).size == free
}

test "a dimmed Undo doesn't even cancel a nudge" {
  tab = open_game(0)
  press_keys(tab, ["+", "u"])
  tab.fire_event("Undo", "click")
  expect chosen_nudge(tab) == ["+1"]
}

test "an undone star gives back its nudge and its hints, after a reload and in another tab" {
  tab = open_record(drafted([4; 4], [1; 4], [6, 1, 1]))
  other = open_tab("/")
  press_keys(tab, ["-", "5"])
  other.press("+")
  expect points(tab) == ["0", "11", "0", "0"]
  tab.click("Undo")
  if each(false, true) { tab.reload() }
  for shown in [tab, other] {
    expect points(shown) == ["3", "0", "0", "0"] and nudges(shown) == ["3 nudges", "3 nudges"]
    expect shown.texts(css(".seat-first .needed")) == ["Closes with a 5"]
    expect faces(shown) == [6, 1, 1] and chosen_nudge(shown) == []
    expect shown.texts(css(".nudge-buttons .closes")) == ["−1"]
  }
}

test "an undone snap restores the thread, takes its nudge away again and stops falling" {
  tab = open_game(0, rolls: one_to_six)
  press_keys(tab, ["+", "5", "1", "6"])
  expect nudges(tab) == ["3 nudges", "3 nudges"] and tab.count(css(".scrap")) == 1
  wait(each(0s, 3s))
  tab.click("Undo")
  expect tab.attribute(css(".seat-first .strand"), "d") == "M0.0,-100.0 L23.9,97.1"
  expect tab.attribute(css(".seat-first .start"), "transform") == "translate(0 -100)"
  expect nudges(tab) == ["2 nudges", "3 nudges"]
  expect tab.count(css(".scrap, .flourish.snaps")) == 0
}

test "against a rival, one undo takes back your pick and the reply" {
  tab = open_record(Record { ..drafted([1; 5], [3; 5], [1, 5, 1, 1, 2, 2]), rival: :bobbin })
  take_dice(tab, [0])
  expect points(tab)[2..] == ["0", "15"]
  tab.click("Undo")
  expect tab.is_visible("Take a die") and faces(tab) == [1, 5, 1, 1, 2, 2]
  expect points(tab)[2..] == ["3", "0"]
  take_dice(tab, [0])
  expect points(tab)[2..] == ["0", "15"]
}

test "a rival that's still choosing stops, in every tab, and takes nothing" {
  tab = open_game(0, rolls: one_to_six, rival: :tassel)
  other = open_tab("/")
  tab.press("3")
  wait(3s)
  tab.press("6")
  (pause, dice_shown) = each((500ms, 0), (1200ms, 1))
  wait(pause)
  expect tab.is_visible("Tassel is choosing…") and tab.count(css(".lifted")) == dice_shown
  tab.press("u")
  for delay in [0s, 10s] {
    wait(delay)
    for shown in [tab, other] {
      expect shown.is_visible("Take a die") and faces(shown) == [2, 4, 5, 6]
      expect shown.count(css(".lifted")) == 0
    }
  }

  // It begins its next turn afresh.
  tab.press("2")
  expect tab.is_visible("Tassel is choosing…") and tab.count(css(".lifted")) == 0
}

test "U does nothing behind a dialog, counts once when it's held, and cancels a nudge" {
  tab = open_game(0, rolls: one_to_six)
  press_keys(tab, ["4", "2", "+", "?", "u"])
  tab.click("Got it")
  expect saved_game(tab).picks == [Pick(3), Pick(1)] and chosen_nudge(tab) == ["+1"]
  tab.key_down("u")
  wait(1s)
  tab.key_repeat("u")
  tab.key_up("u")
  expect faces(tab) == [1, 2, 3, 5, 6] and chosen_nudge(tab) == []
}

test "holding Enter on Undo counts once too" {
  tab = open_game(3)
  tab.focus("Undo")
  tab.key_down("enter")
  wait(1s)
  tab.key_repeat("enter")
  expect saved_game(tab).picks.size == 2
}

test "an undo is dropped if another tab has just changed the game" {
  tab = open_game(2)
  game = saved_game(tab)
  changed = each(
    Record { ..game, picks: game.picks + [Pick(5)] },
    Record { ..game, picks: game.picks[..1] },
    Record { ..game, ring: :tight },
  )
  save_elsewhere(tab, changed, is_heard: false)
  tab.click("Undo")
  expect saved_game(tab) == changed
}

test "an undo takes back just one pick when the browser can't save the game" {
  tab = open_game(0, rolls: one_to_six)
  tab.press("4")
  tab.set_storage_full(true)
  press_keys(tab, ["2", "1", "6"])
  tab.set_storage_full(each(true, false))
  tab.press("u")
  expect faces(tab) == [3, 5, 6]
  tab.press("u")
  expect faces(tab) == [1, 3, 5, 6]
}

test "through a whole game, each undo shows just what the page did before that pick" {
  set_time_limit(120s)
  record = seeded_record(:wide, 1)
  tab = open_record(Record { ..record, picks: [] })
  for first in 0..50 by 5 {
    // Only the last roll's fifth pick brings no new roll.
    undoable = record.picks[first..first + if first == 45 { 5 } else { 4 }]
    var screens = List<Text>()
    for pick in undoable {
      screens.push(tab.screen())
      make_pick(tab, pick, is_aimed: false)
    }

    expect tab.is_visible("Play again") == (first == 45)
    for before in reverse screens {
      tab.press("u")
      expect tab.screen() == before
    }

    expect is_undo_dimmed(tab)
      and saved_game(tab) == Record { ..record, picks: record.picks[..first] }
    for pick in record.picks[first..first + 5] { make_pick(tab, pick, is_aimed: false) }
  }
}
