// Choosing, canceling and spending a nudge on the page. game.tests has what a nudge may do.
import test_tabs { css, open_tab, wait }
import ./game { Pick }
import ./helpers/page_readings { chosen_nudge, faces, nudges, points, saved_game }
import ./helpers/page_steps {
  open_game, open_record, press_keys, save_elsewhere, start_new_game, take_dice, take_free_dice,
}
import ./helpers/sample_games { drafted, one_to_six, pentagram_path }
import ./record { Record }
import ./rival { Rival }

with test_tabs

test "a nudge changes the dice until it's canceled or spent" {
  tab = open_game(0, rolls: one_to_six)
  before = tab.screen()
  tab.click("+1")
  expect faces(tab) == [2, 3, 4, 5, 6] and chosen_nudge(tab) == ["+1"]
  tab.fire_event(css("#die-5"), "click")
  tab.press("1")
  tab.press("escape")
  expect tab.screen() == before and saved_game(tab).picks == []

  tab.click("+1")
  tab.press("5")
  expect saved_game(tab).picks == [Pick(3, nudge: :up)]
  expect tab.attribute(css(".seat-first .strand"), "d") == "M0.0,-100.0 L23.9,97.1"
  expect tab.texts(css(".moves p")) == ["Sun nudged a 4 to a 5."]
  expect faces(tab) == [1, 2, 3, 5, 6] and chosen_nudge(tab) == []
  expect nudges(tab) == ["2 nudges", "3 nudges"]
}

test "a key or a button chooses its nudge in place of the other, and then cancels it" {
  (key, label, other) = each(("-", "−1", "+1"), ("+", "+1", "−1"), ("=", "+1", "−1"))
  tab = open_game(0)
  tab.click(other)
  tab.press(key)
  expect chosen_nudge(tab) == [label]
  if each(true, false) { tab.press(key) } else { tab.click(label) }
  expect chosen_nudge(tab) == []
}

test "the keypad's + works too, though it needs no Shift" {
  tab = open_game(0)
  tab.key_down("+")
  expect chosen_nudge(tab) == ["+1"]
}

test "Escape closes a dialog without canceling the nudge behind it" {
  tab = open_game(0)
  press_keys(tab, ["-", "?", "=", "escape"])
  expect chosen_nudge(tab) == ["−1"] and tab.count(css("dialog")) == 0
}

test "a nudged die is previewed by its new number, and the star outlasts a reload" {
  tab = open_record(drafted([4; 4], [1; 4], [6, 1, 1]))
  other = open_tab("/")
  expect tab.texts(css(".needed")) == ["Closes with a 5", "Closes with a 4"]
  expect tab.texts(css(".nudge-buttons .closes")) == ["−1"]
  tab.click("−1")
  expect faces(tab) == [5] and tab.count(css("#die-3.closes")) == 1
  expect tab.texts(css(".caption"))[3..] == ["Bank 11", "Can't", "Can't"]
  tab.hover("Skip 5")
  expect tab.is_visible("Skip 5 pegs and close the star: 5 for crossings, and a bonus of 6.")

  // Moon's rim still has a 6 and a 1.
  expect tab.count(css(".seat-first .landing .pip")) == 5
  expect tab.count(css(".seat-second .landing .pip")) == 7

  tab.click(each(css("#die-3"), css(".seat-first .landing")))
  tab.reload()
  for shown in [tab, other] {
    expect nudges(shown) == ["2 nudges", "3 nudges"]
    expect points(shown) == ["0", "11", "0", "0"]
    expect shown.attribute(css(".seat-first .start"), "transform") == "translate(46.5 -88.5)"
    expect shown.is_visible("Sun nudged a 6 to a 5, closed a star and banked 11 points.")
  }
}

test "a button is gold only if the picker holds a nudge, and a free die would then close" {
  (record, gold) = each(
    (drafted([4; 4], [1; 4], [4, 5, 6]), "−1 +1"),
    (drafted([4; 4], [1; 4], [1, 2, 4]), "+1"),
    (drafted([4; 4], [1; 4], [1, 2, 5]), ""),
    (drafted([4; 4], [1; 4], [4, 5, 6], nudged: [0, 2, 4]), ""),
  )
  expect open_record(record).texts(css(".nudge-buttons .closes")).join(" ") == gold
}

test "nobody can choose a nudge that they don't hold, or choose one for the rival" {
  spent = drafted([1; 5], [4; 4], [4, 5], nudged: [1, 3, 5])
  tab = open_record(each(spent, Record { ..drafted([1; 5], [4; 4], [4, 5]), rival: :bobbin }))
  before = tab.screen()
  for key in ["-", "+", "="] {
    tab.press(key)
    expect chosen_nudge(tab) == [] and tab.screen() == before
  }

  tab.fire_event("+1", "click")
  expect chosen_nudge(tab) == [] and tab.screen() == before
  wait(3s)
  expect chosen_nudge(tab) == []
}

test "a chosen nudge never carries into another turn or game, whichever tab begins it" {
  tab = open_game(each(0, 4))
  other = open_tab("/")
  tab.click("+1")
  expect chosen_nudge(other) == []
  mover = if each(true, false) { tab } else { other }
  if each(true, false) { take_dice(mover, [4]) } else { start_new_game(mover) }

  expect chosen_nudge(tab) == []
}

test "a nudged pick that loses its turn to another tab spends nothing, and isn't kept" {
  tab = open_game(0)
  tab.click("+1")
  save_elsewhere(tab, Record { ..saved_game(tab), picks: [Pick(5)] }, is_heard: false)
  tab.click(css("#die-0"))
  expect saved_game(tab).picks == [Pick(5)] and chosen_nudge(tab) == []
}

test "a rival shows its nudge before it takes the die, and Escape doesn't stop it" {
  rival = each(Rival.all)
  tab = open_record(Record { ..drafted([1; 10], [4; 9], [1, 5]), rival })
  wait(1s)
  tab.press("escape")
  expect chosen_nudge(tab) == ["+1"] and tab.count(css("#die-5.lifted .pip")) == 6
  expect saved_game(tab).picks.size == 19
  wait(1s)
  expect tab.is_visible("{rival.label} nudged a 5 to a 6, closed a star and banked 50 points.")
  expect chosen_nudge(tab) == []
}

test "the chart, the gallery and the saved picture show a nudged star as it was wound" {
  set_time_limit(120s)
  tab = open_record(drafted([4; 4], [1; 4], [6, 1, 1]))
  tab.click("−1")
  take_free_dice(tab, 42)

  // After the pentagram, thirteen 1s close a second star.
  expect tab.texts(css(".banked dd")) == ["55", "34"]
  expect tab.attribute(css(".seat-first .kept"), "d") == "M0,100 H40 V82 H170 V9 H250"

  tab.reload()
  tab.click("Best stars")
  expect tab.texts(css("dialog h3"))[0] == "Casopix, 55 points"
  expect tab.count(css("dialog .star[d='{pentagram_path}']")) == 1
  tab.click(css("dialog li:first-child .save"))
  picture = tab.downloads()[0].text()
  expect picture.contains(pentagram_path) and picture.contains(">55 points ·")
}
