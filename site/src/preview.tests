// Which die has the preview, as the pointer, the focus and the game change.
import json
import test_tabs { BrowserTab, css, open_tab, wait }
import ./game { Roll }
import ./helpers/page_readings { faces }
import ./helpers/page_steps { open_game, open_page, press_keys }
import ./helpers/sample_games { drafted, one_to_six }
import ./ring { Die }

with test_tabs

test "the keyboard's focus previews a die too" {
  tab = open_game(7)
  tab.focus(css("#die-2"))
  expect tab.is_visible("That repeats a strand, so the thread would snap and lose 1 point.")
  tab.press("enter")
  tab.press("tab")
  expect tab.is_visible("Skip 5 pegs and close the star: 5 for crossings, and a bonus of 6.")
}

test "after a new roll, the focused die has a preview, whenever it was taken from the last" {
  tab = open_game(each(3, 4), rolls: [[4; 6], [6, 6, 6, 6, 2, 6]])
  tab.focus(css("#die-4"))
  tab.press("enter")
  if tab.is_visible("Roll 1 of 10") { tab.press("4") }
  expect tab.is_visible("Skip 2 pegs and close the star: 0 for crossings, and a bonus of 1.")
  tab.press("+")
  expect tab.is_visible("Skip 3 pegs and cross 1 strand.")
}

test "when a rival brings a new roll, a pointer that rests on a die outranks the focus" {
  tab = open_game(8, rival: :bobbin)
  tab.focus(css("#die-3"))
  tab.press("enter")
  is_pointing = each(false, true)
  if is_pointing { tab.hover(css("#die-0")) }
  wait(3s)
  expect tab.attribute(css(".lifted"), "id") == if is_pointing { "die-0" } else { "die-3" }
}

test "a nudge changes the preview of the die that's pointed at in the tray" {
  tab = open_game(0, rolls: one_to_six)
  tab.hover("Skip 4")
  expect tab.texts(css(".forecast")) == ["Skip 4 pegs, crossing nothing."]
  tab.press("+")
  expect tab.texts(css(".forecast")) == ["Skip 5 pegs, crossing nothing."]
}

test "a nudge ends the preview of a rim die, or of a die that can't go that way" {
  tab = open_game(0, rolls: one_to_six)
  tab.hover(each(css("#die-5"), css(".seat-first {rim_die(4)}")))
  expect tab.count(css(".lifted")) == 1 and tab.count(css(".aim")) == 1
  tab.press("+")
  expect tab.count(css(".lifted, .aim")) == 0 and not tab.has_text(css(".forecast"), "Skip")
}

test "a rim die that goes from under the pointer takes its preview with it" {
  tab = open_game(0, rolls: one_to_six)
  tab.click(css("#die-0"))
  press_keys(tab, ["2", "3"])
  tab.hover(css(".seat-second {rim_die(6)}"))
  expect tab.attribute(css(".lifted"), "id") == "die-5"
  tab.press("4")
  tab.hover(css("h1"))
  tab.press("5")
  wait(1s)
  expect tab.attribute(css(".lifted"), "id") == "die-0"
  expect tab.texts(css(".forecast")) == ["Skip 1 peg, crossing nothing."]
  tab.press("enter")
  expect tab.has_text(css(".moves"), "Moon took a 1")
  expect tab.count(css(".lifted, .aim, .forecast")) == 0
}

test "an undo doesn't hand a rim die's preview to the other player" {
  tab = open_game(1, rolls: one_to_six)
  tab.hover(css(".seat-second {rim_die(2)}"))
  expect tab.count(css(".lifted")) == 1
  tab.press("u")
  expect tab.count(css(".lifted")) == 0
}

test "an undone ending brings back no preview from before it" {
  tab = open_game(49, rolls: one_to_six)
  if each(true, false) { tab.hover(css("#die-5")) } else { tab.focus(css("#die-5")) }
  expect tab.count(css(".lifted")) == 1
  tab.press("5")
  tab.hover(css("h1"))
  tab.press("u")
  expect faces(tab) == [5, 6] and tab.count(css(".lifted")) == 0
}

// A place on a rim is a seat and a transform, since the dice there come and go.
type Pointer = nowhere | on_tray(Slot) | on_rim(Text)
type Gesture = point_at_tray(Slot) | point_at_rim(Die) | focus(Slot) | point_away
type Change = take_free(Slot) | enter | nudge_down | nudge_up | undo

fn rim_die(number: Int) -> Text { ".landing:has(.pip:nth-of-type({number + 1}):last-child)" }

fn has_pointer(tab: BrowserTab, pointer: Pointer, slot: Slot) -> Bool {
  match pointer {
    :nowhere => false
    :on_tray(pointed) => pointed == slot
    :on_rim(place) =>
      tab.count(css(".active{place}{rim_die(tab.count(css("#die-{slot} .pip")))}")) == 1
  }
}

test "whatever is done in either tab, a preview is of a die that has the pointer or the focus" (
  is_late: Bool,
  steps: [(Gesture, Change, Bool); 4],
) {
  set_time_limit(120s)
  tab = open_game(if is_late { 48 } else { 2 }, rolls: one_to_six)
  other = open_tab("/")
  var pointer = Pointer.nowhere
  for (gesture, change, is_elsewhere) in steps {
    match gesture {
      :point_at_tray(slot) if tab.is_visible(css(".tray")) => {
        tab.hover(css("#die-{slot}"))
        pointer = :on_tray(slot)
      }
      :point_at_rim(number) if tab.is_visible(css(".active {rim_die(number)}")) => {
        die = css(".active {rim_die(number)}")
        tab.hover(die)
        seat = if tab.is_visible("Sun, take a die") { "first" } else { "second" }
        pointer = :on_rim(".seat-{seat} [transform='{tab.attribute(die, "transform") else ""}']")
      }
      :focus(slot) if tab.is_visible(css(".tray")) => tab.focus(css("#die-{slot}"))
      else => {
        tab.hover(css("h1"))
        pointer = :nowhere
      }
    }

    player = if is_elsewhere { other } else { tab }
    free = faces(player)
    player.press(match change {
      :take_free(slot) if not free.is_empty() => "{free[slot % free.size]}"
      :enter if not free.is_empty() => "enter"
      :nudge_down => "-"
      :nudge_up => "+"
      else => "u"
    })

    wait(1s)
    lifted =
      List.filled_by(6, slot => slot).filter(slot => tab.is_visible(css("#die-{slot}.lifted")))
    expect tab.count(css(".aim")) == lifted.size
    for slot in lifted {
      expect tab.is_focused(css("#die-{slot}")) or has_pointer(tab, pointer, slot)
    }
  }
}

test "a tap leaves no preview to hide the latest moves on the next roll" {
  tab = open_page(game: json.encode(drafted([4, 4], [4, 4], [4, 4])), is_touch: true)
  tab.tap(css("#die-4"))
  wait(1s)
  expect tab.is_visible("Roll 2 of 10") and tab.count(css(".forecast")) == 0
}
