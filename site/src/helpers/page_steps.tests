// The steps that page tests share: opening the page, playing on it, and saving from another tab.
import json
import test_tabs { BrowserTab, css, open_blank_tab, wait }
import ../game { Pick, Roll, Slot, dice_per_roll, picks_per_roll }
import ../record { Record }
import ../rival { Rival }
import ./sample_games { opening, rolls_from }

// Opens the page on this saved text, in silence. With no game, it deals one, as on a first visit.
pub fn open_page(game: Str? = none, gallery: Str? = none, is_touch: Bool = false) -> BrowserTab {
  tab = open_blank_tab()
  if is_touch { tab.add_touch_screen() }
  tab.store(:local, "shelf", gallery)
  tab.store(:local, "game", game)

  // Sound would move the test from the simulated browser to Chromium, which is slower.
  tab.store(:local, "sound", "false")
  tab.visit("/")
  tab
}

pub fn open_record(record: Record, gallery: Str? = none) -> BrowserTab {
  open_page(game: json.encode(record), gallery: gallery)
}

// Opens a saved game in which this many dice have been taken, from left to right.
pub fn open_game(picks: Int, rolls: [Roll] = opening, rival: Rival? = none) -> BrowserTab {
  var record = Record { ring: :classic, rival, rolls: rolls_from(rolls) }
  for i in 0..picks { record.picks.push(Pick(i % picks_per_roll)) }
  open_record(record)
}

// Opens the dialog with this button, and starts a game with the same ring and opponent.
pub fn start_new_game(tab: BrowserTab, button: Str = "New game") {
  tab.click(button)
  tab.click("Roll the dice")
}

// Clicks any nudge and then the die, and waits as a person would, long enough for a rival's reply.
// A click that isn't aimed moves neither the pointer nor the focus, and so leaves no preview.
pub fn make_pick(tab: BrowserTab, pick: Pick, is_aimed: Bool = true) {
  if pick.nudge is some(way) { click(tab, way.label, is_aimed) }
  click(tab, css("#die-{pick.slot}"), is_aimed)
  wait(3s)
}

fn click(tab: BrowserTab, target: Str, is_aimed: Bool) {
  if is_aimed { tab.click(target) } else { tab.fire_event(target, "click") }
}

pub fn take_dice(tab: BrowserTab, slots: [Slot]) {
  for slot in slots { make_pick(tab, Pick(slot)) }
}

// Takes the leftmost die that's free, this many times.
pub fn take_free_dice(tab: BrowserTab, count: Int) {
  slots = List.filled_by(dice_per_roll, slot => slot)
  for _ in 0..count {
    slot = slots.first_where(it => tab.count(css("#die-{it}.taken")) == 0)
    make_pick(tab, Pick(slot else panic("no die is free")))
  }
}

// No time passes between these.
pub fn press_keys(tab: BrowserTab, keys: [Str]) {
  for key in keys { tab.press(key) }
}

// Saves a game as another tab would, or with none, deletes it. A save that isn't heard is one that
// this tab has yet to be told of.
pub fn save_elsewhere(tab: BrowserTab, record: Record?, is_heard: Bool = true) {
  text = record.map(it => json.encode(it))
  tab.store(:local, "game", text, is_heard: is_heard)
}

pub fn save_gallery_elsewhere(tab: BrowserTab, text: Str, is_heard: Bool = true) {
  tab.store(:local, "shelf", text, is_heard: is_heard)
}
