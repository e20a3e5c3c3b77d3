// Helpers for the page tests.
import json
import test_tabs { BrowserTab, css, open_blank_tab, wait }
import ./game { Pick, Roll, picks_per_roll }
import ./helpers { rolls_from }
import ./gallery { Gallery }
import ./record { Record }
import ./rival { Rival }

// Played from left to right, the first player winds 4 4 4 4 5 and closes a pentagram on the ninth
// pick. The second winds 4 4 6 for one crossing, and snaps with a 5 on the eighth.
pub const opening: List<Roll> = [[4, 4, 4, 4, 4, 1], [6, 4, 5, 5, 1, 2], [6, 1, 5, 2, 3, 4]]

// Opens a saved game in which this many dice have been taken, from left to right.
pub fn open_game(picks: Int, rolls: [Roll] = opening, rival: Rival? = none) -> BrowserTab {
  var record = Record { ring: :classic, rival, rolls: rolls_from(rolls) }
  for i in 0..picks { record.picks.push(Pick(i % picks_per_roll)) }
  open_record(record)
}

pub fn open_record(record: Record, shelf: Str? = none) -> BrowserTab {
  tab = open_blank_tab()
  tab.store(:local, "shelf", shelf)
  tab.store(:local, "game", json.encode(record))

  // Sound would move the test from the simulated browser to Chromium, which is slower.
  tab.store(:local, "sound", "false")
  tab.visit("/")
  tab
}

pub fn saved_game(tab: BrowserTab) -> Record {
  json.decode<Record>(tab.stored(:local, "game") else "")
}

pub fn saved_winders(tab: BrowserTab) -> List<Text> {
  text = tab.stored(:local, "shelf") else return []
  json.decode<Gallery>(text).keepsakes.map(it => it.winder)
}

// Clicks each of these dice, at a person's pace.
pub fn take_dice(tab: BrowserTab, slots: [Int]) {
  for slot in slots {
    tab.click(css("#die-{slot}"))
    wait(3s)
  }
}

// Each player's points at risk, and then their banked points.
pub fn points(tab: BrowserTab) -> List<Text> { tab.texts(css(".player dd")) }

pub fn nudges(tab: BrowserTab) -> List<Text> { tab.texts(css(".nudges")) }

pub fn chosen(tab: BrowserTab) -> List<Text> { tab.texts(css("[aria-pressed='true']")) }

// The numbers on the dice that can be taken, from left to right.
pub fn faces(tab: BrowserTab) -> List<Int> {
  List
    .filled_by(6, slot => tab.count(css("#die-{slot}:not([aria-disabled='true']) .pip")))
    .filter(pips => pips > 0)
}

// The game goes on from the opening with 6s and 5s, which snap every thread at its second strand.
// In the last roll, the second player closes a triangle on the very last pick.
pub const whole_game: List<Roll> = [
  [4, 4, 4, 4, 4, 1],
  [6, 4, 5, 5, 6, 2],
  [6, 5, 5, 6, 6, 1],
  [5, 5, 6, 6, 5, 1],
  [5, 6, 6, 5, 5, 1],
  [6, 6, 5, 5, 6, 1],
  [6, 5, 5, 6, 6, 1],
  [5, 5, 6, 6, 5, 1],
  [5, 6, 6, 5, 5, 1],
  [3, 1, 3, 1, 4, 1],
]
