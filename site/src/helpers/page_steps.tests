// The steps that page tests share: opening the page, playing on it, and saving from another tab.
import json
import test_tabs { BrowserTab, css, open_blank_tab, wait }
import ../game { Pick, Roll, picks_per_roll }
import ../record { Record }
import ../rival { Rival }
import ./sample_games { opening, rolls_from }

// Opens a saved game in which this many dice have been taken, from left to right.
pub fn open_game(picks: Int, rolls: [Roll] = opening, rival: Rival? = none) -> BrowserTab {
  var record = Record { ring: :classic, rival, rolls: rolls_from(rolls) }
  for i in 0..picks { record.picks.push(Pick(i % picks_per_roll)) }
  open_record(record)
}

pub fn open_record(record: Record, shelf: Str? = none) -> BrowserTab {
  tab = open_blank_tab()
  tab.store(:local, "shelf", shelf)
  tab.store(:local, "game", json.encode(record))

  // Sound would move the test from the simulated browser to Chromium, which is slower.
  tab.store(:local, "sound", "false")
  tab.visit("/")
  tab
}

// Clicks each of these dice, at a person's pace.
pub fn take_dice(tab: BrowserTab, slots: [Int]) {
  for slot in slots {
    tab.click(css("#die-{slot}"))
    wait(3s)
  }
}
