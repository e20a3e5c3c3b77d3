// What a page test reads back, from the screen and from storage.
import json
import test_tabs { BrowserTab, css }
import ../gallery { Gallery }
import ../record { Record }

// Each player's points at risk, and then their banked points.
pub fn points(tab: BrowserTab) -> List<Text> { tab.texts(css(".player dd")) }

pub fn picks_left(tab: BrowserTab) -> List<Text> { tab.texts(css(".picks")) }

pub fn nudges(tab: BrowserTab) -> List<Text> { tab.texts(css(".nudges")) }

pub fn chosen_nudge(tab: BrowserTab) -> List<Text> { tab.texts(css("[aria-pressed='true']")) }

// The numbers on the dice that can be taken, from left to right.
pub fn faces(tab: BrowserTab) -> List<Int> {
  List
    .filled_by(6, slot => tab.count(css("#die-{slot}:not([aria-disabled='true']) .pip")))
    .filter(pips => pips > 0)
}

pub fn is_undo_dimmed(tab: BrowserTab) -> Bool { tab.attribute("Undo", "aria-disabled") == "true" }

pub fn saved_game(tab: BrowserTab) -> Record {
  json.decode<Record>(tab.stored(:local, "game") else "")
}

pub fn gallery_text(tab: BrowserTab) -> Text { tab.stored(:local, "shelf") else "" }

// Who wound each keepsake in the saved gallery.
pub fn saved_winders(tab: BrowserTab) -> List<Text> {
  text = tab.stored(:local, "shelf") else return []
  json.decode<Gallery>(text).keepsakes.map(it => it.winder)
}
