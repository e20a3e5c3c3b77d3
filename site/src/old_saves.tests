// Games and galleries that earlier versions of the page saved.
import json
import test_tabs { css }
import ./gallery { Gallery }
import ./helpers/page_readings { gallery_text, nudges, points, saved_winders }
import ./helpers/page_steps { open_game, open_page, press_keys, save_gallery_elsewhere }
import ./helpers/sample_games { bare_gallery, rolls_from, whole_game }

with test_tabs

// The page saved these two before there were nudges.
const old_game = `{"ring":"classic","rolls":[[5,4,4,3,5,1],[1,3,6,4,6,6],[6,5,4,6,1,3],[1,1,3,3,4,3],[3,2,3,6,5,6],[1,6,3,3,4,2],[2,6,3,3,1,1],[3,4,2,3,4,4],[6,3,2,4,6,6],[6,2,5,2,4,5]],"picks":[0,1,2,3,4,2,1,3,4,5,2,5,1,0,3,4,0,2,3,5,1,3,0,4,5,2,3,1,0,5,2,1,4,3,0,1,0,3,4,5,0,3,2,1,4,0,4,1,2,3]}`
const old_gallery = `{"stars":[{"seat":"second","winder":"Moon","opponent":"Sun","ring":"classic","dice":[4,3,6,4,6,3,6,4,3,3,6,5,3,6,2,6,3,4,3,4,4,3,6,2,2]},{"seat":"first","winder":"Sun","opponent":"Moon","ring":"classic","dice":[5,4,5,3,6,4,5,6,1,3,2,3,6,3,1,3,1,2,3,4,6,2,6,4,5]}]}`

test "a finished game and a gallery from before nudges open as they were" {
  has_game = each(false, true)
  tab = open_page(game: if has_game { old_game } else { none }, gallery: old_gallery)
  if has_game {
    expect tab.texts(css(".breakdown"))
      == ["57 crossings + 31 for 3 stars", "83 crossings + 37 for 3 stars"]
  }

  tab.click("Best stars")
  expect tab.texts(css("dialog h3")) == ["Casithea, 120 points", "Zanopus, 88 points"]
  expect tab.count(css("dialog .bead")) == 57 + 83
}

test "an unfinished game from before nudges goes on with three each" {
  rolls = json.encode(rolls_from([[4, 1, 4, 1, 4, 1], [1, 4, 1, 5, 2, 2]]))
  tab = open_page(game: `{"ring":"classic","picks":[0,1,2,3,4,0,1,2,3],"rolls":` + rolls + "}")
  expect tab.is_visible("Moon, take a die") and points(tab) == ["0", "11", "0", "0"]
  expect nudges(tab) == ["3 nudges", "3 nudges"]

  press_keys(tab, ["+", "3"])
  tab.reload()
  expect nudges(tab) == ["3 nudges", "2 nudges"] and points(tab) == ["0", "11", "0", "0"]
}

test "an undo takes down stars that the page from before Undo hung up" {
  tab = open_game(50, rolls: whole_game)
  keepsakes = json.decode<Gallery>(gallery_text(tab)).keepsakes
  save_gallery_elsewhere(tab, bare_gallery(keepsakes))
  if each(false, true) { tab.reload() }
  expect saved_winders(tab) == ["Sun", "Moon"]
  tab.click("Undo")
  expect saved_winders(tab) == []
}
