import json
import test_tabs { css }
import ./helpers/page_readings { nudges, points }
import ./helpers/page_steps { open_page, press_keys }
import ./helpers/sample_games { one_to_six, rolls_from }

fn record_with(picks: [Pick]) -> Record {
  Record { ring: :classic, rival: none, rolls: rolls_from(one_to_six), picks }
}

test "a saved pick that breaks the rules is ignored" {
  expect record_with([Pick(2), Pick(2), Pick(3)]).replay().moves.map(move => move.pick.slot)
    == [2, 3]
}

test "when two tabs pick for the same turn, only the first counts" {
  seen = record_with([Pick(0)])
  var record = record_with([Pick(0)])
  record.add_pick(Pick(1), seen)
  record.add_pick(Pick(2), seen)
  expect record.picks == [Pick(0), Pick(1)]
}

test "a saved pick with an illegal nudge is skipped, and isn't taken plain" {
  past_the_ends: List<Pick> = [Pick(0, nudge: :down), Pick(5, nudge: :up)]
  expect record_with(past_the_ends).replay().moves.is_empty()

  // After these, neither player has a nudge.
  spent = [0, 1, 2, 3, 4, 0].map(slot => Pick(slot, nudge: :up))
  game = record_with(spent + [Pick(1, nudge: :up), Pick(2)]).replay()
  expect game.moves.map(move => move.pick) == spent + [Pick(2)]
}

test "a game comes back from its saved text just as it was played" (
  ring: Ring,
  rolls: Rolls,
  tries: [Pick; 120],
) {
  var record = Record { ring, rival: none, rolls }, game = Game(ring, rolls)
  for pick in tries {
    if game.pick(pick) { record.add_pick(pick, copy record) }
  }

  expect json.decode<Record>(json.encode(record)).replay() == game
}

test "each undo brings back the game that a person last picked in, within one roll" (
  ring: Ring,
  rival: Rival?,
  rolls: Rolls,
  tries: [Pick?; 160],
) {
  // The model keeps a copy of the game from before each person's pick. A try of none is an undo.
  var record = Record { ring, rival, rolls }, game = Game(ring, rolls), earlier = List<Game>()
  for attempt in tries {
    if attempt is some(pick) {
      if rival is none or game.moves.size % 2 == 0 {
        if game.can_pick(pick) { earlier.push(game) }
      }

      // Illegal picks are saved too, as they might be by hand.
      if game.pick(pick) and game.moves.size % 5 == 0 and not game.is_over() { earlier.clear() }
      record.add_pick(pick, copy record)
    } else {
      record.undo(copy record)
      if earlier.pop() is some(before) { game = before }
      expect record.replay() == game
    }
  }

  for before in reverse earlier {
    record.undo(copy record)
    expect record.replay() == before
  }

  expect not record.can_undo()
}

test "an undo takes back a pick that counted, and not one that was skipped" {
  var record = record_with([Pick(2), Pick(3), Pick(3), Pick(5, nudge: :up)])
  record.undo(copy record)
  expect record.picks == [Pick(2)]
}

test "when two tabs undo the same pick, only the first counts" {
  seen = record_with([Pick(0), Pick(1)])
  var record = record_with([Pick(0), Pick(1)])
  record.undo(seen)
  record.undo(seen)
  expect record.picks == [Pick(0)]
}

// The page saved these two before there were nudges.
const old_game = `{"ring":"classic","rolls":[[5,4,4,3,5,1],[1,3,6,4,6,6],[6,5,4,6,1,3],[1,1,3,3,4,3],[3,2,3,6,5,6],[1,6,3,3,4,2],[2,6,3,3,1,1],[3,4,2,3,4,4],[6,3,2,4,6,6],[6,2,5,2,4,5]],"picks":[0,1,2,3,4,2,1,3,4,5,2,5,1,0,3,4,0,2,3,5,1,3,0,4,5,2,3,1,0,5,2,1,4,3,0,1,0,3,4,5,0,3,2,1,4,0,4,1,2,3]}`
const old_gallery = `{"stars":[{"seat":"second","winder":"Moon","opponent":"Sun","ring":"classic","dice":[4,3,6,4,6,3,6,4,3,3,6,5,3,6,2,6,3,4,3,4,4,3,6,2,2]},{"seat":"first","winder":"Sun","opponent":"Moon","ring":"classic","dice":[5,4,5,3,6,4,5,6,1,3,2,3,6,3,1,3,1,2,3,4,6,2,6,4,5]}]}`

test "a finished game and a gallery from before nudges open as they were" with test_tabs {
  has_game = each(false, true)
  tab = open_page(game: if has_game { old_game } else { none }, gallery: old_gallery)
  if has_game {
    expect tab.texts(css(".breakdown"))
      == ["57 crossings + 31 for 3 stars", "83 crossings + 37 for 3 stars"]
  }

  tab.click("Best stars")
  expect tab.texts(css("dialog h3")) == ["Casithea, 120 points", "Zanopus, 88 points"]
  expect tab.count(css("dialog .bead")) == 57 + 83
}

test "an unfinished game from before nudges goes on with three each" with test_tabs {
  rolls = json.encode(rolls_from([[4, 1, 4, 1, 4, 1], [1, 4, 1, 5, 2, 2]]))
  tab = open_page(game: `{"ring":"classic","picks":[0,1,2,3,4,0,1,2,3],"rolls":` + rolls + "}")
  expect tab.is_visible("Moon, take a die") and points(tab) == ["0", "11", "0", "0"]
  expect nudges(tab) == ["3 nudges", "3 nudges"]

  press_keys(tab, ["+", "3"])
  tab.reload()
  expect nudges(tab) == ["3 nudges", "2 nudges"] and points(tab) == ["0", "11", "0", "0"]
}
