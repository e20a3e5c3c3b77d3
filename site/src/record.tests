import json
import ./helpers/sample_games { one_to_six, rolls_from }

fn record_with(picks: [Pick]) -> Record {
  Record { ring: :classic, rival: none, rolls: rolls_from(one_to_six), picks }
}

test "a saved pick that breaks the rules is ignored" {
  expect record_with([Pick(2), Pick(2), Pick(3)]).replay().moves.map(move => move.pick.slot)
    == [2, 3]
}

test "when two tabs pick for the same turn, only the first counts" {
  seen = record_with([Pick(0)])
  var record = record_with([Pick(0)])
  record.add_pick(Pick(1), seen)
  record.add_pick(Pick(2), seen)
  expect record.picks == [Pick(0), Pick(1)]
}

test "a saved pick with an illegal nudge is skipped, and isn't taken plain" {
  past_the_ends: List<Pick> = [Pick(0, nudge: :down), Pick(5, nudge: :up)]
  expect record_with(past_the_ends).replay().moves.is_empty()

  // After these, neither player has a nudge.
  spent = [0, 1, 2, 3, 4, 0].map(slot => Pick(slot, nudge: :up))
  game = record_with(spent + [Pick(1, nudge: :up), Pick(2)]).replay()
  expect game.moves.map(move => move.pick) == spent + [Pick(2)]
}

test "a game comes back from its saved text just as it was played" (
  ring: Ring,
  rolls: Rolls,
  tries: [Pick; 120],
) {
  var record = Record { ring, rival: none, rolls }, game = Game(ring, rolls)
  for pick in tries {
    if game.pick(pick) { record.add_pick(pick, copy record) }
  }

  expect json.decode<Record>(json.encode(record)).replay() == game
}

test "each undo brings back the game that a person last picked in, within one roll" (
  ring: Ring,
  rival: Rival?,
  rolls: Rolls,
  tries: [Pick?; 160],
) {
  // The model keeps a copy of the game from before each person's pick. A try of none is an undo.
  var record = Record { ring, rival, rolls }, game = Game(ring, rolls), earlier = List<Game>()
  for attempt in tries {
    if attempt is some(pick) {
      if rival is none or game.moves.size % 2 == 0 {
        if game.can_pick(pick) { earlier.push(game) }
      }

      // Illegal picks are saved too, as they might be by hand.
      if game.pick(pick) and game.moves.size % 5 == 0 and not game.is_over() { earlier.clear() }
      record.add_pick(pick, copy record)
    } else {
      record.undo(copy record)
      if earlier.pop() is some(before) { game = before }
      expect record.replay() == game
    }
  }

  for before in reverse earlier {
    record.undo(copy record)
    expect record.replay() == before
  }

  expect not record.can_undo()
}

test "an undo takes back a pick that counted, and not one that was skipped" {
  var record = record_with([Pick(2), Pick(3), Pick(3), Pick(5, nudge: :up)])
  record.undo(copy record)
  expect record.picks == [Pick(2)]
}

test "when two tabs undo the same pick, only the first counts" {
  seen = record_with([Pick(0), Pick(1)])
  var record = record_with([Pick(0), Pick(1)])
  record.undo(seen)
  record.undo(seen)
  expect record.picks == [Pick(0)]
}
