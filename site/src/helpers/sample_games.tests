// Dice, games and galleries for any test to start from.
import json
import random
import ../game { Game, Pick, Roll, Rolls, dice_per_roll, picks_per_roll, rolls_per_game }
import ../keepsake { Keepsake }
import ../record { Record }
import ../ring { Die, Ring }
import ../rival { Rival }

pub const one_to_six: List<Roll> = [[1, 2, 3, 4, 5, 6]]

// Played from left to right, the first player winds 4 4 4 4 5 and closes a pentagram on the ninth
// pick. The second winds 4 4 6 for one crossing, and snaps with a 5 on the eighth.
pub const opening: List<Roll> = [[4, 4, 4, 4, 4, 1], [6, 4, 5, 5, 1, 2], [6, 1, 5, 2, 3, 4]]

// How the first player's pentagram is drawn.
pub const pentagram_path = "M0.0,-100.0 L66.3,74.9 L-99.3,-12.1 L82.3,-56.8 L-23.9,97.1 L0.0,-100.0"

// The game goes on from the opening with 6s and 5s, which snap every thread at its second strand.
// In the last roll, the second player closes a triangle on the very last pick.
pub const whole_game: List<Roll> = [
  [4, 4, 4, 4, 4, 1],
  [6, 4, 5, 5, 6, 2],
  [6, 5, 5, 6, 6, 1],
  [5, 5, 6, 6, 5, 1],
  [5, 6, 6, 5, 5, 1],
  [6, 6, 5, 5, 6, 1],
  [6, 5, 5, 6, 6, 1],
  [5, 5, 6, 6, 5, 1],
  [5, 6, 6, 5, 5, 1],
  [3, 1, 3, 1, 4, 1],
]

// A game's rolls that begin with these, and then repeat the last of them.
pub fn rolls_from(first_rolls: [Roll]) -> Rolls {
  List.filled_by(rolls_per_game, i => first_rolls[min(i, first_rolls.size - 1)])
}

pub fn seeded_rolls(seed: Int) -> Rolls {
  var rng = random.new(seed), rolls = List<Roll>()
  for _ in 0..rolls_per_game {
    var roll: Roll = [1; dice_per_roll]
    for edit die in roll { die = 1 + rng.below(6) }
    rolls.push(roll)
  }

  rolls
}

// Plays this many picks, taking each roll's dice from left to right.
pub fn played(first_rolls: [Roll], picks: Int) -> Game {
  var game = Game(:classic, rolls_from(first_rolls))
  for i in 0..picks { _ = game.pick(Pick(i % picks_per_roll)) }
  game
}

// A game between friends who have wound these numbers, in which the next dice are `free`, and any
// after those are 1s. The picks at the places in `nudged` were nudged up to their numbers.
pub fn drafted(first: [Die], second: [Die], free: [Die], nudged: [Int] = []) -> Record {
  var rolls = List.filled(rolls_per_game, Roll([1; dice_per_roll])), picks = List<Pick>()
  for i in 0..first.size + second.size {
    (number, slot) = (if i % 2 == 0 { first[i / 2] } else { second[i / 2] }, i % picks_per_roll)
    rolls[i / picks_per_roll][slot] = if nudged.has(i) { number - 1 } else { number }
    picks.push(if nudged.has(i) { Pick(slot, nudge: :up) } else { Pick(slot) })
  }

  for i, die in free {
    rolls[picks.size / picks_per_roll][picks.size % picks_per_roll + i] = die
  }

  Record { ring: :classic, rival: none, rolls, picks }
}

// A finished game between two friends, who both play as Tassel would, and so nudge dice and close
// stars.
pub fn seeded_record(ring: Ring, seed: Int) -> Record {
  var record = Record { ring, rival: none, rolls: seeded_rolls(seed) }
  var game = Game(ring, record.rolls)
  while Rival.tassel.choose(game) is some(pick) {
    _ = game.pick(pick)
    record.picks.push(pick)
  }

  record
}

// The text of a gallery with nothing kept for Undo, as the page saved it before there was Undo.
pub fn bare_gallery(keepsakes: List<Keepsake>) -> Text {
  `{"stars":` + json.encode(keepsakes) + "}"
}
