import random
import ./game { Game, Pick, Roll, Rolls, dice_per_roll, picks_per_roll, rolls_per_game }
import ./record { Record }
import ./ring { Ring }
import ./rival { Rival }

// A game's rolls that begin with these, and then repeat the last of them.
pub fn rolls_from(opening: [Roll]) -> Rolls {
  List.filled_by(rolls_per_game, i => opening[min(i, opening.size - 1)])
}

pub fn seeded_rolls(seed: Int) -> Rolls {
  var rng = random.new(seed), rolls = List<Roll>()
  for _ in 0..rolls_per_game {
    var roll: Roll = [1; dice_per_roll]
    for edit die in roll { die = 1 + rng.below(6) }
    rolls.push(roll)
  }

  rolls
}

// Plays this many picks, taking each roll's dice from left to right.
pub fn played(opening: [Roll], picks: Int) -> Game {
  var game = Game(:classic, rolls_from(opening))
  for i in 0..picks { _ = game.pick(Pick(i % picks_per_roll)) }
  game
}

// A finished game between two friends, who both play as Tassel would, and so close some stars.
pub fn seeded_record(ring: Ring, seed: Int) -> Record {
  var record = Record { ring, rival: none, rolls: seeded_rolls(seed) }
  var game = Game(ring, record.rolls)
  while Rival.tassel.choose(game) is some(slot) {
    _ = game.pick(Pick(slot))
    record.picks.push(Pick(slot))
  }

  record
}
