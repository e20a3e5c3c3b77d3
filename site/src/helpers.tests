import ./game { Game, Roll, Rolls, picks_per_roll, rolls_per_game }
import ./hoop { Hoop }
import ./ring { Die, Ring }

// On the classic ring, these wind 0, 5, 10, 2, 7, 0: a five-pointed star with five crossings.
pub const pentagram: List<Die> = [4, 4, 4, 4, 5]

pub fn wound(dice: [Die], ring: Ring = :classic) -> Hoop {
  var hoop = Hoop(ring)
  for die in dice { _ = hoop.wind(die) }
  hoop
}

// A game's rolls that begin with these, and then repeat the last of them.
pub fn rolls_from(opening: [Roll]) -> Rolls {
  List.filled_by(rolls_per_game, i => opening[min(i, opening.size - 1)])
}

// Plays this many picks, taking each roll's dice from left to right.
pub fn played(opening: [Roll], picks: Int) -> Game {
  var game = Game(:classic, rolls_from(opening))
  for i in 0..picks { _ = game.pick(i % picks_per_roll) }
  game
}
