// Throws all of a game's dice, before its first pick.
import ./game { Roll, dice_per_roll, rolls_per_game }
import ./record { Record }
import ./ring { Ring }
import ./rival { Rival }

pub fn deal(ring: Ring, rival: Rival?) -> Record {
  Record { ring, rival, rolls: List.filled_by(rolls_per_game, _ => roll_dice()) }
}

fn roll_dice() -> Roll {
  var roll: Roll = [1; dice_per_roll]
  for edit die in roll { die = 1 + Random.below(6) }
  roll
}
