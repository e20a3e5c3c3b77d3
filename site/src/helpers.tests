import ./hoop { Hoop }
import ./ring { Die, Ring }

// On the classic ring, these wind 0, 5, 10, 2, 7, 0: a five-pointed star with five crossings.
pub const pentagram: List<Die> = [4, 4, 4, 4, 5]

pub fn wound(dice: [Die], ring: Ring = :classic) -> Hoop {
  var hoop = Hoop(ring)
  for die in dice { _ = hoop.wind(die) }
  hoop
}
