// What a player keeps of a game: their whole hoop, which the page calls their star. In the code, a
// star is always one closed thread. The player's dice are enough to wind the hoop again.
import json { Json }
import ./game { Seat }
import ./hoop { Hoop, wound }
import ./record { Record }
import ./ring { Die, Ring }

const beginnings: List<Text> = ["Al", "Vel", "Mir", "Cas", "Zan", "Or"]
const middles: List<Text> = ["an", "er", "ith", "op", "ar", "ul"]
const endings: List<Text> = ["a", "is", "ion", "ix", "us", "ea"]

pub data Keepsake { seat: Seat, winder: Text, opponent: Text, ring: Ring, dice: List<Die> }
pub Keepsake is Json

pub fn Keepsake.new(record: Record, seat: Seat) -> Keepsake {
  // It's the very hoop that its player finished with, so it has their score.
  claim identical(result.hoop(), record.replay().hoop(seat))
  claim result.hoop().score() == record.replay().hoop(seat).score()

  Keepsake {
    seat,
    winder: record.name(seat),
    opponent: record.name(seat.other()),
    ring: record.ring,
    dice: record.replay().moves.filter(move => move.seat == seat).map(move => move.step.die),
  }
}

pub fn Keepsake.hoop(self) -> Hoop { wound(@dice, ring: @ring) }

// A keepsake is named by its first three dice, which choose a syllable each.
pub fn Keepsake.name(self) -> Text {
  var name = ""
  for i, syllables in [beginnings, middles, endings] {
    if @dice.get(i) is some(die) { name.add(syllables[die - 1]) }
  }

  name
}

pub fn Keepsake.credit(self) -> Text {
  "Wound by {@winder} against {@opponent}".replace("You", "you")
}
