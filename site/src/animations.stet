// Keeps each move on show, with its sound, for a moment after it's made.
import ./game { Move }
import ./session
import ./sound

// After an undo, the same move can be shown again in the same place, so `serial` tells them apart.
pub data Showing { move: Move, serial: Int }

// These are by their place in the game.
var shown = Map<Int, Showing>()

// Any tab can replace the game or undo a pick, and its animation then goes with it.
pub live playing = @shown.filter((place, it) => session.current.moves.get(place) == it.move)

pub action show(place: Int, move: Move) {
  overlap if running

  sound.play(move.step)
  serial = (@shown.get(place)?.serial else 0) + 1
  @shown[place] = Showing { move, serial }
  await sleep(2s)
  @shown.retain((other, it) => other != place or it.serial != serial)
}
