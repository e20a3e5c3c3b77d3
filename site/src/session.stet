// The game that's being played. It's kept in the browser, so it outlasts a reload and reaches other
// tabs. turns.stet decides when it changes.
import storage
import ./dealer
import ./game { Pick }
import ./nudging
import ./record { Record }

// This is the game whenever none is saved. Its dice are always new, since the gallery knows a game
// by its dice, and a player would know the rolls of an old one.
var spare_deal = dealer.deal(:classic, :bobbin)
live saved = storage.slot("game", @spare_deal, on.outside_change: nudging.cancel())

pub live record = @saved.value
pub live current = @record.replay()
pub live is_rivals_turn = @record.rival is not none and @current.turn() == :second

// Until the spare deal is saved, a reload or another tab would deal its own. An empty change saves
// it, and leaves alone both another tab's game and one that this version can't read.
task save_or_replace_spare_deal {
  restart on @saved.found?.rolls, @saved.is_unreadable

  if @saved.found is none {
    @saved.change(_ => {})
  } else {
    @spare_deal = dealer.deal(:classic, :bobbin)
  }
}

pub fn save_new_game(record: Record) { @saved.set(record) }

// A pick or an undo is dropped unless the saved game is still the one that was `seen`.
pub fn save_pick(pick: Pick, seen: Record) { @saved.change(it => it.add_pick(pick, seen)) }
pub fn save_undo(seen: Record) { @saved.change(it => it.undo(seen)) }

// Takes in any change by another tab that this one hasn't heard of yet.
pub fn read_again() { @saved.read_again() }
