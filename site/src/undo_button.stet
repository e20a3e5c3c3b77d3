import icons { Icon }
import ./session

// Like the dice, it's never `disabled`, so that it keeps the keyboard's focus.
pub view UndoButton() {
  <button class="ghost undo" aria-disabled={not session.can_undo} on.click={session.undo()}>
    <Icon name={icons.undo_2}/>"Undo"
  </button>
}
