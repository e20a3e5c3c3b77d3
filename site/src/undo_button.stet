import icons { Icon }
import ./turns

// Like the dice, it's never `disabled`, so that it keeps the keyboard's focus.
pub view UndoButton() {
  <button class="ghost undo" aria-disabled={not turns.can_undo} on.click={turns.undo()}>
    <Icon name={icons.undo_2}/>"Undo"
  </button>
}
