// The two buttons that the hand and an ending both have.
import icons { Icon }
import ./session

pub view UndoAndRedo() {
  <button disabled={not session.can_undo} on.click={session.undo()}>
    <Icon name={icons.undo_2}/>"Undo"
  </button>
  <button disabled={not session.can_redo} on.click={session.redo()}>
    <Icon name={icons.redo_2}/>"Redo"
  </button>
}
