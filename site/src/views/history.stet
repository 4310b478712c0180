// Undo and Redo, for both their buttons and their keys.
import ../screen
import ../state { Direction }

pub action go(direction: Direction) {
  skip if running

  seen = state.prepare_retrace(direction) else return
  await screen.carry_out(seen)
}
