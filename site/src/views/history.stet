// Undo and Redo, for both their buttons and their keys.
import widgets/toasts
import ../rules/questions
import ../screen
import ../state { Direction, Step }

pub action go(direction: Direction) {
  skip if running

  seen = state.next_step(direction) else return
  if not await confirm_step(seen) { return }
  if not await state.take_step(seen) {
    toasts.show(
      "Another tab has made a change, so {direction.label} did nothing. Please look again.",
      kind: :warning,
    )
  }
}

fn confirm_step(seen: Step) -> Bool {
  question = questions.before_retracing(seen.direction.label, seen.from, seen.to.accepted)
  await screen.ask(question else return true)
}
