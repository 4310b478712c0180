// Undo and Redo, for both their buttons and their keys.
import widgets/dialog
import widgets/toasts
import ../rules/wording
import ../state { Direction, Step }

pub action go(direction: Direction) {
  skip if running

  seen = state.next_step(direction) else return
  if not await confirm_step(seen) { return }
  if not await state.take_step(seen) {
    toasts.show(
      "Another tab has made a change, so {direction.label} did nothing. Please look again.",
      kind: :warning,
    )
  }
}

fn confirm_step(seen: Step) -> Bool {
  if seen.from.accepted == seen.to.accepted { return true }
  await dialog.confirm(
    "{seen.direction.label} a change to what's accepted?",
    detail: wording.describe_step(seen.from, seen.to),
    accept: "{seen.direction.label} anyway",
    is_destructive: true,
  )
}
