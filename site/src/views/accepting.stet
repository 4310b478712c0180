// Accepting all of the staged changes, or just one.
import widgets/toasts
import ../rules/movement
import ../rules/wording
import ../screen
import ../state

pub action accept_all() {
  skip if running

  seen = state.prepare_accept_all()
  message = "Accepted {seen.from.staged.size.with_noun("change", "changes")}."
  if await screen.carry_out(seen) { toasts.show(message, kind: :success) }
}

pub action accept_only(position: Size) {
  skip if running

  seen = state.prepare_accept_only(position) catch holdup { return screen.show_holdup(holdup) }
  totals = movement.totals(movement.compare(seen.from.accepted, seen.to.accepted))
  message = wording.describe_acceptance(state.descriptions[position].title, totals)
  if await screen.carry_out(seen) { toasts.show(message, kind: :success) }
}
