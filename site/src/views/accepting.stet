// Accepting all of the staged changes, or just one.
import widgets/toasts
import ../rules/movement
import ../rules/plan { Plan }
import ../rules/questions
import ../rules/roster { Roster }
import ../rules/wording
import ../screen
import ../state

pub action accept_all() {
  skip if running

  seen = copy state.current
  if not await confirm_moves(seen, seen.proposed) { return }
  if not await state.accept(seen) { return warn_of_other_tab() }
  toasts.show("Accepted {seen.staged.size.with_noun("change", "changes")}.", kind: :success)
}

pub action accept_only(position: Size) {
  skip if running

  seen = state.acceptance_of(position) catch holdup { return screen.show_holdup(holdup) }
  totals = movement.totals(movement.compare(seen.from.accepted, seen.to.accepted))
  message = wording.describe_acceptance(state.descriptions[position].title, totals)
  if not await confirm_moves(seen.from, seen.to.accepted) { return }
  if not await state.accept_only(seen) { return warn_of_other_tab() }
  toasts.show(message, kind: :success)
}

// Another tab may have changed the plan while the question was showing.
fn warn_of_other_tab() {
  toasts.show("The staged changes are different now. Please look again.", kind: :warning)
}

// `next` is what would be accepted.
fn confirm_moves(seen: Plan, next: Roster) -> Bool {
  await screen.ask(questions.before_accepting(seen, next) else return true)
}
