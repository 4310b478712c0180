// Where the person is on the page, and what's open over it. The views change the plan through this
// file, which shows each question, refusal and warning that comes of that.
import widgets/dialog
import widgets/toasts
import ./backlog
import ./rules/ahead { Holdup }
import ./rules/change { Change }
import ./rules/directory { DepartmentId, PersonId }
import ./rules/groups { GroupId }
import ./rules/questions { Question }
import ./rules/roster { Refusal }
import ./state { Overtaken, Transition }

pub table Section | label: Str {
  groups          | "Groups"
  preview         | "Preview"
  people          | "People"
  lines           | "Reporting lines"
  departments     | "Departments"
}

pub var section = Section.groups

pub fn go_to(next: Section) { @section = next }

pub type Subject = group(GroupId) | person(PersonId)

// What the sheet at the side is showing.
pub var subject: Subject? = none

pub fn inspect(next: Subject) { @subject = next }

pub fn close_sheet() { @subject = none }

pub type Form =
  | rule(GroupId?)
  | transfer(PersonId)
  | recode(DepartmentId)
  | merge(DepartmentId)
  | list

pub var form: Form? = none

pub fn open_form(next: Form) { @form = next }

pub fn close_form() { @form = none }

// The sheet is closed too, so that the change can be seen to spread.
pub fn submit(next: Change) {
  if not await stage([next]) { return }
  close_form()
  close_sheet()
}

// A list that's still needed is refused with the position of the change that needs it.
pub type Refused = problem(Refusal) | needed_by(Int) | held_up(Holdup)

// A refusal that had no form of its own to appear in.
pub var refusal: Refused? = none

pub fn show_holdup(holdup: Holdup) { @refusal = :held_up(holdup) }

pub fn dismiss_refusal() { @refusal = none }

pub fn look_again_message(overtaken: Overtaken) -> Text {
  reason: Text = match overtaken {
    :change => "Something has just changed, so nothing was done."
    :acceptance => "The staged changes are different now."
    :retracing(direction) => "Another tab has made a change, so {direction.label} did nothing."
  }

  "{reason} Please look again."
}

fn ask_to_look_again(overtaken: Overtaken) {
  toasts.show(look_again_message(overtaken), kind: :warning)
}

// A click that was made before the entries showed as they now stand was meant for other entries.
pub fn is_informed(click: PointerEvent) -> Bool {
  if await backlog.was_shown_before(click) { return true }
  ask_to_look_again(:change)
  false
}

pub fn stage(changes: [Change]) -> ignorable Bool {
  await state.stage(changes) catch failure {
    match failure {
      Refusal(refused) => @refusal = :problem(refused)
      Overtaken(overtaken) => ask_to_look_again(overtaken)
    }

    return false
  }

  true
}

pub fn unstage(position: Size) {
  await state.unstage(position) catch failure {
    match failure {
      Refusal(refused) => @refusal = match state.current.first_to_need(position) {
        some(later) => :needed_by(later)
        none => :problem(refused)
      }
      Overtaken(overtaken) => ask_to_look_again(overtaken)
    }
  }
}

pub fn discard() {
  await state.discard() catch overtaken { ask_to_look_again(overtaken) }
}

pub fn start_over() {
  if not await ask(questions.before_starting_over) { return }
  await state.start_over() catch overtaken { ask_to_look_again(overtaken) }
}

// It asks first if there's anything to ask, and returns whether the change was made.
pub fn carry_out(take seen: Transition) -> ignorable Bool {
  if not await confirm(seen) { return false }
  await state.carry_out(seen) catch overtaken {
    ask_to_look_again(overtaken)
    return false
  }

  true
}

fn confirm(seen: Transition) -> Bool {
  question = match seen.purpose {
    :accept_all | :accept_one => questions.before_accepting(seen.from, seen.to.accepted)
    :retrace(direction) => questions.before_retracing(direction.label, seen.from, seen.to.accepted)
  }

  await ask(question else return true)
}

fn ask(question: Question) -> Bool {
  Question { title, detail, yes } = question
  await dialog.confirm(title, detail: detail, accept: yes, is_destructive: true)
}
