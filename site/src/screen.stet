// Where the person is on the page, and what's open over it.
import widgets/dialog
import widgets/toasts
import ./rules/ahead { Holdup }
import ./rules/change { Change }
import ./rules/directory { DepartmentId, PersonId }
import ./rules/groups { GroupId }
import ./rules/questions { Question }
import ./rules/roster { Refusal }
import ./state

pub table Section | label: Str {
  groups          | "Groups"
  preview         | "Preview"
  people          | "People"
  lines           | "Reporting lines"
  departments     | "Departments"
}

pub var section = Section.groups

pub fn go_to(next: Section) { @section = next }

pub type Subject = group(GroupId) | person(PersonId)

// What the sheet at the side is showing.
pub var subject: Subject? = none

pub fn inspect(next: Subject) { @subject = next }

pub fn close_sheet() { @subject = none }

pub type Form =
  | rule(GroupId?)
  | transfer(PersonId)
  | recode(DepartmentId)
  | merge(DepartmentId)
  | list

pub var form: Form? = none

pub fn open_form(next: Form) { @form = next }

pub fn close_form() { @form = none }

pub fn ask(question: Question) -> Bool {
  Question { title, detail, yes } = question
  await dialog.confirm(title, detail: detail, accept: yes, is_destructive: true)
}

pub fn ask_to_look_again() {
  toasts.show("Something has just changed, so nothing was done. Please look again.", kind: :warning)
}

// The sheet is closed too, so that the change can be seen to spread.
pub fn submit(next: Change) {
  if not await stage([next]) { return }
  close_form()
  close_sheet()
}

// A list that's still needed is refused with the position of the change that needs it.
pub type Refused = problem(Refusal) | needed_by(Int) | held_up(Holdup)

// A refusal that had no form of its own to appear in.
pub var refusal: Refused? = none

pub fn show_holdup(holdup: Holdup) { @refusal = :held_up(holdup) }

pub fn dismiss_refusal() { @refusal = none }

pub fn stage(changes: [Change]) -> ignorable Bool {
  is_done = await state.stage(changes) catch refused {
    @refusal = :problem(refused)
    return false
  }

  if not is_done { ask_to_look_again() }
  is_done
}

pub fn unstage(position: Size) {
  is_done = await state.unstage(position) catch refused {
    @refusal = match state.current.first_to_need(position) {
      some(later) => :needed_by(later)
      none => :problem(refused)
    }

    return
  }

  if not is_done { ask_to_look_again() }
}

pub fn discard() {
  if not await state.discard() { ask_to_look_again() }
}
