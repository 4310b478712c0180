// Where the person is on the page, and what's open over it.
import ./rules/change { Change }
import ./rules/roster { Refusal }
import ./state

pub table Section | label: Str {
  groups          | "Groups"
  preview         | "Preview"
}

pub var section = Section.groups

pub fn go_to(next: Section) { @section = next }

// A refusal that had no form of its own to appear in.
pub var refusal: Refusal? = none

pub fn dismiss_refusal() { @refusal = none }

pub fn stage(changes: [Change]) {
  state.stage(changes) catch refused { @refusal = refused }
}

pub fn unstage(position: Size) {
  state.unstage(position) catch refused { @refusal = refused }
}
