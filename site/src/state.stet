// The plan that the page is working on. Every change to it goes through this file. One that returns
// false has done nothing, because something else changed the plan first.
import storage
import extra/undo
import ./backlog
import ./rules/ahead { Holdup }
import ./rules/change { Change }
import ./rules/movement
import ./rules/plan { Plan }
import ./rules/roster { Refusal }
import ./rules/saved { Saved }
import ./rules/wording
import ./sample/halcyon

live store = storage.slot(
  "ripple",
  sample(),
  from_text: saved.read_saved,
  on.outside_change: follow_other_tab(),
)

pub var current = as_stored()

// It goes up at every change, even one that puts the plan back as it was.
var version = 0
var history = undo.History<Saved>.new(max_steps: 100)

pub live is_save_unreadable = @store.is_unreadable
pub live can_undo = @history.can_undo()
pub live can_redo = @history.can_redo()

// The company as it would be with the staged changes, which is what the page shows and edits.
pub live company = @current.proposed.company
pub live movements = movement.compare(@current.accepted, @current.proposed)
pub live totals = movement.totals(@movements)
pub live wipeouts = movement.Wipeouts.among(@movements)
pub live descriptions = wording.describe_staged(@current)

fn sample() -> Saved { Saved { company: halcyon.company(), may_reuse_ids: false } }

fn as_stored() -> Plan { restore(@store.value.apart_from(halcyon.sample_groups())) }

fn restore(kept: Saved) -> Plan {
  claim identical(result.accepted.company, kept.company) and result.staged == kept.staged

  Plan.of(kept.company, kept.staged) catch _ { panic("only a consistent plan is kept") }
}

// The history is dropped, since Undo would otherwise erase the other tab's work.
fn follow_other_tab() {
  show(as_stored())
  @history.clear()
}

fn show(take next: Plan) {
  @current = next
  @version += 1
  backlog.note_change()
}

// Whether the plan that this tab had at the call is still the latest in any tab. The answer only
// holds for a moment, so a change is worked out first, and saved straight after.
fn is_latest() -> Bool {
  claim backlog.clear called

  seen = copy @version
  await backlog.clear()
  @store.read_again()
  @version == seen and not is_other_tab_saving()
}

// Saving a large company takes a while, so for that time a tab keeps the moment that it began under
// this key. A tab that crashes leaves it behind, so it only counts for a while.
const saving_key = "ripple.saving"
const longest_save = 10s

fn is_other_tab_saving() -> Bool {
  began = Storage.get(:local, saving_key)?.to_int() else return false
  Moment.checked_from_ms(began)?.is_within_last(longest_save, Clock.now()) == true
}

fn commit(take next: Plan) -> Bool {
  if not await is_latest() { return false }
  @history.record(Saved.of(@current))
  show_and_save(next)
  true
}

fn show_and_save(take next: Plan) {
  _ = Storage.set(:local, saving_key, "{Clock.now().ms()}")
  @store.set(Saved.of(next))
  _ = Storage.set(:local, saving_key, none)
  show(next)
}

fn update<E>(make_change: fn(edit Plan) fails E) -> Bool fails E {
  var next = copy @current
  make_change(edit next)
  await commit(next)
}

pub fn stage(changes: [Change]) -> Bool fails Refusal { await update(it => it.stage(changes)) }

pub fn unstage(position: Size) -> Bool fails Refusal { await update(it => it.unstage(position)) }

pub fn discard() -> Bool { await update(it => it.discard()) }

// It does nothing, and returns false, unless the plan is still the one that was `seen`.
pub fn accept(take seen: Plan) -> Bool {
  if @current != seen { return false }
  seen.accept()
  await commit(seen)
}

// The accepting of one change, which hasn't been done yet.
pub type Acceptance { pub readonly from: Plan, pub readonly to: Plan, version: Int }

pub fn acceptance_of(position: Size) -> Acceptance fails Holdup {
  var to = copy @current
  to.accept_only(position)
  Acceptance { from: @current, to, version: @version }
}

// It does nothing, and returns false, if another tab has made a change since it was `seen`.
pub fn accept_only(seen: Acceptance) -> Bool {
  if @version != seen.version { return false }
  await commit(seen.to)
}

pub fn start_over() -> Bool { await commit(restore(sample())) }

pub table Direction | label: Str {
  undo              | "Undo"
  redo              | "Redo"
}

// An Undo or a Redo that hasn't been taken yet.
pub type Step { pub readonly direction: Direction, pub readonly from: Plan, pub readonly to: Plan }

// A history only shows a step by taking it, so this goes there and back.
pub fn next_step(direction: Direction) -> Step? {
  there = try move_history(direction, Saved.of(@current))
  _ = move_history(if direction == :undo { :redo } else { :undo }, there)
  Step { direction, from: @current, to: restore(there) }
}

// It does nothing, and returns false, if another tab has made a change since the step was `seen`.
// Even one that was taken back has dropped the history.
pub fn take_step(seen: Step) -> Bool {
  if @current != seen.from or not await is_latest() { return false }
  if move_history(seen.direction, Saved.of(@current)) is none { return false }
  show_and_save(seen.to)
  true
}

fn move_history(direction: Direction, take kept: Saved) -> Saved? {
  has_moved = match direction {
    :undo => @history.undo(edit kept)
    :redo => @history.redo(edit kept)
  }

  if has_moved { kept } else { none }
}
