// The plan that the page is working on. Every change to it goes through this file.
//
// A change is only saved if the plan is still the one that it was worked out from, and otherwise it
// fails with Overtaken. `is_latest` checks that for every change, just before the save. A change
// that may have waited for a question is a Transition, and `still_stands` covers that wait too.
import storage
import extra/undo
import ./backlog
import ./rules/ahead { Holdup }
import ./rules/change { Change }
import ./rules/movement
import ./rules/plan { Plan }
import ./rules/roster { Refusal }
import ./rules/saved { Saved }
import ./rules/wording
import ./sample/halcyon

live store = storage.slot(
  "ripple",
  sample(),
  from_text: saved.read_saved,
  on.outside_change: follow_other_tab(),
)

pub var current = as_stored()

// It goes up at every change, even one that puts the plan back as it was.
var version = 0
var history = undo.History<Saved>.new(max_steps: 100)

pub live is_save_unreadable = @store.is_unreadable
pub live can_undo = @history.can_undo()
pub live can_redo = @history.can_redo()

// The company as it would be with the staged changes, which is what the page shows and edits.
pub live company = @current.proposed.company
pub live movements = movement.compare(@current.accepted, @current.proposed)
pub live totals = movement.totals(@movements)
pub live wipeouts = movement.Wipeouts.among(@movements)
pub live descriptions = wording.describe_staged(@current)

fn sample() -> Saved { Saved { company: halcyon.company(), may_reuse_ids: false } }

fn as_stored() -> Plan { restore(@store.value.apart_from(halcyon.sample_groups())) }

fn restore(kept: Saved) -> Plan {
  claim identical(result.accepted.company, kept.company) and result.staged == kept.staged

  Plan.of(kept.company, kept.staged) catch _ { panic("only a consistent plan is kept") }
}

// The history is dropped, since Undo would otherwise erase the other tab's work.
fn follow_other_tab() {
  show(as_stored())
  @history.clear()
}

fn show(take next: Plan) {
  @current = next
  @version += 1
  backlog.note_change()
}

// Whether the plan that this tab had at the call is still the latest in any tab. The answer only
// holds for a moment, so a change is worked out first, and saved straight after.
fn is_latest() -> Bool {
  claim backlog.catch_up called

  seen = copy @version
  await backlog.catch_up()
  @store.read_again()
  @version == seen and not is_other_tab_saving()
}

// Saving a large company takes a while, so for that time a tab keeps the moment that it began under
// this key. A tab that crashes leaves it behind, so it only counts for a while.
const saving_key = "ripple.saving"
const longest_save = 10s

fn is_other_tab_saving() -> Bool {
  began = Storage.get(:local, saving_key)?.to_int() else return false
  Moment.checked_from_ms(began)?.is_within_last(longest_save, Clock.now()) == true
}

// The kind of thing that wasn't done, because something else changed the plan first.
pub type Overtaken = change | acceptance | retracing(Direction)

fn commit(take next: Plan) fails Overtaken {
  if not await is_latest() { fail Overtaken.change }
  @history.record(Saved.of(@current))
  show_and_save(next)
}

fn show_and_save(take next: Plan) {
  _ = Storage.set(:local, saving_key, "{Clock.now().ms()}")
  @store.set(Saved.of(next))
  _ = Storage.set(:local, saving_key, none)
  show(next)
}

pub fn stage(changes: [Change]) fails Refusal | Overtaken {
  var next = copy @current
  next.stage(changes)
  await commit(next)
}

pub fn unstage(position: Size) fails Refusal | Overtaken {
  var next = copy @current
  next.unstage(position)
  await commit(next)
}

pub fn discard() fails Overtaken {
  var next = copy @current
  next.discard()
  await commit(next)
}

// Its question doesn't depend on the plan, so a yes stands whatever has changed meanwhile.
pub fn start_over() fails Overtaken { await commit(restore(sample())) }

pub table Direction | label: Str {
  undo              | "Undo"
  redo              | "Redo"
}

// To retrace is to go one way or the other through the history, by Undo or Redo.
pub type Purpose = accept_all | accept_one | retrace(Direction)

// A change that has been worked out but not made, so that a question can be asked about it.
pub type Transition {
  pub readonly purpose: Purpose,
  pub readonly from: Plan,
  pub readonly to: Plan,
  version: Int,
}

fn transition_to(take to: Plan, purpose: Purpose) -> Transition {
  Transition { purpose, from: @current, to, version: @version }
}

pub fn prepare_accept_all() -> Transition {
  var to = copy @current
  to.accept()
  transition_to(to, :accept_all)
}

pub fn prepare_accept_only(position: Size) -> Transition fails Holdup {
  var to = copy @current
  to.accept_only(position)
  transition_to(to, :accept_one)
}

// A history only shows what's next by going there, so this goes there and back.
pub fn prepare_retrace(direction: Direction) -> Transition? {
  // Whether it has to ask first depends on this.
  claim if result is some(transition) { transition.purpose == :retrace(direction) }

  there = try move_history(direction, Saved.of(@current))
  _ = move_history(if direction == :undo { :redo } else { :undo }, there)
  transition_to(restore(there), :retrace(direction))
}

// A yes to accepting all stands if the same changes are staged on the same company, even if another
// tab has made a change and taken it back. Any other yes lapses at the first change. For Undo and
// Redo it has to, since another tab's change drops the history.
fn still_stands(seen: Transition) -> Bool {
  match seen.purpose {
    :accept_all => @current == seen.from
    :accept_one | :retrace(_) => @version == seen.version
  }
}

pub fn carry_out(take seen: Transition) fails Overtaken {
  is_current = still_stands(seen) and await is_latest()
  match seen.purpose {
    :accept_all | :accept_one => {
      if not is_current { fail Overtaken.acceptance }
      @history.record(Saved.of(@current))
    }
    :retrace(direction) => {
      if not is_current { fail Overtaken.retracing(direction) }
      _ = move_history(direction, Saved.of(@current)) else panic("the history is as it was seen")
    }
  }

  show_and_save(take seen.to)
}

fn move_history(direction: Direction, take kept: Saved) -> Saved? {
  has_moved = match direction {
    :undo => @history.undo(edit kept)
    :redo => @history.redo(edit kept)
  }

  if has_moved { kept } else { none }
}
