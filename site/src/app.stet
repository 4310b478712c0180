import widgets/dialog
import widgets/shortcuts
import widgets/tabs
import widgets/toasts
import ./rules/directory { PersonId }
import ./rules/groups { GroupId }
import ./rules/movement
import ./rules/plan { Plan }
import ./rules/saved
import ./screen { Section }
import ./state { Direction }
import ./views/accepting
import ./views/departments { Departments, MergeForm, RecodeForm }
import ./views/groups_section { GroupsSection }
import ./views/history
import ./views/list_form { ListForm }
import ./views/masthead { Masthead }
import ./views/people { People }
import ./views/preview { Preview }
import ./views/refusal { RefusalDialog }
import ./views/reporting_tree { ReportingTree }
import ./views/rule_form { RuleForm }
import ./views/sheet { Sheet }
import ./views/staging { StagingPanel }
import ./views/transfer_form { TransferForm }

// Only the staged panel accepts a whole plan.
claim never uses Plan.accept except [accepting.accept_all]
claim never uses accepting.accept_all except [StagingPanel]

// If a group would keep none of its members, a plan is only accepted after a yes to a question
// about that same plan.
claim before Plan.accept(seen) {
  accepting.confirm_moves(seen, seen.proposed) returned true
    and if any group: GroupId { movement.keeps_nobody(seen.accepted, seen.proposed, group) } {
      dialog.confirm returned true
    }
}

// One change is only accepted by its own button, and after the same question about that change.
claim never uses Plan.accept_only except [state.acceptance_of]
claim never uses state.accept_only except [accepting.accept_only]
claim never uses accepting.accept_only except [staging.AcceptOnly]

claim before state.accept_only(seen) {
  accepting.confirm_moves(seen.from, seen.to.accepted) returned true
    and if any group: GroupId {
      movement.keeps_nobody(seen.from.accepted, seen.to.accepted, group)
    } {
      dialog.confirm returned true
    }
}

// It moves nobody into or out of a group unless the preview had that move, or there's been a yes.
claim before state.accept_only(seen) {
  every person: PersonId {
    every group: GroupId {
      if movement.is_unpreviewed(
        seen.from.accepted, seen.to.accepted, seen.from.proposed, person, group,
      ) {
        dialog.confirm returned true
      }
    }
  }
}

// The only other way to another accepted company is a new plan. One is made from what's saved, by
// Undo or Redo, or by Start over once that's been confirmed.
claim never uses Plan.of except [state.restore, saved.read_saved]

claim never uses state.restore except [state.as_stored, state.start_over, state.next_step]

claim before state.start_over() { dialog.confirm returned true }
claim never uses state.take_step except [history.go]
claim never uses history.go except [Masthead, follow_shortcut]

// Undo and Redo only change what's accepted after a yes to a question about that same step.
claim before state.take_step(seen) {
  history.confirm_step(seen) returned true
    and if seen.from.accepted.company != seen.to.accepted.company { dialog.confirm returned true }
}

// In particular, neither takes every member out of a group unasked.
claim before state.take_step(seen) {
  if any group: GroupId {
    movement.keeps_nobody(seen.from.accepted, seen.to.accepted, group)
  } {
    dialog.confirm returned true
  }
}

// Only those, and changes to what's staged, record a step or save a plan.
claim never uses state.commit except [
  state.stage,
  state.unstage,
  state.discard,
  state.accept,
  state.accept_only,
  state.start_over,
]

claim never uses state.show_and_save except [state.commit, state.take_step]
claim never uses Storage.set except [state.show_and_save]

// A tab only saves once it has caught up with the others, and found that none has saved first.
claim before state.show_and_save(_) { state.is_latest returned true }

const commands = [
  shortcuts.Command { id: Direction.undo, label: "Undo", keys: "mod+z" },
  shortcuts.Command { id: Direction.redo, label: "Redo", keys: "mod+shift+z" },
]

// It has a name so that a claim can allow the keys without allowing the whole page.
fn follow_shortcut(direction: Direction) { history.go(direction) }

view Page() {
  var listener = shortcuts.Listener()

  <div
    class="app"
    on.keydown={if @listener.press(event, commands) is some(shortcut) { follow_shortcut(shortcut) }}
  >
    <Masthead/>
    <StagingPanel/>
    <main>
      if state.is_save_unreadable {
        <p class="alert warning" role="alert">
          "What this browser had saved couldn't be read, so this is the sample company."
        </p>
      }
      <div id="top"><Sections/></div>
    </main>
    if screen.subject is some(subject) { <Sheet subject={subject}/> }
    match screen.form {
      some(:rule(id)) => <RuleForm id={id}/>
      some(:transfer(id)) => <TransferForm id={id}/>
      some(:recode(id)) => <RecodeForm id={id}/>
      some(:merge(id)) => <MergeForm id={id}/>
      some(:list) => <ListForm/>
      none => {}
    }
    if screen.refusal is some(refused) { <RefusalDialog refused={refused}/> }
    <dialog.ConfirmDialog/>
    <toasts.ToastList class="toasts"/>
  </div>
}

view Sections() {
  moves = state.totals.arrivals + state.totals.departures

  <tabs.Tabs
    id="sections"
    class="sections"
    aria-label="Sections"
    items={Section.all}
    selected={screen.section}
    on.select={screen.go_to(value)}
  >
    view label(section) {
      {section.label}
      if section == :preview and moves > 0 {
        " " <span class="badge primary">{moves.with_commas()}</span>
      }
    }
  </tabs.Tabs>
  <tabs.Panel id="sections">
    match screen.section {
      :groups => <GroupsSection/>
      :preview => <Preview/>
      :people => <People/>
      :lines => <ReportingTree/>
      :departments => <Departments/>
    }
  </tabs.Panel>
}
