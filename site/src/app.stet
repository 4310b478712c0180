import widgets/dialog
import widgets/shortcuts
import widgets/tabs
import widgets/toasts
import ./rules/directory { PersonId }
import ./rules/groups { GroupId }
import ./rules/movement
import ./rules/plan { Plan }
import ./rules/saved
import ./screen { Section }
import ./state { Direction }
import ./views/accepting
import ./views/departments { Departments, MergeForm, RecodeForm }
import ./views/groups_section { GroupsSection }
import ./views/history
import ./views/list_form { ListForm }
import ./views/masthead { Masthead }
import ./views/people { People }
import ./views/preview { Preview }
import ./views/refusal { RefusalDialog }
import ./views/reporting_tree { ReportingTree }
import ./views/rule_form { RuleForm }
import ./views/sheet { Sheet }
import ./views/staging { StagingPanel }
import ./views/transfer_form { TransferForm }

// Only the staged panel accepts a whole plan.
claim never uses Plan.accept except [state.prepare_accept_all]
claim never uses state.prepare_accept_all except [accepting.accept_all]
claim never uses accepting.accept_all except [StagingPanel]

// One change is only accepted by its own button.
claim never uses Plan.accept_only except [state.prepare_accept_only]
claim never uses state.prepare_accept_only except [accepting.accept_only]
claim never uses accepting.accept_only except [staging.AcceptOnly]

// The only other way to another accepted company is a new plan. One is made from what's saved, by
// Undo or Redo, or by Start over once that's been confirmed.
claim never uses Plan.of except [state.restore, saved.read_saved]
claim never uses state.restore except [state.as_stored, state.start_over, state.prepare_retrace]
claim before state.start_over() { dialog.confirm returned true }
claim never uses state.prepare_retrace except [history.go]
claim never uses history.go except [Masthead, follow_shortcut]

// Accepting, Undo and Redo all wait for any question that's asked about that same change.
claim never uses state.carry_out except [accepting.accept_all, accepting.accept_only, history.go]
claim before state.carry_out(seen) { screen.confirm(seen) returned true }

// None of them takes every member out of a group without a yes.
claim before state.carry_out(seen) {
  if any group: GroupId {
    movement.keeps_nobody(seen.from.accepted, seen.to.accepted, group)
  } {
    dialog.confirm returned true
  }
}

// None moves anyone into or out of a group without a yes, unless the preview had that move.
claim before state.carry_out(seen) {
  every person: PersonId {
    every group: GroupId {
      if movement.is_unpreviewed(
        seen.from.accepted, seen.to.accepted, seen.from.proposed, person, group,
      ) {
        dialog.confirm returned true
      }
    }
  }
}

// Undo and Redo don't change what's accepted at all without a yes.
claim before state.carry_out(seen) {
  if seen.purpose is :retrace(_) and seen.from.accepted.company != seen.to.accepted.company {
    dialog.confirm returned true
  }
}

// Only those, and changes to what's staged, save a plan.
claim never uses state.commit except [state.stage, state.unstage, state.discard, state.start_over]
claim never uses state.show_and_save except [state.commit, state.carry_out]
claim never uses Storage.set except [state.show_and_save]

// A tab only saves once it has caught up with the others, and found that none has saved first.
claim before state.show_and_save(_) { state.is_latest returned true }

const commands = [
  shortcuts.Command { id: Direction.undo, label: "Undo", keys: "mod+z" },
  shortcuts.Command { id: Direction.redo, label: "Redo", keys: "mod+shift+z" },
]

// It has a name so that a claim can allow the keys without allowing the whole page.
fn follow_shortcut(direction: Direction) { history.go(direction) }

view Page() {
  var listener = shortcuts.Listener()

  <div
    class="app"
    on.keydown={if @listener.press(event, commands) is some(shortcut) { follow_shortcut(shortcut) }}
  >
    <Masthead/>
    <StagingPanel/>
    <main>
      if state.is_save_unreadable {
        <p class="alert warning" role="alert">
          "What this browser had saved couldn't be read, so this is the sample company."
        </p>
      }
      <div id="top"><Sections/></div>
    </main>
    if screen.subject is some(subject) { <Sheet subject={subject}/> }
    match screen.form {
      some(:rule(id)) => <RuleForm id={id}/>
      some(:transfer(id)) => <TransferForm id={id}/>
      some(:recode(id)) => <RecodeForm id={id}/>
      some(:merge(id)) => <MergeForm id={id}/>
      some(:list) => <ListForm/>
      none => {}
    }
    if screen.refusal is some(refused) { <RefusalDialog refused={refused}/> }
    <dialog.ConfirmDialog/>
    <toasts.ToastList class="toasts"/>
  </div>
}

view Sections() {
  moves = state.totals.arrivals + state.totals.departures

  <tabs.Tabs
    id="sections"
    class="sections"
    aria-label="Sections"
    items={Section.all}
    selected={screen.section}
    on.select={screen.go_to(value)}
  >
    view label(section) {
      {section.label}
      if section == :preview and moves > 0 {
        " " <span class="badge primary">{moves.with_commas()}</span>
      }
    }
  </tabs.Tabs>
  <tabs.Panel id="sections">
    match screen.section {
      :groups => <GroupsSection/>
      :preview => <Preview/>
      :people => <People/>
      :lines => <ReportingTree/>
      :departments => <Departments/>
    }
  </tabs.Panel>
}
