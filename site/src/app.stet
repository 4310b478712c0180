import widgets/dialog
import widgets/shortcuts
import widgets/tabs
import widgets/toasts
import ./screen { Section }
import ./state
import ./views/departments { Departments, MergeForm, RecodeForm }
import ./views/groups_section { GroupsSection }
import ./views/masthead { Masthead }
import ./views/people { People }
import ./views/preview { Preview }
import ./views/refusal { RefusalDialog }
import ./views/reporting_tree { ReportingTree }
import ./views/rule_form { RuleForm }
import ./views/sheet { Sheet }
import ./views/staging { StagingPanel }
import ./views/transfer_form { TransferForm }

type Shortcut = undo | redo

const commands = [
  shortcuts.Command { id: Shortcut.undo, label: "Undo", keys: "mod+z" },
  shortcuts.Command { id: Shortcut.redo, label: "Redo", keys: "mod+shift+z" },
]

view Page() {
  var listener = shortcuts.Listener()

  <div
    class="app"
    on.keydown={match @listener.press(event, commands) {
      some(:undo) => state.step_back()
      some(:redo) => state.step_forward()
      none => {}
    }}
  >
    <Masthead/>
    <StagingPanel/>
    <main>
      if state.is_save_unreadable {
        <p class="alert warning" role="alert">
          "What this browser had saved couldn't be read, so this is the sample company."
        </p>
      }
      <div id="top"><Sections/></div>
    </main>
    if screen.subject is some(subject) { <Sheet subject={subject}/> }
    match screen.form {
      some(:rule(id)) => <RuleForm id={id}/>
      some(:transfer(id)) => <TransferForm id={id}/>
      some(:recode(id)) => <RecodeForm id={id}/>
      some(:merge(id)) => <MergeForm id={id}/>
      none => {}
    }
    if screen.refusal is some(refusal) { <RefusalDialog refusal={refusal}/> }
    <dialog.ConfirmDialog/>
    <toasts.ToastList/>
  </div>
}

view Sections() {
  moves = state.totals.arrivals + state.totals.departures

  <tabs.Tabs
    id="sections"
    class="sections"
    aria-label="Sections"
    items={Section.all}
    selected={screen.section}
    on.select={screen.go_to(value)}
  >
    view label(section) {
      {section.label}
      if section == :preview and moves > 0 {
        " " <span class="badge primary">{moves.with_commas()}</span>
      }
    }
  </tabs.Tabs>
  <tabs.Panel id="sections">
    match screen.section {
      :groups => <GroupsSection/>
      :preview => <Preview/>
      :people => <People/>
      :lines => <ReportingTree/>
      :departments => <Departments/>
    }
  </tabs.Panel>
}
