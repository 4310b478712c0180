// The panel of staged changes: what they are, what they add up to, and the buttons that settle
// them.
import icons { Icon }
import widgets/toasts
import ../backlog
import ../rules/codes
import ../rules/leavers
import ../rules/movement { Totals, Wipeouts }
import ../rules/plan { Plan }
import ../rules/questions
import ../rules/roster { Roster }
import ../rules/wording
import ../sample/ideas { Idea }
import ../screen
import ../state

pub view StagingPanel() {
  <aside aria-label="Staged changes" tabindex="-1">
    if state.current.staged.is_empty() {
      <div class="body">
        <StaleCodes/>
        <NamedLeavers/>
        <h2>"What would happen if…"</h2>
        <p class="muted">
          "Stage a change to see everyone who would join or leave a group, and why. Nothing is touched until you accept it."
        </p>
        <ListButton/>
        <Ideas/>
      </div>
    } else {
      <div class="body">
        <h2>"Staged changes"</h2>
        <Summary totals={state.totals} wipeouts={state.wipeouts}/>
        if state.totals.people > 0 and screen.section != :preview {
          <button on.click={show_preview()}>"See who moves, and why"</button>
        }
        <StaleCodes/>
        <NamedLeavers/>
        <StagedList/>
        <ListButton/>
        <details><summary>"Try another idea"</summary><Ideas/></details>
      </div>
      <footer>
        <button on.click={if await is_informed(event) { await screen.discard() }}>
          "Discard all"
        </button>
        <button class="primary" on.click={if await is_informed(event) { accept() }}>
          "Accept {state.current.staged.size.with_noun("change", "changes")}"
        </button>
      </footer>
    }
  </aside>
}

view ListButton() {
  <button on.click={screen.open_form(:list)}><Icon name={icons.list_plus}/>"Stage a list"</button>
}

view Ideas() {
  <div class="ideas">
    for idea in Idea.all {
      next = idea.change(state.company) else continue
      <button class="plain idea" aria-label={idea.title} on.click={await screen.stage([next])}>
        <span><strong>{idea.title}</strong><small>{idea.hint}</small></span>
        <Icon name={icons.arrow_right}/>
      </button>
    }
  </div>
}

view Summary(totals: Totals, wipeouts: Wipeouts) {
  (emptied, replaced) = (wipeouts.emptied.size, wipeouts.replaced.size)

  <div class="summary" role="status">
    if totals.people == 0 {
      <p class="calm"><Icon name={icons.circle_check}/>"Nobody joins or leaves any group."</p>
    } else {
      <dl>
        <div class="gain"><dt>"Arrivals"</dt><dd>{totals.arrivals.with_commas()}</dd></div>
        <div class="loss"><dt>"Departures"</dt><dd>{totals.departures.with_commas()}</dd></div>
      </dl>
      <p class="reach">
        "{totals.people.with_noun("person", "people")} in {totals.groups.with_noun("group", "groups")}"
      </p>
      if emptied > 0 {
        <p class="emptied">
          <Icon name={icons.triangle_alert}/>
          "{emptied.with_noun("group", "groups")} would be left empty"
        </p>
      }
      if replaced > 0 {
        <p class="replaced">
          <Icon name={icons.triangle_alert}/>
          "{replaced.with_noun("group", "groups")} would have all {if replaced == 1 { "its" } else { "their" }} members replaced"
        </p>
      }
    }
  </div>
}

view StaleCodes() {
  for stale in codes.stale_codes(state.company) {
    names = stale.groups.map(id => state.company.groups[id].name)
    subject = wording.series(names, "and")
    verb = if names.size == 1 { "names" } else { "name" }
    <div class="stale">
      match stale.reason {
        :empty_department => <p>"{subject} {verb} {stale.code}, whose department has nobody."</p>
        :no_department => <p>"{subject} {verb} {stale.code}, which no department has."</p>
        :given_up(successor) => {
          <p>"{subject} still {verb} the old code {stale.code}."</p>
          <p>"No department has it now."</p>
          if successor is some(code) {
            <button class="small" on.click={await screen.stage(stale.repairs(state.company))}>
              <Icon name={icons.wrench}/>
              "Update {names.size.with_noun("rule", "rules")} to {code}"
            </button>
          } else {
            <p>
              "More than one department has had that code, so edit each rule to say which it means."
            </p>
          }
        }
      }
    </div>
  }
}

view NamedLeavers() {
  for leaver, naming in leavers.named_in_rules(state.company) {
    subject = wording.series(naming.map(id => state.company.groups[id].name), "and")
    verb = if naming.size == 1 { "names" } else { "name" }
    <div class="stale">
      <p>"{subject} {verb} {state.current.proposed.label(leaver)}, who has left."</p>
    </div>
  }
}

// Stet ignores a double click's second half if it lands on another control. But rows are keyed by
// position, so here the next change takes over the same button, and the keyboard's focus with it.
view StagedList() {
  <ol class="staged">
    for position, description in state.descriptions key position {
      <li>
        <span class="ordinal">"{position + 1}"</span>
        <div class="change">
          <strong>{description.title}</strong>
          for at, detail in description.details key at { <small>{detail}</small> }
          if not description.rows.is_empty() { <ListRows rows={description.rows}/> }
        </div>
        <button
          class="ghost icon small"
          aria-label="Unstage: {description.title}"
          on.click={
            if event.click_count <= 1 and await is_informed(event) {
              await screen.unstage(position)
            }
          }
        >
          <Icon name={icons.x}/>
        </button>
        if state.descriptions.size > 1 {
          <AcceptOnly position={position} title={description.title}/>
        }
      </li>
    }
  </ol>
}

// Unlike Unstage, this is a new button once an entry has gone. So a second tap or a key that's held
// down doesn't accept the change that has moved up.
view AcceptOnly(position: Size, title: Str) {
  <button
    key={state.descriptions.size}
    class="small accept"
    aria-label="Accept only this: entry {position + 1}, {title}"
    on.click={if event.click_count <= 1 and await is_informed(event) { accept_only(position) }}
  >
    "Accept only this"
  </button>
}

// There may be thousands, so they're only drawn once they're asked for.
view ListRows(rows: List<Text>) {
  var is_open = false

  <button class="link" aria-expanded={@is_open} on.click={@is_open = not @is_open}>
    if @is_open { "Hide the rows" } else { "Show the rows" }
  </button>
  if @is_open {
    <div class="rows" role="region" aria-label="Rows of the list" tabindex="0">
      for at, row in rows key at { <p>{row}</p> }
    </div>
  }
}

// The tabs may be scrolled away, or on a phone, below this panel.
fn show_preview() {
  screen.go_to(:preview)
  Window.scroll_to("top")
}

// A click that was made before the entries showed as they now stand was meant for other entries.
fn is_informed(click: PointerEvent) -> Bool {
  if await backlog.was_shown_before(click) { return true }
  screen.ask_to_look_again()
  false
}

action accept() {
  skip if running

  seen = copy state.current
  if not await confirm_moves(seen, seen.proposed) { return }
  if not await state.accept(seen) { return warn_of_other_tab() }
  toasts.show("Accepted {seen.staged.size.with_noun("change", "changes")}.", kind: :success)
}

action accept_only(position: Size) {
  skip if running

  seen = state.acceptance_of(position) catch holdup { return screen.show_holdup(holdup) }
  totals = movement.totals(movement.compare(seen.from.accepted, seen.to.accepted))
  message = wording.describe_acceptance(state.descriptions[position].title, totals)
  if not await confirm_moves(seen.from, seen.to.accepted) { return }
  if not await state.accept_only(seen) { return warn_of_other_tab() }
  toasts.show(message, kind: :success)
}

// Another tab may have changed the plan while the question was showing.
fn warn_of_other_tab() {
  toasts.show("The staged changes are different now. Please look again.", kind: :warning)
}

// `next` is what would be accepted.
fn confirm_moves(seen: Plan, next: Roster) -> Bool {
  await screen.ask(questions.before_accepting(seen, next) else return true)
}
