// The panel of staged changes: what they are, what they add up to, and the buttons that settle
// them.
import icons { Icon }
import ../rules/movement { Totals, Wipeouts }
import ../sample/ideas { Idea }
import ../screen
import ../state
import ./accepting
import ./notices { Notices }

pub view StagingPanel() {
  <aside aria-label="Staged changes" tabindex="-1">
    if state.current.staged.is_empty() {
      <div class="body">
        <Notices/>
        <h2>"What would happen if…"</h2>
        <p class="muted">
          "Stage a change to see everyone who would join or leave a group, and why. Nothing is touched until you accept it."
        </p>
        <ListButton/>
        <Ideas/>
      </div>
    } else {
      <div class="body">
        <h2>"Staged changes"</h2>
        <Summary totals={state.totals} wipeouts={state.wipeouts}/>
        if state.totals.people > 0 and screen.section != :preview {
          <button on.click={show_preview()}>"See who moves, and why"</button>
        }
        <Notices/>
        <StagedList/>
        <ListButton/>
        <details><summary>"Try another idea"</summary><Ideas/></details>
      </div>
      <footer>
        <button on.click={if await screen.is_informed(event) { await screen.discard() }}>
          "Discard all"
        </button>
        <button
          class="primary"
          on.click={if await screen.is_informed(event) { accepting.accept_all() }}
        >
          "Accept {state.current.staged.size.with_noun("change", "changes")}"
        </button>
      </footer>
    }
  </aside>
}

view ListButton() {
  <button on.click={screen.open_form(:list)}><Icon name={icons.list_plus}/>"Stage a list"</button>
}

view Ideas() {
  <div class="ideas">
    for idea in Idea.all {
      next = idea.change(state.company) else continue
      <button class="plain idea" aria-label={idea.title} on.click={await screen.stage([next])}>
        <span><strong>{idea.title}</strong><small>{idea.hint}</small></span>
        <Icon name={icons.arrow_right}/>
      </button>
    }
  </div>
}

view Summary(totals: Totals, wipeouts: Wipeouts) {
  (emptied, replaced) = (wipeouts.emptied.size, wipeouts.replaced.size)

  <div class="summary" role="status">
    if totals.people == 0 {
      <p class="calm"><Icon name={icons.circle_check}/>"Nobody joins or leaves any group."</p>
    } else {
      <dl>
        <div class="gain"><dt>"Arrivals"</dt><dd>{totals.arrivals.with_commas()}</dd></div>
        <div class="loss"><dt>"Departures"</dt><dd>{totals.departures.with_commas()}</dd></div>
      </dl>
      <p class="reach">
        "{totals.people.with_noun("person", "people")} in {totals.groups.with_noun("group", "groups")}"
      </p>
      if emptied > 0 {
        <p class="emptied">
          <Icon name={icons.triangle_alert}/>
          "{emptied.with_noun("group", "groups")} would be left empty"
        </p>
      }
      if replaced > 0 {
        <p class="replaced">
          <Icon name={icons.triangle_alert}/>
          "{replaced.with_noun("group", "groups")} would have all {if replaced == 1 { "its" } else { "their" }} members replaced"
        </p>
      }
    }
  </div>
}

// Stet ignores a double click's second half if it lands on another control. But rows are keyed by
// position, so here the next change takes over the same button, and the keyboard's focus with it.
view StagedList() {
  <ol class="staged">
    for position, description in state.descriptions key position {
      <li>
        <span class="ordinal">"{position + 1}"</span>
        <div class="change">
          <strong>{description.title}</strong>
          for at, detail in description.details key at { <small>{detail}</small> }
          if not description.rows.is_empty() { <ListRows rows={description.rows}/> }
        </div>
        <button
          class="ghost icon small"
          aria-label="Unstage: {description.title}"
          on.click={
            if event.click_count <= 1 and await screen.is_informed(event) {
              await screen.unstage(position)
            }
          }
        >
          <Icon name={icons.x}/>
        </button>
        if state.descriptions.size > 1 {
          <AcceptOnly position={position} title={description.title}/>
        }
      </li>
    }
  </ol>
}

// Unlike Unstage, this is a new button once an entry has gone. So a second tap or a key that's held
// down doesn't accept the change that has moved up.
view AcceptOnly(position: Size, title: Str) {
  <button
    key={state.descriptions.size}
    class="small accept"
    aria-label="Accept only this: entry {position + 1}, {title}"
    on.click={
      if event.click_count <= 1 and await screen.is_informed(event) {
        accepting.accept_only(position)
      }
    }
  >
    "Accept only this"
  </button>
}

// There may be thousands, so they're only drawn once they're asked for.
view ListRows(rows: List<Text>) {
  var is_open = false

  <button class="link" aria-expanded={@is_open} on.click={@is_open = not @is_open}>
    if @is_open { "Hide the rows" } else { "Show the rows" }
  </button>
  if @is_open {
    <div class="rows" role="region" aria-label="Rows of the list" tabindex="0">
      for at, row in rows key at { <p>{row}</p> }
    </div>
  }
}

// The tabs may be scrolled away, or on a phone, below this panel.
fn show_preview() {
  screen.go_to(:preview)
  Window.scroll_to("top")
}
