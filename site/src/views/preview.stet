// Every arrival and departure that the staged changes would bring, group by group.
import browser
import icons { Icon }
import text_search
import ../rules/causes { Cohort }
import ../rules/movement { Movement }
import ../rules/report
import ../state
import ./moves { Cohorts, Equation }
import ./names { GroupLink }

data Entry { moved: Movement, cohorts: List<Cohort> }

live entries = state.movements.values().filter(moved => moved.has_moves()).map(moved => Entry {
  moved,
  cohorts: causes.cohorts(state.current.accepted, state.current.proposed, moved),
})

pub view Preview() {
  var search = ""
  live found = @entries.filter_map(entry => narrowed(entry, @search.trim()))

  if state.current.staged.is_empty() {
    <div class="empty">
      <Icon name={icons.telescope}/>
      <h2>"Nothing is staged"</h2>
      <p>"Stage a transfer or a rule edit, and everyone that it would move will be listed here."</p>
    </div>
  } else if @entries.is_empty() {
    <div class="empty">
      <Icon name={icons.circle_check}/>
      <h2>"Nobody moves"</h2>
      <p>"With the staged changes, every group keeps exactly the members that it has."</p>
    </div>
  } else {
    <div class="toolbar">
      <input
        type="search"
        aria-label="Find a person or a group"
        placeholder="Find a person or a group"
        value={edit @search}
      />
      <button on.click={Files.download(File([report.as_csv(state.current)], "group-moves.csv"))}>
        <Icon name={icons.download}/>"Download all as CSV"
      </button>
    </div>
    <div class="stack">
      for entry in @found key entry.moved.group { <GroupCard entry={entry}/> }
      if @found.is_empty() {
        <p class="empty">"No person or group with that name is affected."</p>
      }
    </div>
  }
}

// Keeps a whole entry if the search names its group, and otherwise just the people that it names.
fn narrowed(entry: Entry, search: Str) -> Entry? {
  if text_search.contains(state.current.group_name(entry.moved.group), search) { return entry }
  var cohorts = copy entry.cohorts
  for edit cohort in cohorts {
    cohort.people.retain(id => text_search.contains(state.current.proposed.label(id), search))
  }

  cohorts.retain(cohort => not cohort.people.is_empty())
  if cohorts.is_empty() { none } else { Entry { ..entry, cohorts } }
}

view GroupCard(entry: Entry) {
  id = entry.moved.group
  group = state.current.group(id) else return

  <article class="impact" aria-label={group.name}>
    <header>
      <div>
        <h3><GroupLink id={id}/></h3>
        if not state.company.groups.has(id) {
          <span class="badge danger">"Deleted"</span>
        } else if not state.current.accepted.company.groups.has(id) {
          <span class="badge success">"New"</span>
        } else if entry.moved.is_emptying() {
          <span class="badge danger">"Emptied"</span>
        }
        <p>{group.grants}</p>
      </div>
      <Equation moved={entry.moved}/>
    </header>
    <Cohorts cohorts={entry.cohorts}/>
  </article>
}
