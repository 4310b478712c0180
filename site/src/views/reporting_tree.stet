// Who reports to whom. Dragging someone onto a new manager stages that move.
import extra/tree_view
import extra/tree_view/movable { Move }
import extra/viewers/trees
import widgets/toasts
import ../rules/change { Transfer }
import ../rules/directory { PersonId }
import ../screen
import ../state

live outline = build_outline()

// How many people are under each manager, at any depth.
live team_sizes = count_teams()

pub view ReportingTree() {
  live tree = tree_view.tree(@outline)

  <div class="toolbar">
    <p>"Drag someone onto their new manager to stage the move. Everyone under them goes along."</p>
  </div>
  <movable.Movable
    tree={@tree}
    label="Reporting lines"
    class="org"
    into_leaves
    on.move={await stage_move(value)}
  >
    view text(row) { <PersonLine id={id_in(row.id)}/> }
    view buttons(row) {
      <button
        class="small"
        aria-label="Details of {row.label}"
        on.click={screen.inspect(:person(id_in(row.id)))}
      >
        "Details"
      </button>
      <button
        class="small"
        aria-label="Transfer {row.label}"
        on.click={screen.open_form(:transfer(id_in(row.id)))}
      >
        "Transfer"
      </button>
    }
  </movable.Movable>
}

view PersonLine(id: PersonId) {
  person = state.current.proposed.person(id)

  <span class="entry">
    <b>{state.current.proposed.label(id)}</b>" "
    <small>
      "{person.job.title()} · {state.current.proposed.profiles[id].facts.department_code}"
    </small>" "
    if @team_sizes.get(id) is some(size) { <span class="badge">"{size.with_commas()} under"</span> }
    if not state.current.accepted.is_on_staff(id) {
      " " <span class="badge success">"New"</span>
    } else if person.manager != state.current.accepted.person(id).manager {
      " " <span class="badge primary">"Moved"</span>
    }
  </span>
}

fn id_in(row_id: Str) -> PersonId { row_id.to_int() else panic("a row's id is a person's") }

fn build_outline() -> trees.Tree {
  people = state.company.directory.people
  trees.from_records(
    state.company.directory.staff(),
    id => trees.Item {
      id: "{id}",
      label: state.current.proposed.label(id),
      starts_open: people[id].job.level == :executive,
    },
    id => people[id].manager.map(manager => "{manager}"),
  )
}

fn count_teams() -> Map<PersonId, Int> {
  var sizes = Map<PersonId, Int>()
  for _, profile in state.current.proposed.profiles {
    for manager in profile.facts.managers { sizes.get_or_insert(manager, 0) += 1 }
  }

  sizes
}

// The order of a manager's reports means nothing, so a move among them stages nothing.
fn stage_move(move: Move) {
  person = id_in(move.id)
  manager = move.parent.map(id_in)
  if manager == state.current.proposed.person(person).manager { return }
  if manager is none { return toasts.show("Drop them onto a manager.") }
  await screen.stage([:transfer(Transfer { person, manager })])
}
