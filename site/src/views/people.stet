// The directory as a table, with how each person's groups would change.
import fields
import extra/data_table { DataTable }
import ../rules/directory { PersonId }
import ../rules/groups { GroupId }
import ../screen
import ../state
import ./delta { Delta }
import ./names { PersonButton }

data Row {
  id: PersonId,
  name: Text,
  number: Int,
  title: Text,
  department: Text,
  office: Text,
  employment: Text,
  groups: Int,
  joins: Int,
  leaves: Int,
  moves: Int,
}

Row is fields.Fields

live rows = state.company.directory.staff().map(row_for)

fn row_for(id: PersonId) -> Row {
  person = state.current.proposed.person(id)
  before = state.current.accepted.profiles.get(id)?.groups else Set<GroupId>()
  after = state.current.proposed.profiles[id]
  (joins, leaves) = (after.groups.difference(before).size, before.difference(after.groups).size)
  Row {
    id,
    name: person.name,
    number: person.number,
    title: person.job.title(),
    department: after.facts.department_code,
    office: person.job.office.label,
    employment: person.job.employment.label,
    groups: after.groups.size,
    joins,
    leaves,
    moves: joins + leaves,
  }
}

pub view People() {
  live columns = [
    data_table.column("name", "Name"),
    data_table.column("number", "Number"),
    data_table.column("title", "Title", cell_class: "wrap"),
    data_table.column("department", "Department", filter: true),
    data_table.column("office", "Office", filter: true),
    data_table.column("employment", "Employment", filter: true, hidden: true),
    data_table.column("groups", "Groups", searchable: false),
    data_table.column("moves", "Staged", searchable: false),
    data_table.actions_column("Actions", width: 104),
  ]
  live table = data_table.table(@rows, row => "{row.id}", @columns, default_sort: "-moves,name")

  <DataTable table={@table} label="People">
    view cell(row, field) {
      match field {
        "name" => <PersonButton id={row.id}/>
        "number" => "{row.number}"
        "moves" => <Delta arrivals={row.joins} departures={row.leaves}/>
        "actions" => <button
          class="small"
          aria-label="Transfer {state.current.proposed.label(row.id)}"
          on.click={screen.open_form(:transfer(row.id))}
        >
          "Transfer"
        </button>
        else => "{@table.cell_text(row, field)}"
      }
    }
  </DataTable>
}
