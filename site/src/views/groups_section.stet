// The groups, as a map and then as a table that can be searched.
import fields
import icons { Icon }
import extra/data_table { DataTable }
import ../rules/groups { GroupId }
import ../rules/wording
import ../screen
import ../state
import ./delta { Delta }
import ./group_map { GroupMap }
import ./names { GroupLink }

data Row { id: GroupId, name: Text, rule: Text, members: Int, moves: Int }
Row is fields.Fields

live rows = state.movements.values().filter_map(moved => {
  group = try state.company.groups.get(moved.group)
  Row {
    id: moved.group,
    name: group.name,
    rule: wording.rule_text(group.rule, state.current.proposed),
    members: moved.after.size,
    moves: moved.arrivals.size + moved.departures.size,
  }
})

pub view GroupsSection() {
  <div class="toolbar">
    <p>"Each group is built from those to its left. Choose one to see its rule and its members."</p>
    <button on.click={screen.open_form(:rule(none))}><Icon name={icons.plus}/>"New group"</button>
  </div>
  <GroupMap/>
  <h2 class="table-title">"Every rule"</h2>
  <GroupTable/>
}

view GroupTable() {
  live columns = [
    data_table.column("name", "Group"),
    data_table.column("rule", "Rule", sortable: false, cell_class: "wrap"),
    data_table.column("members", "Members", searchable: false),
    data_table.column("moves", "Staged", searchable: false),
  ]
  live table = data_table.table(@rows, row => "{row.id}", @columns, default_sort: "name")

  <DataTable table={@table} label="Groups" empty="There are no groups yet.">
    view cell(row, field) {
      match field {
        "name" => <GroupLink id={row.id}/>
        "moves" => if state.movements.get(row.id) is some(moved) {
          <Delta arrivals={moved.arrivals.size} departures={moved.departures.size}/>
        }
        else => "{@table.cell_text(row, field)}"
      }
    }
  </DataTable>
}
