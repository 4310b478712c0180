// The departments, and the forms that recode or merge one.
import fields
import extra/data_table
import ../rules/change { Change }
import ../rules/codes
import ../rules/directory { DepartmentId }
import ../screen
import ../state
import ./department_field { DepartmentField }
import ./form { ChangeForm }

data Row { id: DepartmentId, code: Text, name: Text, people: Int, named_by: Text }
Row is fields.Fields

live rows = state.company.directory.departments.keys().map(row_for)

fn row_for(id: DepartmentId) -> Row {
  department = state.company.directory.departments[id]
  naming = codes.groups_naming(state.company, department.code)
  Row {
    id,
    code: department.code,
    name: department.name,
    people: state.company.directory.headcount(id),
    named_by: naming.map(group => state.company.groups[group].name).join(", "),
  }
}

pub view Departments() {
  live columns = [
    data_table.column("name", "Department"),
    data_table.column("code", "Code"),
    data_table.column("people", "People"),
    data_table.column("named_by", "Rules that name its code", cell_class: "wrap"),
    data_table.actions_column("Actions", width: 160),
  ]
  live table = data_table.table(@rows, row => "{row.id}", @columns, default_sort: "name")

  <data_table.Table table={@table} label="Departments">
    view cell(row, field) {
      accepted_code =
        state.current.accepted.company.directory.departments.get(row.id)?.code else row.code
      match field {
        "code" if row.code != accepted_code => <span>
          <del class="muted">{accepted_code}</del>" {row.code}"
        </span>
        "actions" => {
          <button
            class="small"
            aria-label="Recode {row.name}"
            on.click={screen.open_form(:recode(row.id))}
          >
            "Recode"
          </button>
          " "
          <button
            class="small"
            aria-label="Merge {row.name}"
            disabled={row.people == 0}
            on.click={screen.open_form(:merge(row.id))}
          >
            "Merge"
          </button>
        }
        else => "{@table.cell_text(row, field)}"
      }
    }
  </data_table.Table>
  <data_table.Footer table={@table}/>
}

// Another tab may have unstaged the list that created it.
const gone_hint = "This department is gone."

pub view RecodeForm(id: DepartmentId) {
  var typed = ""
  var original = copy state.company.directory.departments[id]
  live department = state.company.directory.departments.get(id) else @original
  live code = codes.read_code(@typed)
  live hint: Text = if not state.company.directory.has_department(id) {
    gone_hint
  } else if @code is none {
    "Use up to {codes.longest_code} letters, digits and hyphens."
  } else if @code == @department.code {
    "That's its code already."
  } else {
    ""
  }

  <ChangeForm
    title="Recode {@department.name}"
    next={if @hint.is_empty() { @code.map(it => Change.recode(id, it)) } else { none }}
    hint={@hint}
  >
    <label>
      "New code"
      <input autocomplete="off" spellcheck="false" value={edit @typed}/>
    </label>
    <small class="muted">
      "It's {@department.code} now. Rules go on naming that code until they're updated."
    </small>
  </ChangeForm>
}

pub view MergeForm(id: DepartmentId) {
  var into = id
  var name = copy state.company.directory.departments[id].name
  live hint: Text = if not state.company.directory.has_department(id) {
    gone_hint
  } else if @into == id {
    "Choose another department."
  } else {
    ""
  }

  <ChangeForm
    title="Merge {@name}"
    next={if @hint.is_empty() { Change.merge(id, @into) } else { none }}
    hint={@hint}
  >
    <DepartmentField
      label="Move its {state.company.directory.headcount(id).with_noun("person", "people")} into"
      chosen={edit @into}
    />
    <small class="muted">"Their managers stay the same, and the department is left empty."</small>
  </ChangeForm>
}
