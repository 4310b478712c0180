// The form that changes one person's job or manager.
import ../rules/change { Change, Transfer }
import ../rules/directory { Person, PersonId }
import ../rules/job { Employment, Family, Level, Office }
import ../rules/person_choice { PersonChoice }
import ../state
import ./department_field { DepartmentField }
import ./form { ChangeForm }
import ./person_picker { PersonPicker }

pub view TransferForm(id: PersonId) {
  // Only the fields that are edited here are staged, even if another tab changes the rest.
  var original = copy state.current.proposed.person(id)
  var edited = copy state.current.proposed.person(id)
  var manager = PersonChoice.of(@original.manager, state.current.proposed)
  var name = state.current.proposed.label(id)
  live transfer = Transfer.between(id, @original, Person { ..@edited, manager: @manager.person })
  live hint: Text = if state.company.directory.has_leaver(id) {
    "{@name} has left."
  } else if not state.company.directory.has_person(id) {
    "{@name} is no longer in the directory."
  } else if @manager.person is none
      and (@original.manager is not none or not @manager.text.is_blank()) {
    "Choose a manager from the list."
  } else if @transfer == Transfer { person: id } {
    "Nothing has changed yet."
  } else {
    ""
  }

  <ChangeForm
    title="Transfer {@name}"
    next={if @hint.is_empty() { Change.transfer(@transfer) } else { none }}
    hint={@hint}
  >
    <div class="fields">
      <DepartmentField label="Department" chosen={edit @edited.department}/>
      <label>
        "Manager"
        <PersonPicker label="Manager" choice={edit @manager}/>
      </label>
      <label>
        "Office"
        <select value={edit @edited.job.office}>
          for it in Office.all { <option value={it.name}>{it.label}</option> }
        </select>
      </label>
      <label>
        "Job family"
        <select value={edit @edited.job.family}>
          for it in Family.all { <option value={it.name}>{it.label}</option> }
        </select>
      </label>
      <label>
        "Level"
        <select value={edit @edited.job.level}>
          for it in Level.all { <option value={it.name}>{it.label}</option> }
        </select>
      </label>
      <label>
        "Employment"
        <select value={edit @edited.job.employment}>
          for it in Employment.all { <option value={it.name}>{it.label}</option> }
        </select>
      </label>
    </div>
    <small class="muted">
      "Anyone who reports to them still does, and keeps their own job details."
    </small>
  </ChangeForm>
}
