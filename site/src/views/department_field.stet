// A field for choosing a department. Another tab may take away the one that's chosen.
import ../rules/directory { DepartmentId }
import ../state

pub view DepartmentField(label: Str, edit chosen: DepartmentId) {
  <label>
    {label}
    <select value={edit @chosen}>
      if not state.company.directory.has_department(@chosen) {
        <option value="{@chosen}" disabled>"(gone)"</option>
      }
      for id, department in state.company.directory.departments key id {
        <option value="{id}">{department.label()}</option>
      }
    </select>
  </label>
}
