// What a list of changes should do to a company, said of one person, department or group at a time.
// It's only for claims, which hold change.stet and plan.stet to it.
import ./change { Change }
import ./directory { DepartmentId, Person, PersonId }
import ./groups { Group, GroupId }
import ./job { Job }
import ./roster { Company }

// A transfer sets the details that it gives, and a merge moves whoever is in the department by
// then.
pub spec fn person_after(was: Person, id: PersonId, changes: [Change]) -> Person {
  last = changes.last() else return was
  person = person_after(was, id, changes[..changes.size - 1])
  match last {
    :transfer(to) if to.person == id => Person {
      ..person,
      department: to.department else person.department,
      manager: if to.manager is some(manager) { manager } else { person.manager },
      job: Job {
        family: to.family else person.job.family,
        level: to.level else person.job.level,
        office: to.office else person.job.office,
        employment: to.employment else person.job.employment,
      },
    }
    :merge(from, into) if person.department == from => Person { ..person, department: into }
    else => person
  }
}

// The latest code wins.
pub spec fn code_after(was: Text, id: DepartmentId, changes: [Change]) -> Text {
  last = changes.last() else return was
  match last {
    :recode(department, code) if department == id => code
    else => code_after(was, id, changes[..changes.size - 1])
  }
}

// The latest edit or deletion wins.
pub spec fn group_after(was: Group?, id: GroupId, changes: [Change]) -> Group? {
  last = changes.last() else return was
  match last {
    :save_group(saved, group) if saved == id => group
    :delete_group(deleted) if deleted == id => none
    else => group_after(was, id, changes[..changes.size - 1])
  }
}

// It says nothing of the codes that a department used to have.
pub spec fn is_outcome(was: Company, changes: [Change], now: Company) -> Bool {
  (every id: PersonId { now.directory.has_person(id) == was.directory.has_person(id) })
    and (every id: DepartmentId {
      now.directory.has_department(id) == was.directory.has_department(id)
    })
    and (every id, person in was.directory.people {
      now.directory.people[id] == person_after(person, id, changes)
    })
    and (every id, department in was.directory.departments {
      now.directory.departments[id].name == department.name
        and now.directory.departments[id].code == code_after(department.code, id, changes)
    })
    and every id: GroupId {
      now.groups.get(id) == group_after(was.groups.get(id), id, changes)
    }
}
