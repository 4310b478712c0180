// The changes that can be staged, and what each does to a company.
import ./directory { DepartmentId, Directory, Person, PersonId }
import ./groups { Group, GroupId }
import ./job { Employment, Family, Job, Level, Office }
import ./outcome
import ./roster { Company }

// It holds only what changes, so that it stays right if an earlier change is unstaged.
pub data Transfer {
  person: PersonId,
  department: DepartmentId? = none,
  manager: PersonId? = none,
  family: Family? = none,
  level: Level? = none,
  office: Office? = none,
  employment: Employment? = none,
}

pub type Change =
  | transfer(Transfer)
  | recode(department: DepartmentId, code: Text)
  | merge(from: DepartmentId, into: DepartmentId)
  | save_group(GroupId, Group)
  | delete_group(GroupId)

pub fn Transfer.between(person: PersonId, was: Person, now: Person) -> Transfer {
  Transfer {
    person,
    department: if_changed(was.department, now.department),
    manager: if was.manager == now.manager { none } else { now.manager },
    family: if_changed(was.job.family, now.job.family),
    level: if_changed(was.job.level, now.job.level),
    office: if_changed(was.job.office, now.job.office),
    employment: if_changed(was.job.employment, now.job.employment),
  }
}

fn if_changed<T: Equal + Copy>(was: T, now: T) -> T? {
  if was == now { none } else { now }
}

pub fn Transfer.applied_to(self, was: Person) -> Person {
  Person {
    ..was,
    department: @department else was.department,
    manager: if @manager is none { was.manager } else { @manager },
    job: Job {
      family: @family else was.job.family,
      level: @level else was.job.level,
      office: @office else was.job.office,
      employment: @employment else was.job.employment,
    },
  }
}

// The group that this change edits, if it edits one.
pub fn Change.group(self) -> GroupId? {
  match self {
    :save_group(id, _) | :delete_group(id) => id
    else => none
  }
}

// Whether the people and departments that it names exist.
pub fn Change.fits(self, source: Directory) -> Bool {
  match self {
    :transfer(transfer) => source.has_person(transfer.person)
      and (transfer.department.map(id => source.has_department(id)) else true)
      and (transfer.manager.map(id => source.has_person(id)) else true)
    :recode(department, _) => source.has_department(department)
    :merge(from, into) => source.has_department(from) and source.has_department(into)
    :save_group(_, _) | :delete_group(_) => true
  }
}

pub fn apply(edit company: Company, change: Change) {
  match change {
    :transfer(transfer) => {
      edit person = company.directory.people[transfer.person]
      person = transfer.applied_to(person)
    }
    :recode(department, code) => recode(edit company.directory, department, code)
    :merge(from, into) => for _, edit person in company.directory.people {
      if person.department == from { person.department = into }
    }
    :save_group(id, group) => company.groups[id] = group
    :delete_group(id) => company.groups.retain((other, _) => other != id)
  }
}

// The old code is remembered, so that rules which name it can be mended.
fn recode(edit source: Directory, id: DepartmentId, code: Str) {
  edit department = source.departments[id]
  department.former_codes.push(replace(edit department.code, code))
}

// Only the end result counts. A code that's taken and given up again on the way still stands for
// the department that had it before.
fn forget_codes_in_use(edit source: Directory) {
  in_use = source.departments.map((_, it) => it.code)
  for _, edit department in source.departments {
    department.former_codes.retain(former => not in_use.has(former))
  }
}

// The empty case is kept apart, so that a proof can see that it returns.
pub fn applied(company: Company, changes: [Change]) -> Company {
  if changes.is_empty() { company } else { apply_all(company, changes) }
}

fn apply_all(company: Company, changes: [Change]) -> Company {
  require changes.all(it => it.fits(company.directory))
  claim outcome.is_outcome(company, changes, result)
  claim never panics

  var changed = copy company
  for at, change in changes {
    invariant outcome.is_outcome(company, changes[..at], changed)

    apply(edit changed, change)
  }

  forget_codes_in_use(edit changed.directory)
  changed
}
