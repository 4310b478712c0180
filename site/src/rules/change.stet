// The changes that can be staged, and what each does to a company.
import ./directory { Department, DepartmentId, Directory, People, Person, PersonId }
import ./groups { Group, GroupId }
import ./job { Employment, Family, Job, Level, Office }
import ./outcome
import ./roster { Company }

// It holds only what changes, so that it stays right if an earlier change is unstaged.
pub data Transfer {
  person: PersonId,
  department: DepartmentId? = none,
  manager: PersonId? = none,
  family: Family? = none,
  level: Level? = none,
  office: Office? = none,
  employment: Employment? = none,
}

pub type Event = transfer(Transfer) | hire(Person) | leave

// One of HR's lists. Nobody can have two rows in it, so the order of its rows means nothing.
pub data Reorganization {
  departments: Map<DepartmentId, Department> = Map(),  // Those that it creates.
  people: Map<PersonId, Event> = Map(),
}

pub type Change =
  | transfer(Transfer)
  | recode(department: DepartmentId, code: Text)
  | merge(from: DepartmentId, into: DepartmentId)
  | save_group(GroupId, Group)
  | delete_group(GroupId)
  | reorganize(Reorganization)

pub fn Transfer.between(person: PersonId, was: Person, now: Person) -> Transfer {
  Transfer {
    person,
    department: if_changed(was.department, now.department),
    manager: if was.manager == now.manager { none } else { now.manager },
    family: if_changed(was.job.family, now.job.family),
    level: if_changed(was.job.level, now.job.level),
    office: if_changed(was.job.office, now.job.office),
    employment: if_changed(was.job.employment, now.job.employment),
  }
}

fn if_changed<T: Equal + Copy>(was: T, now: T) -> T? {
  if was == now { none } else { now }
}

pub fn Transfer.applied_to(self, was: Person) -> Person {
  Person {
    ..was,
    department: @department else was.department,
    manager: if @manager is none { was.manager } else { @manager },
    job: Job {
      family: @family else was.job.family,
      level: @level else was.job.level,
      office: @office else was.job.office,
      employment: @employment else was.job.employment,
    },
  }
}

// The group that this change edits, if it edits one.
pub fn Change.group(self) -> GroupId? {
  match self {
    :save_group(id, _) | :delete_group(id) => id
    else => none
  }
}

// Whether the people and departments that it names exist, those whom it moves are on the staff, and
// those that it brings are new.
pub fn Change.fits(self, source: Directory) -> Bool {
  claim result == outcome.suits(self, source)

  match self {
    :transfer(transfer) => Reorganization {}.can_move(transfer, source)
    :recode(department, _) => source.has_department(department)
    :merge(from, into) => source.has_department(from) and source.has_department(into)
    :save_group(_, _) | :delete_group(_) => true
    :reorganize(list) => list.departments.all((id, _) => not source.has_department(id))
      and list.people.all((id, event) => list.allows(id, event, source))
  }
}

fn Reorganization.allows(self, id: PersonId, event: Event, source: Directory) -> Bool {
  match event {
    :transfer(transfer) => transfer.person == id and @can_move(transfer, source)
    :hire(person) => not source.has_person(id) and @finds(person.department, person.manager, source)
    :leave => source.is_on_staff(id)
  }
}

fn Reorganization.can_move(self, transfer: Transfer, source: Directory) -> Bool {
  source.is_on_staff(transfer.person) and @finds(transfer.department, transfer.manager, source)
}

// A row may name a department or a manager that another row brings.
fn Reorganization.finds(
  self,
  department: DepartmentId?,
  manager: PersonId?,
  source: Directory,
) -> Bool {
  if department is some(id) and not source.has_department(id) and not @departments.has(id) {
    return false
  }

  id = manager else return true
  source.has_person(id) or @people.get(id) is some(:hire(_))
}

// The change has to fit.
pub fn apply(edit company: Company, change: Change) {
  match change {
    :transfer(transfer) => {
      edit person = company.directory.people[transfer.person]
      person = transfer.applied_to(person)
    }
    :recode(department, code) => recode(edit company.directory, department, code)
    :merge(from, into) => merge(edit company.directory.people, from, into)
    :save_group(id, group) => company.groups[id] = group
    :delete_group(id) => company.groups.retain((other, _) => other != id)
    :reorganize(list) => reorganize(edit company.directory, list)
  }
}

fn merge(edit people: People, from: DepartmentId, into: DepartmentId) {
  claim every id: PersonId {
    people.get(id) == outcome.person_after_merge((old people).get(id), from, into)
  }

  for _, edit person in people {
    if person.department == from and not person.has_left { person.department = into }
  }
}

fn reorganize(edit source: Directory, list: Reorganization) {
  require list.people.all((id, event) => event is :hire(_) or source.has_person(id))
  claim never panics
  claim every id: PersonId {
    source.people.get(id) == outcome.person_after_list((old source).people.get(id), id, list)
  }

  claim every id: DepartmentId {
    source.departments.get(id)
      == if list.departments.has(id) {
        list.departments.get(id)
      } else {
        (old source).departments.get(id)
      }
  }

  for id, department in list.departments {
    invariant identical(source.people, (old source).people)
    invariant every other: DepartmentId {
      source.departments.get(other)
        == if list.departments.has(other) and not _rest.has(other) {
          list.departments.get(other)
        } else {
          (old source).departments.get(other)
        }
    }

    source.departments[id] = department
  }

  for id, event in list.people {
    invariant every other: PersonId {
      was = (old source).people.get(other)
      source.people.get(other)
        == if _rest.has(other) { was } else { outcome.person_after_list(was, other, list) }
    }

    source.people[id] = match event {
      :transfer(transfer) => transfer.applied_to(source.people[id])
      :hire(person) => person
      :leave => Person { ..source.people[id], manager: none, has_left: true }
    }
  }
}

// The old code is remembered, so that rules which name it can be mended.
fn recode(edit source: Directory, id: DepartmentId, code: Str) {
  edit department = source.departments[id]
  department.former_codes.push(replace(edit department.code, code))
}

// Only the end result counts. A code that's taken and given up again on the way still stands for
// the department that had it before.
fn forget_codes(edit source: Directory, in_use: [Text]) {
  for _, edit department in source.departments {
    department.former_codes.retain(former => not in_use.has(former))
  }
}

// It's none unless each change fits the company as it finds it. The empty case is kept apart, so
// that a proof can see that it returns.
pub fn applied(company: Company, changes: [Change]) -> Company? {
  if changes.is_empty() { company } else { apply_all(company, changes) }
}

fn apply_all(company: Company, changes: [Change]) -> Company? {
  claim (result is not none) == outcome.all_fit(changes, company)
  claim if result is some(changed) { outcome.is_outcome(company, changes, changed) }
  claim never panics

  var changed = copy company
  for at, change in changes {
    invariant outcome.all_fit(changes[..at], company)
    invariant outcome.is_outcome(company, changes[..at], changed)

    if not change.fits(changed.directory) { return none }
    apply(edit changed, change)
  }

  in_use = changed.directory.codes()
  forget_codes(edit changed.directory, in_use)
  changed
}

// One change that fits, made ahead of others that lead to `end`. A code that those give up again is
// only taken on the way, so its earlier holder isn't forgotten.
pub fn applied_ahead(company: Company, next: Change, end: Directory) -> Company {
  proved require outcome.all_fit([next], company)
  claim outcome.is_outcome(company, [next], result)

  var changed = copy company
  apply(edit changed, next)
  kept_in_use = changed.directory.codes().filter(code => end.has_code(code))
  forget_codes(edit changed.directory, kept_in_use)
  changed
}
