// Who works where, and for whom.
import json { Json }
import ./job { Field, Job }
import ./ordering { Tangle }

// An id stands for one person or department for good. A staff number or a code wouldn't do, since
// one that was only staged can be given out again.
pub type PersonId = Int
pub type DepartmentId = Int
pub type StaffNumber = Int where it >= 1

pub data Department { code: Text, name: Text, former_codes: List<Text> = [] }

pub data Person {
  number: StaffNumber,
  name: Text,
  department: DepartmentId,
  manager: PersonId?,
  job: Job,
  // A leaver's record is kept, so that they can be named and their number isn't given out again.
  has_left: Bool = false,
}

pub type People = Map<PersonId, Person>
pub data Directory { departments: Map<DepartmentId, Department>, people: People }

// In older saves, a position in a list was the id, and nobody had a number.
data DirectoryV1 { departments: List<Department>, people: List<PersonV1> }
data PersonV1 { name: Text, department: DepartmentId, manager: PersonId?, job: Job }

pub DirectoryV1 is Json

pub Directory is Json {
  version = 2

  fn upgrade(take old: DirectoryV1) -> Directory {
    var upgraded = Directory { departments: Map(), people: Map() }
    for id, department in old.departments { upgraded.departments[id] = department }
    for id, person in old.people {
      PersonV1 { name, department, manager, job } = person
      upgraded.people[id] = Person { number: id + 1, name, department, manager, job }
    }

    upgraded
  }
}

// All that the directory tells a rule about one person. The nearest manager comes first.
pub data Facts { department_code: Text, job: Job, managers: List<PersonId> }

pub fn Facts.detail(self, field: Field) -> Str {
  match field {
    :department => @department_code
    :office => @job.office.label
    :family => @job.family.label
    :level => @job.level.label
    :employment => @job.employment.label
  }
}

pub fn Person.numbered_name(self) -> Text { "{@name} #{@number}" }

pub fn Department.label(self) -> Text { "{@code} {@name}" }

pub fn Directory.has_person(self, id: PersonId) -> Bool { @people.has(id) }

pub fn Directory.is_on_staff(self, id: PersonId) -> Bool {
  @people.get(id) is some(person) and not person.has_left
}

pub fn Directory.has_leaver(self, id: PersonId) -> Bool {
  @people.get(id) is some(person) and person.has_left
}

pub fn Directory.staff(self) -> List<PersonId> { @people.keys().filter(id => @is_on_staff(id)) }

pub fn Directory.headcount(self, department: DepartmentId) -> Int {
  @people.count((_, person) => person.department == department and not person.has_left)
}

pub fn Directory.has_department(self, id: DepartmentId) -> Bool { @departments.has(id) }

pub fn Directory.codes(self) -> List<Text> { @departments.map((_, it) => it.code) }

pub fn Directory.has_code(self, code: Str) -> Bool { @departments.any((_, it) => it.code == code) }

pub type ReportingLines = Map<PersonId, List<PersonId>>

// Whoever is above someone is their manager, and then whoever is above that manager.
pub spec fn is_line_of(person: Person, line: [PersonId], lines: ReportingLines) -> Bool {
  manager = person.manager else return line.is_empty()
  lines.has(manager) and line == [manager] + lines[manager]
}

// Each reports to the next, and the last to the first.
pub spec fn is_loop(people: People, path: [PersonId]) -> Bool {
  path.size > 0 and every at, id in path {
    people.has(id) and people[id].manager == path[if at + 1 < path.size { at + 1 } else { 0 }]
  }
}

// Lists everyone above each person. It fails if someone would be above themselves.
pub fn reporting_lines(people: People) -> ReportingLines fails Tangle {
  claim if succeeds {
    (every id: PersonId { result.has(id) == people.has(id) })
      and every id, person in people { is_line_of(person, result[id], result) }
  }

  claim if fails tangle {
    match tangle {
      :cycle(path) => is_loop(people, path)
      :missing(id, manager) =>
        people.has(id) and people[id].manager == manager and not people.has(manager)
    }
  }

  var lines = Map<PersonId, List<PersonId>>()
  order = ordering.dependency_order(manager_needs(people))
  for at, id in order {
    invariant every other: PersonId { lines.has(other) == order[..at].has(other) }
    invariant every other, line in lines { is_line_of(people[other], line, lines) }

    lines[id] = if people[id].manager is some(manager) { [manager] + lines[manager] } else { [] }
  }

  lines
}

fn manager_needs(people: People) -> ordering.Needs {
  claim every id: Int { result.has(id) == people.has(id) }
  claim every id, person in people {
    if person.manager is some(manager) { result[id] == [manager] } else { result[id].is_empty() }
  }

  var needs = Map<Int, List<Int>>()
  for id, person in people {
    needs[id] = if person.manager is some(manager) { [manager] } else { [] }
  }

  needs
}
