// Who works where, and for whom.
import ./job { Field, Job }
import ./ordering { Tangle }

// Nobody is ever removed, so a position in the directory's list serves as an id.
pub type PersonId = Int
pub type DepartmentId = Int

pub data Department { code: Text, name: Text, former_codes: List<Text> = [] }
pub data Person { name: Text, department: DepartmentId, manager: PersonId?, job: Job }
pub data Directory { departments: List<Department>, people: List<Person> }

// All that the directory tells a rule about one person. The nearest manager comes first.
pub data Facts { department_code: Text, job: Job, managers: List<PersonId> }

pub fn Facts.detail(self, field: Field) -> Str {
  match field {
    :department => @department_code
    :office => @job.office.label
    :family => @job.family.label
    :level => @job.level.label
    :employment => @job.employment.label
  }
}

pub fn Department.label(self) -> Text { "{@code} {@name}" }

pub fn Directory.has_person(self, id: PersonId) -> Bool { 0 <= id < @people.size }

pub fn Directory.has_department(self, id: DepartmentId) -> Bool { 0 <= id < @departments.size }

pub fn Directory.has_code(self, code: Str) -> Bool { @departments.any(it => it.code == code) }

// Whoever is above someone is their manager, and then whoever is above that manager.
pub spec fn is_line_of(person: Person, line: [PersonId], lines: [List<PersonId>]) -> Bool {
  manager = person.manager else return line.is_empty()
  0 <= manager < lines.size and line == [manager] + lines[manager]
}

// Each reports to the next, and the last to the first.
pub spec fn is_loop(people: [Person], path: [PersonId]) -> Bool {
  path.size > 0 and every at, id in path {
    0 <= id < people.size
      and people[id].manager == path[if at + 1 < path.size { at + 1 } else { 0 }]
  }
}

// Lists everyone above each person. It fails if someone would be above themselves.
pub fn reporting_lines(people: [Person]) -> List<List<PersonId>> fails Tangle {
  claim if succeeds {
    result.size == people.size
      and every id, person in people { is_line_of(person, result[id], result) }
  }

  claim if fails tangle {
    match tangle {
      :cycle(path) => is_loop(people, path)
      :missing(id, manager) =>
        0 <= id < people.size and people[id].manager == manager and not (0 <= manager < people.size)
    }
  }

  var lines = List.filled(people.size, List<PersonId>())
  order = ordering.dependency_order(manager_needs(people))
  for at, id in order {
    invariant every other, person in people {
      if order[..at].has(other) {
        is_line_of(person, lines[other], lines)
      } else {
        lines[other].is_empty()
      }
    }

    if people[id].manager is some(manager) { lines[id] = [manager] + lines[manager] }
  }

  lines
}

fn manager_needs(people: [Person]) -> ordering.Needs {
  claim every id: Int { result.has(id) == (0 <= id < people.size) }
  claim every id, person in people {
    if person.manager is some(manager) { result[id] == [manager] } else { result[id].is_empty() }
  }

  var needs = Map<Int, List<Int>>()
  for id, person in people {
    needs[id] = if person.manager is some(manager) { [manager] } else { [] }
  }

  needs
}
