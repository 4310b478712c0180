// What a list of changes should do to a company, said of one person, department or group at a time.
// It's only for claims, which hold change.stet and plan.stet to it.
import ./change { Change, Event, Reorganization, Transfer }
import ./directory { Department, DepartmentId, Directory, Person, PersonId }
import ./groups { Group, GroupId }
import ./job { Job }
import ./roster { Company }

// A transfer sets the details that it gives.
spec fn transferred(was: Person?, to: Transfer) -> Person? {
  person = was else return none
  Person {
    ..person,
    department: to.department else person.department,
    manager: if to.manager is some(manager) { manager } else { person.manager },
    job: Job {
      family: to.family else person.job.family,
      level: to.level else person.job.level,
      office: to.office else person.job.office,
      employment: to.employment else person.job.employment,
    },
  }
}

// Only their own row bears on someone. A leaver reports to nobody.
pub spec fn person_after_list(was: Person?, id: PersonId, list: Reorganization) -> Person? {
  match list.people.get(id) {
    some(:transfer(to)) => transferred(was, to)
    some(:hire(hired)) => hired
    some(:leave) => if was is some(person) {
      Person { ..person, manager: none, has_left: true }
    } else {
      none
    }
    none => was
  }
}

// A merge moves whoever works in the department by then.
pub spec fn person_after_merge(was: Person?, from: DepartmentId, into: DepartmentId) -> Person? {
  person = was else return none
  if person.department == from and not person.has_left {
    Person { ..person, department: into }
  } else {
    person
  }
}

// It's none for someone who has yet to be hired.
pub spec fn person_after(was: Person?, id: PersonId, changes: [Change]) -> Person? {
  last = changes.last() else return was
  before = person_after(was, id, changes[..changes.size - 1])
  match last {
    :transfer(to) if to.person == id => transferred(before, to)
    :merge(from, into) => person_after_merge(before, from, into)
    :reorganize(list) => person_after_list(before, id, list)
    else => before
  }
}

// All of a department but the codes that it used to have.
pub data Sign { code: Text, name: Text }

pub spec fn sign_of(department: Department?) -> Sign? {
  it = department else return none
  Sign { code: it.code, name: it.name }
}

// The latest code wins.
pub spec fn sign_after(was: Sign?, id: DepartmentId, changes: [Change]) -> Sign? {
  last = changes.last() else return was
  before = sign_after(was, id, changes[..changes.size - 1])
  match last {
    :recode(department, code) if department == id and before is some(sign) => Sign { ..sign, code }
    :reorganize(list) if list.departments.has(id) => sign_of(list.departments.get(id))
    else => before
  }
}

// The latest edit or deletion wins.
pub spec fn group_after(was: Group?, id: GroupId, changes: [Change]) -> Group? {
  last = changes.last() else return was
  match last {
    :save_group(saved, group) if saved == id => group
    :delete_group(deleted) if deleted == id => none
    else => group_after(was, id, changes[..changes.size - 1])
  }
}

pub spec fn is_outcome(was: Company, changes: [Change], now: Company) -> Bool {
  (every id: PersonId {
    now.directory.people.get(id) == person_after(was.directory.people.get(id), id, changes)
  })
    and (every id: DepartmentId {
      sign_of(now.directory.departments.get(id))
        == sign_after(sign_of(was.directory.departments.get(id)), id, changes)
    })
    and every id: GroupId {
      now.groups.get(id) == group_after(was.groups.get(id), id, changes)
    }
}

// The department that a leaver was last in is all that may differ.
pub spec fn is_alike(first: Person?, second: Person?) -> Bool {
  (some(one), some(other)) = (first, second) else return first == second
  if one.has_left { one == Person { ..other, department: one.department } } else { one == other }
}

// The changes can be made, and lead to the same people, departments and rules as `end` has.
pub spec fn leads_to(start: Company, changes: [Change], end: Company) -> Bool {
  all_fit(changes, start)
    and (every id: PersonId {
      is_alike(
        person_after(start.directory.people.get(id), id, changes),
        end.directory.people.get(id),
      )
    })
    and (every id: DepartmentId {
      sign_after(sign_of(start.directory.departments.get(id)), id, changes)
        == sign_of(end.directory.departments.get(id))
    })
    and every id: GroupId {
      group_after(start.groups.get(id), id, changes) == end.groups.get(id)
    }
}

pub spec fn is_same(first: Company, second: Company) -> Bool {
  (every id: PersonId {
    is_alike(first.directory.people.get(id), second.directory.people.get(id))
  })
    and (every id: DepartmentId {
      sign_of(first.directory.departments.get(id)) == sign_of(second.directory.departments.get(id))
    })
    and every id: GroupId { first.groups.get(id) == second.groups.get(id) }
}

// The change at `position` is made at the earlier `place`.
pub spec fn moved_up(changes: [Change], position: Int, place: Int) -> [Change] {
  changes[..place] + [changes[position]] + changes[place..position] + changes[position + 1..]
}

// Only someone on the staff is transferred or leaves, only someone new is hired, and a manager is
// in the directory or is hired by the same list.
pub spec fn suits_person(next: Change, id: PersonId, found: Person?) -> Bool {
  is_on_staff = found is some(person) and not person.has_left
  match next {
    :transfer(to) => (to.person != id or is_on_staff) and (to.manager != id or found is not none)
    :reorganize(list) => match list.people.get(id) {
      some(:transfer(to)) => to.person == id and is_on_staff
      some(:hire(_)) => found is none
      some(:leave) => is_on_staff
      none => found is not none or every _, event in list.people { manager_in(event) != id }
    }
    else => true
  }
}

// A department that's named exists, unless the same list creates it.
pub spec fn suits_department(next: Change, id: DepartmentId, exists: Bool) -> Bool {
  match next {
    :transfer(to) => exists or to.department != id
    :recode(department, _) => exists or department != id
    :merge(from, into) => exists or (from != id and into != id)
    :reorganize(list) => if list.departments.has(id) {
      not exists
    } else {
      exists or every _, event in list.people { department_in(event) != id }
    }
    else => true
  }
}

spec fn manager_in(event: Event) -> PersonId? {
  match event {
    :transfer(to) => to.manager
    :hire(person) => person.manager
    :leave => none
  }
}

spec fn department_in(event: Event) -> DepartmentId? {
  match event {
    :transfer(to) => to.department
    :hire(person) => person.department
    :leave => none
  }
}

pub spec fn suits(next: Change, source: Directory) -> Bool {
  (every id: PersonId { suits_person(next, id, source.people.get(id)) })
    and every id: DepartmentId { suits_department(next, id, source.departments.has(id)) }
}

// The change suits the company as the `earlier` ones leave it.
pub spec fn can_follow(next: Change, earlier: [Change], start: Company) -> Bool {
  (every id: PersonId {
    suits_person(next, id, person_after(start.directory.people.get(id), id, earlier))
  })
    and every id: DepartmentId {
      sign = sign_after(sign_of(start.directory.departments.get(id)), id, earlier)
      suits_department(next, id, sign is not none)
    }
}

pub spec fn all_fit(changes: [Change], start: Company) -> Bool {
  last = changes.last() else return true
  earlier = changes[..changes.size - 1]
  all_fit(earlier, start) and can_follow(last, earlier, start)
}

// Two lists with the same rows, in whatever order, lead to the same people, departments and rules.
pub proof fn order_of_rows_is_ignored(
  start: Company,
  first: Reorganization,
  second: Reorganization,
  after_first: Company,
  after_second: Company,
) {
  require every id: PersonId { first.people.get(id) == second.people.get(id) }
  require every id: DepartmentId { first.departments.get(id) == second.departments.get(id) }
  require is_outcome(start, [:reorganize(first)], after_first)
  require is_outcome(start, [:reorganize(second)], after_second)
  claim every id: PersonId {
    after_first.directory.people.get(id) == after_second.directory.people.get(id)
  }

  claim every id: DepartmentId {
    sign_of(after_first.directory.departments.get(id))
      == sign_of(after_second.directory.departments.get(id))
  }

  claim every id: GroupId { after_first.groups.get(id) == after_second.groups.get(id) }
}

// Once an id stands for someone, after the first `count` changes, the rest don't give it to anyone
// else. Nor do they move a leaver, or bring one back.
pub proof fn nobody_is_replaced(start: Company, changes: [Change], count: Size, id: PersonId) {
  require all_fit(changes, start) and count <= changes.size
  claim if person_after(start.directory.people.get(id), id, changes[..count]) is some(was) {
    person_after(start.directory.people.get(id), id, changes) is some(now)
      and now.number == was.number
      and now.name == was.name
      and if was.has_left { now == was }
  }

  if count < changes.size {
    nobody_is_replaced(start, changes[..changes.size - 1], count, id)
  }
}

// Making one change, and later the rest, is the same as making them all at once.
pub proof fn can_pause(start: Company, first: Change, midway: Company, rest: [Change]) {
  require is_outcome(start, [first], midway)
  claim every id: PersonId {
    person_after(midway.directory.people.get(id), id, rest)
      == person_after(start.directory.people.get(id), id, [first] + rest)
  }

  claim every id: DepartmentId {
    sign_after(sign_of(midway.directory.departments.get(id)), id, rest)
      == sign_after(sign_of(start.directory.departments.get(id)), id, [first] + rest)
  }

  claim every id: GroupId {
    group_after(midway.groups.get(id), id, rest)
      == group_after(start.groups.get(id), id, [first] + rest)
  }

  if rest.size > 0 { can_pause(start, first, midway, rest[..rest.size - 1]) }
}

pub proof fn first_fits(start: Company, first: Change, rest: [Change]) {
  require all_fit([first] + rest, start)
  claim all_fit([first], start)

  if rest.size > 0 { first_fits(start, first, rest[..rest.size - 1]) }
}
