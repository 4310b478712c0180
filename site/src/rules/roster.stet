// A company whose groups have been worked out. Making a Roster is the one test that every change
// has to pass.
import text_search
import ./directory {
  DepartmentId, Directory, Facts, ReportingLines, People, Person, PersonId, StaffNumber,
}
import ./groups { GroupId, Groups, Rule }
import ./namesakes { Namesakes }
import ./ordering

pub data Company { directory: Directory, groups: Groups }
pub data Profile { facts: Facts, groups: Set<GroupId> }

pub type Problem =
  | cycle(List<GroupId>)  // Each group's rule names the next, and the last names the first.
  | needs_missing_group(GroupId)
  | reporting_loop(List<PersonId>)     // Each reports to the next, and the last to the first.
  | reports_to_leaver(List<PersonId>)  // All who would.
  | code_taken(Text)
  | name_taken(Text)
  | number_taken(StaffNumber)
  | empty_rule(GroupId)
  | unknown_record  // Such as a hire whose list has been unstaged, or a leaver who's transferred.

// It has the company that was refused, so that the problem can be put into words.
pub data Refusal { problem: Problem, company: Company }

pub type Roster {
  pub readonly company: Company,
  pub readonly order: List<GroupId>,
  pub readonly profiles: Map<PersonId, Profile>,
  namesakes: Namesakes,
}
  claim groups.is_evaluation_order(@company.groups, @order)
  // Everyone is judged on what the directory says of them.
  claim are_profiles_of(@company.directory, @profiles)
  // Everyone on the staff is in just the groups whose rules admit them, and a leaver is in none.
  claim every id, profile in @profiles {
    if @company.directory.is_on_staff(id) {
      groups.is_settled(@company.groups, profile.facts, profile.groups)
    } else {
      profile.groups.is_empty()
    }
  }
  // Nobody reports to a leaver.
  claim every id: PersonId { not reports_to_leaver(@company.directory, id) }
  // No code or name is used twice, and no rule names a manager who doesn't exist.
  claim is_free_of_clashes(@company)
  // Nor is any staff number.
  claim every id, _ in @company.directory.people {
    not shares_number(@company.directory.people, id)
  }
  // "All" of no clauses would let the whole company in.
  claim every _, group in @company.groups { not group.rule.clauses.is_empty() }

spec fn is_free_of_clashes(company: Company) -> Bool {
  (every id, _ in company.directory.departments { not shares_code(company.directory, id) })
    and every id, group in company.groups {
      not shares_name(company.groups, id) and not names_stranger(company.directory, group.rule)
    }
}

spec fn shares_code(source: Directory, id: DepartmentId) -> Bool {
  any other, department in source.departments {
    other != id and department.code == source.departments[id].code
  }
}

spec fn shares_number(people: People, id: PersonId) -> Bool {
  any other, person in people { other != id and person.number == people[id].number }
}

spec fn reports_to_leaver(source: Directory, id: PersonId) -> Bool {
  source.people.get(id)?.manager is some(manager) and source.people.get(manager)?.has_left == true
}

spec fn shares_name(all: Groups, id: GroupId) -> Bool {
  any other, group in all {
    other != id and text_search.fold(group.name) == text_search.fold(all[id].name)
  }
}

spec fn names_stranger(source: Directory, rule: Rule) -> Bool {
  any clause in rule.clauses { clause.condition is :under(id) and not source.has_person(id) }
}

// The problem is really there, just as it's described.
pub spec fn has_problem(company: Company, problem: Problem) -> Bool {
  source = company.directory
  match problem {
    :cycle(path) => path.size > 0 and every at, id in path {
      names_group(company.groups, id, path[if at + 1 < path.size { at + 1 } else { 0 }])
    }
    :needs_missing_group(id) => any need: GroupId {
      names_group(company.groups, id, need) and not company.groups.has(need)
    }
    :reporting_loop(path) => directory.is_loop(source.people, path)
    :reports_to_leaver(reports) => not reports.is_empty()
      and every id: PersonId { reports.has(id) == reports_to_leaver(source, id) }
    :code_taken(code) => any id, department in source.departments {
      department.code == code and shares_code(source, id)
    }
    :name_taken(name) => any id, group in company.groups {
      group.name == name and shares_name(company.groups, id)
    }
    :number_taken(number) => any id, person in source.people {
      person.number == number and shares_number(source.people, id)
    }
    :empty_rule(id) => company.groups.get(id) is some(group) and group.rule.clauses.is_empty()
    :unknown_record => has_unknown_record(source)
      or any _, group in company.groups { names_stranger(source, group.rule) }
  }
}

spec fn names_group(all: Groups, id: GroupId, need: GroupId) -> Bool {
  all.get(id) is some(group)
    and any clause in group.rule.clauses { clause.condition == :member_of(need) }
}

spec fn has_unknown_record(source: Directory) -> Bool {
  any _, person in source.people {
    not source.has_department(person.department)
      or (person.manager is some(id) and not source.has_person(id))
  }
}

spec fn are_profiles_of(source: Directory, profiles: Map<PersonId, Profile>) -> Bool {
  (every id: PersonId { profiles.has(id) == source.has_person(id) })
    and every id, person in source.people {
      facts = profiles[id].facts
      facts.job == person.job
        and source.has_department(person.department)
        and facts.department_code == source.departments[person.department].code
        and match person.manager {
          some(manager) => source.has_person(manager)
            and facts.managers == [manager] + profiles[manager].facts.managers
          none => facts.managers.is_empty()
        }
    }
}

pub fn Roster.of(company: Company) -> Roster fails Refusal {
  claim if succeeds { identical(result.company, company) }

  // A company is only refused for a problem that it has, so a cycle that's shown is really there.
  claim if fails refusal { has_problem(company, refusal.problem) }
  claim if fails refusal { identical(refusal.company, company) }

  order = groups.evaluation_order(company.groups) catch tangle {
    problem: Problem = match tangle {
      :cycle(path) => :cycle(path)
      :missing(group, _) => :needs_missing_group(group)
    }

    fail Refusal { problem, company }
  }

  for id, group in company.groups {
    if group.rule.clauses.is_empty() { fail Refusal { problem: :empty_rule(id), company } }
  }

  if find_clash(company) is some(problem) { fail Refusal { problem, company } }
  people = company.directory.people
  if find_shared_number(people) is some(number) {
    fail Refusal { problem: :number_taken(number), company }
  }

  lines = gather_lines(company.directory) catch problem { fail Refusal { problem, company } }
  stranded = find_stranded(company.directory)
  if not stranded.is_empty() {
    fail Refusal { problem: :reports_to_leaver(stranded), company }
  }

  var profiles = Map<PersonId, Profile>()
  for id, person in people {
    invariant every other: PersonId {
      profiles.has(other) == (people.has(other) and not _rest.has(other))
    }

    invariant every done, profile in profiles {
      profile.facts.job == people[done].job
        and profile.facts.department_code
          == company.directory.departments[people[done].department].code
        and profile.facts.managers == lines[done]
    }

    invariant every done, profile in profiles {
      if people[done].has_left {
        profile.groups.is_empty()
      } else {
        groups.is_settled(company.groups, profile.facts, profile.groups)
      }
    }

    facts = Facts {
      department_code: company.directory.departments[person.department].code,
      job: person.job,
      managers: lines[id],
    }

    held = if person.has_left {
      Set<GroupId>()
    } else {
      groups.evaluate(company.groups, order, facts)
    }

    profiles[id] = Profile { facts, groups: held }
  }

  Roster { company, order, profiles, namesakes: Namesakes.of(people) }
}

fn gather_lines(source: Directory) -> ReportingLines fails Problem {
  claim if succeeds {
    (every id: PersonId { result.has(id) == source.has_person(id) })
      and every id, person in source.people {
        source.has_department(person.department)
          and directory.is_line_of(person, result[id], result)
      }
  }

  claim if fails problem {
    match problem {
      :reporting_loop(path) => directory.is_loop(source.people, path)
      else => problem == :unknown_record and has_unknown_record(source)
    }
  }

  if not source.people.all((_, person) => source.has_department(person.department)) {
    fail Problem.unknown_record
  }

  directory.reporting_lines(source.people) catch tangle {
    fail if tangle is :cycle(path) { Problem.reporting_loop(path) } else { Problem.unknown_record }
  }
}

fn find_stranded(source: Directory) -> List<PersonId> {
  claim every id: PersonId { result.has(id) == reports_to_leaver(source, id) }

  var found = List<PersonId>()
  for id, person in source.people {
    if person.manager is some(manager) and source.has_leaver(manager) { found.push(id) }
  }

  found
}

fn find_shared_number(people: People) -> StaffNumber? {
  claim if result is some(number) {
    any id, person in people { person.number == number and shares_number(people, id) }
  } else {
    every id, _ in people { not shares_number(people, id) }
  }

  var holders = Map<Int, PersonId>()
  for id, person in people {
    invariant every number, holder in holders {
      people.has(holder) and not _rest.has(holder) and people[holder].number == number
    }

    invariant every done, it in people { _rest.has(done) or holders.get(it.number) == done }

    if holders.put(person.number, id) is not none { return person.number }
  }

  none
}

// Names clash here if they differ only by case or accents. Every company is held to that, even one
// from a save. Names that differ by invisible characters are left to `Plan.check_names`, since an
// older save may have such a pair, and has to open.
fn find_clash(company: Company) -> Problem? {
  claim if result is some(problem) {
    has_problem(company, problem)
  } else {
    is_free_of_clashes(company)
  }

  var holders = Map<Text, DepartmentId>(), names = Set<Text>()
  departments = company.directory.departments
  for id, department in departments {
    invariant every code, holder in holders {
      departments.has(holder) and not _rest.has(holder) and departments[holder].code == code
    }

    invariant every done, it in departments { _rest.has(done) or holders.get(it.code) == done }

    if holders.put(department.code, id) is not none { return :code_taken(department.code) }
  }

  for _, group in company.groups {
    invariant every name: Text {
      names.has(name) == any id, done in company.groups {
        not _rest.has(id) and text_search.fold(done.name) == name
      }
    }

    invariant every id, done in company.groups {
      if not _rest.has(id) {
        not names_stranger(company.directory, done.rule) and every other, seen in company.groups {
          _rest.has(other)
            or other == id
            or text_search.fold(seen.name) != text_search.fold(done.name)
        }
      }
    }

    if not names.add(text_search.fold(group.name)) { return :name_taken(group.name) }
    if not group.rule.managers().all(id => company.directory.has_person(id)) {
      return :unknown_record
    }
  }

  none
}

// No group in a roster depends on itself, through any number of others.
pub proof fn has_no_cycle(roster: Roster, path: [GroupId]) {
  claim if groups.needs_of(roster.company.groups) returns needs {
    not ordering.is_cycle(needs, path)
  }

  if groups.needs_of(roster.company.groups) returns needs {
    ordering.order_rules_out_cycles(needs, roster.order, path)
  }
}

pub fn Roster.is_on_staff(self, id: PersonId) -> Bool { @company.directory.is_on_staff(id) }

// A group that doesn't exist has no members.
pub fn Roster.is_member(self, person: PersonId, group: GroupId) -> Bool {
  // Nobody is in any group before they're hired or after they leave.
  claim if result { @company.directory.people.get(person)?.has_left == false }

  @profiles.get(person) is some(profile) and profile.groups.has(group)
}

pub fn Roster.person(self, id: PersonId) -> read Person { @company.directory.people[id] }

// Their name, with their number if that's needed to tell them apart.
pub fn Roster.label(self, id: PersonId) -> Text { @namesakes.label(@person(id)) }

// The groups whose rules name this one.
pub fn Roster.dependents(self, group: GroupId) -> List<GroupId> {
  @order.filter(other => @company.groups[other].rule.dependencies().has(group))
}
