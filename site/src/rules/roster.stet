// A company whose groups have been worked out. Making a Roster is the one test that every change
// has to pass.
import text_search
import ./directory { Directory, Facts, Person, PersonId }
import ./groups { GroupId, Groups }
import ./ordering

pub data Company { directory: Directory, groups: Groups }
pub data Profile { facts: Facts, groups: Set<GroupId> }

pub type Problem =
  | cycle(List<GroupId>)  // Each group's rule names the next, and the last names the first.
  | needs_missing_group(GroupId)
  | reporting_loop(List<PersonId>)  // Each reports to the next, and the last to the first.
  | code_taken(Text)
  | name_taken(Text)
  | unknown_record  // Only saved data that has been tampered with can name one.

// It has the company that was refused, so that the problem can be put into words.
pub data Refusal { problem: Problem, company: Company }

pub type Roster {
  pub readonly company: Company,
  pub readonly order: List<GroupId>,
  pub readonly profiles: List<Profile>,
}
  claim groups.is_evaluation_order(@company.groups, @order)
  // Everyone is judged on what the directory says of them.
  claim are_facts_of(@company.directory, @profiles.map(profile => profile.facts))
  // Everyone is in just the groups whose rules admit them.
  claim every profile in @profiles {
    groups.is_settled(@company.groups, profile.facts, profile.groups)
  }

spec fn are_facts_of(directory: Directory, facts: [Facts]) -> Bool {
  facts.size == directory.people.size and every id, person in directory.people {
    facts[id].job == person.job
      and directory.has_department(person.department)
      and facts[id].department_code == directory.departments[person.department].code
      and match person.manager {
        some(manager) => directory.has_person(manager)
          and facts[id].managers == [manager] + facts[manager].managers
        none => facts[id].managers.is_empty()
      }
  }
}

pub fn Roster.of(company: Company) -> Roster fails Refusal {
  claim if succeeds { identical(result.company, company) }

  // A cycle that's shown is really there.
  claim if fails refusal {
    identical(refusal.company, company)
      and if refusal.problem is :cycle(path) {
        ordering.is_cycle(groups.needs_of(company.groups), path)
      }
  }

  order = groups.evaluation_order(company.groups) catch tangle {
    problem: Problem = match tangle {
      :cycle(path) => :cycle(path)
      :missing(group, _) => :needs_missing_group(group)
    }

    fail Refusal { problem, company }
  }

  if find_clash(company) is some(problem) { fail Refusal { problem, company } }
  all_facts = gather_facts(company.directory) catch problem { fail Refusal { problem, company } }
  profiles =
    all_facts.map(facts => Profile { facts, groups: groups.evaluate(company.groups, order, facts) })
  Roster { company, order, profiles }
}

fn gather_facts(source: Directory) -> List<Facts> fails Problem {
  claim if succeeds { are_facts_of(source, result) }
  claim if fails problem { problem is not :cycle(_) }

  if not source.people.all(person => source.has_department(person.department)) {
    fail Problem.unknown_record
  }

  lines = directory.reporting_lines(source.people) catch tangle {
    fail if tangle is :cycle(path) { Problem.reporting_loop(path) } else { Problem.unknown_record }
  }

  List.filled_by(source.people.size, id => {
    person = source.people[id]
    Facts {
      department_code: source.departments[person.department].code,
      job: person.job,
      managers: lines[id],
    }
  })
}

fn find_clash(company: Company) -> Problem? {
  claim result is not some(:cycle(_))

  var codes = Set<Text>(), names = Set<Text>()
  for department in company.directory.departments {
    if not codes.add(department.code) { return :code_taken(department.code) }
  }

  for _, group in company.groups {
    if not names.add(text_search.fold(group.name)) { return :name_taken(group.name) }
    if not group.rule.managers().all(id => company.directory.has_person(id)) {
      return :unknown_record
    }
  }

  none
}

// No group in a roster depends on itself, through any number of others.
pub proof fn has_no_cycle(roster: Roster, path: [GroupId]) {
  claim if groups.needs_of(roster.company.groups) returns needs {
    not ordering.is_cycle(needs, path)
  }

  if groups.needs_of(roster.company.groups) returns needs {
    ordering.order_rules_out_cycles(needs, roster.order, path)
  }
}

// A group that doesn't exist has no members.
pub fn Roster.is_member(self, person: PersonId, group: GroupId) -> Bool {
  0 <= person < @profiles.size and @profiles[person].groups.has(group)
}

pub fn Roster.person(self, id: PersonId) -> read Person { @company.directory.people[id] }

// The groups whose rules name this one.
pub fn Roster.dependents(self, group: GroupId) -> List<GroupId> {
  @order.filter(other => @company.groups[other].rule.dependencies().has(group))
}
