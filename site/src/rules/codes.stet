// Department codes, and the rules that are left behind when one changes.
import ./change { Change }
import ./directory { Directory }
import ./groups { Clause, GroupId }
import ./roster { Company }

pub const longest_code = 12

const code_characters = ascii_set_where(c => c is 'A'..='Z' | '0'..='9' | '-')

// Codes are kept in capitals, so that no two differ only by case.
pub fn read_code(typed: Str) -> Text? {
  code = typed.trim().upper_ascii()
  is_valid = 1 <= code.size <= longest_code and code.bytes.all(byte => code_characters.has(byte))
  if is_valid { code } else { none }
}

pub fn groups_naming(company: Company, code: Str) -> List<GroupId> {
  company.groups
    .filter(
      (_, group) => group.rule.clauses.any(
        clause => clause.condition is :detail(:department, codes) and codes.has(code)
      )
    )
    .keys()
}

pub type Reason =
  | empty_department
  | no_department
  // No department has it now. It has no successor if several have had it, since nothing says which
  // of them each rule means.
  | given_up(successor: Text?)

// A code that some rules name, though it matches nobody.
pub data StaleCode { key code: Text, reason: Reason, groups: List<GroupId> }

spec fn names_code(clauses: [Clause], code: Text) -> Bool {
  any clause in clauses {
    clause.condition is :detail(:department, codes) and codes.has(code)
  }
}

spec fn matches_someone(source: Directory, code: Text) -> Bool {
  any _, person in source.people {
    not person.has_left and source.departments.get(person.department)?.code == code
  }
}

pub fn stale_codes(company: Company) -> List<StaleCode> {
  // There's a notice just when a rule names a code that matches nobody, and never a second.
  claim every code: Text {
    (any stale in result { stale.code == code })
      == ((any _, group in company.groups { names_code(group.rule.clauses, code) })
        and not matches_someone(company.directory, code))
  }

  claim every at, stale in result {
    every earlier in result[..at] { earlier.code != stale.code }
  }

  // It lists just the groups that name the code.
  claim every stale in result {
    every id: GroupId {
      stale.groups.has(id)
        == (company.groups.get(id) is some(group) and names_code(group.rule.clauses, stale.code))
    }
  }

  // It gives the right reason, so no rule is steered away from a code that's in use.
  claim every stale in result {
    (stale.reason == :empty_department)
      == any _, department in company.directory.departments { department.code == stale.code }
  }

  var found = List<StaleCode>()
  named = named_codes(company)
  for code in named {
    invariant every done: Text {
      (any stale in found { stale.code == done })
        == (named.has(done)
          and not _rest.has(done)
          and not matches_someone(company.directory, done))
    }

    invariant every at, stale in found {
      every earlier in found[..at] { earlier.code != stale.code }
    }

    reason = why_stale(company.directory, code) else continue
    found.push(StaleCode { code, reason, groups: groups_naming(company, code) })
  }

  found
}

fn named_codes(company: Company) -> Set<Text> {
  claim every code: Text {
    result.has(code) == any _, group in company.groups { names_code(group.rule.clauses, code) }
  }

  var named = Set<Text>()
  for _, group in company.groups {
    invariant every code: Text {
      named.has(code) == any id, done in company.groups {
        not _rest.has(id) and names_code(done.rule.clauses, code)
      }
    }

    spec before = named
    for at, clause in group.rule.clauses {
      invariant every code: Text {
        named.has(code) == (before.has(code) or names_code(group.rule.clauses[..at], code))
      }

      if clause.condition is :detail(:department, codes) { named.extend(codes) }
    }
  }

  named
}

fn why_stale(source: Directory, code: Str) -> Reason? {
  if source.people.any(
    (_, it) => not it.has_left and source.departments[it.department].code == code
  ) {
    return none
  }

  if source.has_code(code) { return :empty_department }
  match source.departments.values().filter(it => it.former_codes.has(code)) {
    [] => :no_department
    [only] => :given_up(only.code)
    else => :given_up(none)
  }
}

// The rule edits that follow a department to its new code.
pub fn StaleCode.repairs(self, company: Company) -> List<Change> {
  :given_up(some(successor)) = @reason else return []
  @groups.map(id => {
    var group = copy company.groups[id]
    for edit clause in group.rule.clauses {
      :detail(:department, codes) = clause.condition else continue
      followed = Set.of(codes.map(code => if code == @code { successor } else { code }))
      clause.condition = :detail(:department, followed.keys())
    }

    Change.save_group(id, group)
  })
}
