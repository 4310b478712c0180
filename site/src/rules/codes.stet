// Department codes, and the rules that are left behind when one changes.
import ./change { Change }
import ./groups { GroupId }
import ./roster { Company }

pub const longest_code = 12

const code_characters = ascii_set_where(c => c is 'A'..='Z' | '0'..='9' | '-')

// Codes are kept in capitals, so that no two differ only by case.
pub fn read_code(typed: Str) -> Text? {
  code = typed.trim().upper_ascii()
  is_valid = 1 <= code.size <= longest_code and code.bytes.all(byte => code_characters.has(byte))
  if is_valid { code } else { none }
}

pub fn groups_naming(company: Company, code: Str) -> List<GroupId> {
  company.groups
    .filter(
      (_, group) => group.rule.clauses.any(
        clause => clause.condition is :detail(:department, codes) and codes.has(code)
      )
    )
    .keys()
}

// A code that some rules still name, though no department has it now. It has no successor if
// several departments have had it, since nothing says which of them each rule means.
pub data StaleCode { key code: Text, successor: Text?, groups: List<GroupId> }

pub fn stale_codes(company: Company) -> List<StaleCode> {
  // No rule is steered away from a code that's in use.
  claim every stale in result {
    every department in company.directory.departments { department.code != stale.code }
  }

  var found = List<StaleCode>()
  departments = company.directory.departments
  for code in Set.of(departments.flat_map(it => it.former_codes)) {
    naming = groups_naming(company, code)
    if naming.is_empty() or company.directory.has_code(code) { continue }
    holders = departments.filter(it => it.former_codes.has(code))
    successor = if holders is [only] { only.code } else { none }
    found.push(StaleCode { code, successor, groups: naming })
  }

  found
}

// The rule edits that follow a department to its new code.
pub fn StaleCode.repairs(self, company: Company) -> List<Change> {
  successor = @successor else return []
  @groups.map(id => {
    var group = copy company.groups[id]
    for edit clause in group.rule.clauses {
      :detail(:department, codes) = clause.condition else continue
      followed = Set.of(codes.map(code => if code == @code { successor } else { code }))
      clause.condition = :detail(:department, followed.keys())
    }

    Change.save_group(id, group)
  })
}
