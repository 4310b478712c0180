// The rules that are left behind when a manager leaves.
import ./directory { PersonId }
import ./groups { GroupId }
import ./roster { Company }

// Each leaver whom some rules name, with the groups of those rules.
pub fn named_in_rules(company: Company) -> Map<PersonId, List<GroupId>> {
  claim every _, naming in result { not naming.is_empty() }
  claim every person: PersonId {
    every id: GroupId {
      (result.get(person) is some(naming) and naming.has(id))
        == (company.directory.people.get(person)?.has_left == true
          and company.groups.get(id) is some(group)
          and any clause in group.rule.clauses { clause.condition == :under(person) })
    }
  }

  var found = Map<PersonId, List<GroupId>>()
  for person, record in company.directory.people {
    if not record.has_left { continue }
    naming = company.groups.filter((_, group) => group.rule.managers().has(person)).keys()
    if not naming.is_empty() { found[person] = naming }
  }

  found
}
