// The rules that are left behind when a manager leaves.
import ./directory { PersonId }
import ./groups { GroupId }
import ./roster { Company }

spec fn names_manager(company: Company, id: GroupId, person: PersonId) -> Bool {
  company.groups.get(id) is some(group)
    and any clause in group.rule.clauses { clause.condition == :under(person) }
}

// Each leaver whom some rules name, with the groups of those rules.
pub fn named_in_rules(company: Company) -> Map<PersonId, List<GroupId>> {
  claim every _, naming in result { not naming.is_empty() }
  claim every person: PersonId {
    every id: GroupId {
      (result.get(person) is some(naming) and naming.has(id))
        == (company.directory.people.get(person)?.has_left == true
          and names_manager(company, id, person))
    }
  }

  var found = Map<PersonId, List<GroupId>>()
  for person, record in company.directory.people {
    invariant every done: PersonId {
      every id: GroupId {
        (found.get(done) is some(naming) and naming.has(id))
          == (company.directory.has_leaver(done)
            and not _rest.has(done)
            and names_manager(company, id, done))
      }
    }

    if not record.has_left { continue }
    naming = groups_naming(company, person)
    if not naming.is_empty() { found[person] = naming }
  }

  found
}

fn groups_naming(company: Company, person: PersonId) -> List<GroupId> {
  claim every id: GroupId { result.has(id) == names_manager(company, id, person) }

  company.groups
    .filter((_, group) => group.rule.clauses.any(it => it.condition == :under(person)))
    .keys()
}
