import random
import ./fixtures {
  all_of, bens_team, deployers, engineering, engineers, has, lacks, sales, small_company,
}
import ./movement
import ./plan { Plan }

expect read_code(" plt-700 ") == "PLT-700" and read_code("ABCDEFGHIJKL") is not none
expect ["", " ", "A B", "É", "ABCDEFGHIJKLM"].all(typed => read_code(typed) is none)

test "once the rules follow a new code, nobody moves" {
  var company = small_company()
  company.groups[bens_team] = all_of("Others", [lacks(:detail(:department, ["SAL-1", "ENG-1"]))])
  var current = Plan.of(company, [:recode(engineering, "ENG-2"), :recode(engineering, "ENG-3")])
  stale = stale_codes(current.proposed.company)
  expect stale
    == [StaleCode { code: "ENG-1", reason: :given_up("ENG-3"), groups: [engineers, bens_team] }]
  current.stage(stale[0].repairs(current.proposed.company))
  expect movement.totals(movement.compare(current.accepted, current.proposed)).people == 0
  expect stale_codes(current.proposed.company).is_empty()
}

test "a code that another department has taken isn't stale" {
  current = Plan.of(small_company(), [:recode(engineering, "ENG-2"), :recode(sales, "ENG-1")])
  expect stale_codes(current.proposed.company).is_empty()
}

test "a merge leaves no code to update, since the emptied department keeps its own" {
  current = Plan.of(small_company(), [:merge(engineering, sales)])
  stale = stale_codes(current.proposed.company)
  expect stale == [StaleCode { code: "ENG-1", reason: :empty_department, groups: [engineers] }]
  expect stale[0].repairs(current.proposed.company).is_empty()
  expect movement.wipeouts(current.accepted, current.proposed).emptied == [engineers, deployers]
}

test "a code has one notice, however many clauses name it, negated or not" {
  var company = small_company()
  company.groups[bens_team] = all_of("Others", [
    lacks(:detail(:department, ["X", "HQ-1"])),
    lacks(:detail(:department, ["X"])),
  ])
  expect stale_codes(company)
    == [StaleCode { code: "X", reason: :no_department, groups: [bens_team] }]
}

test "an emptied department's old code can still be updated, unless it's been given out again" {
  var current =
    Plan.of(small_company(), [:merge(engineering, sales), :recode(engineering, "ENG-2")])
  expect stale_codes(current.proposed.company).map(it => it.reason) == [:given_up("ENG-2")]
  current.stage([:merge(sales, engineering), :recode(sales, "ENG-1")])
  expect stale_codes(current.proposed.company).map(it => it.reason) == [:empty_department]
}

test "a code is only named by a clause about the department" {
  expect groups_naming(small_company(), "ENG-1") == [engineers]
  expect groups_naming(small_company(), "Contractor").is_empty()
}

// A group is named after each of the first three, and its rule names just that code.
const pool: List<Text> = ["HQ-1", "ENG-1", "SAL-1", "NEW-1"]

fn codes_in(company: Company) -> List<Text> {
  company.directory.departments.map((_, it) => it.code)
}

// `owners` has the department that each code last stood for in an accepted company. `contested`
// has the codes that another department has been given since.
fn check_updates(current: Plan, owners: Map<Text, Int>, contested: Set<Text>) {
  company = current.proposed.company
  stale = stale_codes(company)
  expect stale.map(it => it.code).sorted()
    == pool[..3].filter(code => not codes_in(company).has(code)).sorted()
  for offer in stale {
    repairs = offer.repairs(company)
    if repairs.is_empty() and contested.has(offer.code) { continue }
    var updated = copy current
    updated.stage(repairs)
    for id, person in company.directory.people {
      expect updated.proposed.is_member(id, offer.groups[0])
        == (person.department == owners[offer.code])
    }
  }
}

test "however codes are passed around, an update gives a group back to its own department" (
  seed: u64,
) {
  var company = small_company(), rng = random.new(seed)
  company.groups =
    Map.of([0, 1, 2], id => (id, all_of(pool[id], [has(:detail(:department, [pool[id]]))])))
  var current = Plan.of(company), owners = Map.of([0, 1, 2], id => (pool[id], id))
  var contested = Set<Text>()
  for _ in 0..40 {
    match rng.below(8) {
      0 => {
        current.accept()
        for id, code in codes_in(current.accepted.company) {
          owners[code] = id
          contested.swap_remove(code)
        }
      }
      1 | 2 if not current.staged.is_empty() => current.unstage(
        rng.below(current.staged.size)
      ) catch _ {
        continue
      }
      else => {
        (id, code) = (rng.below(3), pool[rng.below(pool.size)])
        current.stage([:recode(id, code)]) catch _ { continue }
        if owners.get(code) != id { contested.add(code) }
      }
    }

    check_updates(current, owners, contested)
  }
}
