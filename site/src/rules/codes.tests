import ./fixtures {
  all_of, bens_team, deployers, engineering, engineers, lacks, sales, small_company,
}
import ./movement
import ./plan { Plan }

expect read_code(" plt-700 ") == "PLT-700" and read_code("ABCDEFGHIJKL") is not none
expect ["", " ", "A B", "É", "ABCDEFGHIJKLM"].all(typed => read_code(typed) is none)

test "once the rules follow a new code, nobody moves" {
  var company = small_company()
  company.groups[bens_team] = all_of("Others", [lacks(:detail(:department, ["SAL-1", "ENG-1"]))])
  var current = Plan.of(company, [:recode(engineering, "ENG-2"), :recode(engineering, "ENG-3")])
  stale = stale_codes(current.proposed.company)
  expect stale == [StaleCode { code: "ENG-1", successor: "ENG-3", groups: [engineers, bens_team] }]
  current.stage(stale[0].repairs(current.proposed.company))
  expect movement.totals(movement.compare(current.accepted, current.proposed)).people == 0
  expect stale_codes(current.proposed.company).is_empty()
}

test "a code that another department has taken isn't stale" {
  current = Plan.of(small_company(), [:recode(engineering, "ENG-2"), :recode(sales, "ENG-1")])
  expect stale_codes(current.proposed.company).is_empty()
}

test "a merge leaves no code to update, since the emptied department keeps its own" {
  current = Plan.of(small_company(), [:merge(engineering, sales)])
  expect stale_codes(current.proposed.company).is_empty()
  expect current.emptied_groups() == [engineers, deployers]
}

test "a code is only named by a clause about the department" {
  expect groups_naming(small_company(), "ENG-1") == [engineers]
  expect groups_naming(small_company(), "Contractor").is_empty()
}
