import ./change { Transfer }
import ./fixtures {
  all_of, bens_team, cy, engineering, engineers, has, sales, small_company, visitors,
}

test "every kind of change reads back" {
  staged: List<Change> = [
    :transfer(Transfer { person: cy, manager: 0, office: :new_york }),
    :recode(sales, "S"),
    :merge(sales, engineering),
    :save_group(99, all_of("New", [has(:under(cy))])),
    :delete_group(bens_team),
  ]
  saved = Saved { company: small_company(), staged }
  expect read_saved(json.encode(saved)) == saved
}

test "saved text with a cycle in it isn't read" {
  var company = small_company()
  company.groups[engineers] = all_of("Engineers", [has(:member_of(visitors))])
  expect read_saved(json.encode(Saved { company })) is none
}

test "saved text isn't read if a rule has no clauses, which would let everyone in" {
  var company = small_company()
  staged: List<Change> = [:save_group(engineers, all_of("Engineers", []))]
  expect read_saved(json.encode(Saved { company, staged })) is none
  company.groups[engineers].rule.clauses.clear()
  expect read_saved(json.encode(Saved { company })) is none
}
