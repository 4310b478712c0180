import ./actions { Action }
import ./change { Transfer }
import ./fixtures {
  all_of, bens_team, contractors, cy, deployers, engineering, engineers, has, sales, small_company,
  visitors,
}
import ./report
import ./wording

test "every kind of change reads back" {
  staged: List<Change> = [
    :transfer(Transfer { person: cy, manager: 0, office: :new_york }),
    :recode(sales, "S"),
    :merge(sales, engineering),
    :save_group(99, all_of("New", [has(:under(cy))])),
    :delete_group(bens_team),
  ]
  saved = Saved { company: small_company(), staged }
  expect read_saved(json.encode(saved)) == saved
}

test "saved text with a cycle in it isn't read" {
  var company = small_company()
  company.groups[engineers] = all_of("Engineers", [has(:member_of(visitors))])
  expect read_saved(json.encode(Saved { company })) is none
}

test "saved text isn't read if a rule has no clauses, which would let everyone in" {
  var company = small_company()
  staged: List<Change> = [:save_group(engineers, all_of("Engineers", []))]
  expect read_saved(json.encode(Saved { company, staged })) is none
  company.groups[engineers].rule.clauses.clear()
  expect read_saved(json.encode(Saved { company })) is none
}

test "an older save's group only gives up a sample's id if it has neither its name nor its rule" {
  var company = small_company()
  company.groups[engineers].name = "Builders"
  company.groups[deployers].rule.mode = :any
  company.groups[contractors] = all_of("Cy's team", [has(:under(cy))])
  _ = company.groups.swap_remove(bens_team)
  newcomer = all_of("New", [has(:under(cy))])
  older = Saved {
    company,
    staged: [
      :save_group(bens_team, newcomer),
      :save_group(visitors, Group { ..newcomer, name: "Guests" }),
    ],
  }

  apart = older.apart_from(small_company().groups)
  expect apart.company.groups.keys() == [visitors, deployers, engineers, ~contractors]
  expect apart.staged.filter_map(it => it.group()) == [~bens_team, visitors]

  newer = Saved { ..older, may_reuse_ids: false }
  expect newer.apart_from(small_company().groups) == newer
}

test "a save that lacks the newer field is read as an older one" {
  newer = json.encode(Saved { company: small_company(), may_reuse_ids: false })
  text = newer.replace(`,"may_reuse_ids":false`, "")
  expect read_saved(text) == Saved { company: small_company(), may_reuse_ids: true }
}

test "new ids change nothing that an older save shows" (
  steps: List<Action>,
  reused: List<actions.Which>,
) {
  var was = Plan.of(small_company())
  for step in steps {
    next = step.change(was.accepted.company.groups) else continue
    was.stage([next]) catch _ { continue }
  }

  sample = Map.of(reused, id => (Int(id), all_of("Sample", [])))
  apart = Saved { ..Saved.of(was), may_reuse_ids: true }.apart_from(sample)
  now = Plan.of(apart.company, apart.staged)
  expect reused.all(id => now.group(id) is none)
  expect report.as_csv(now) == report.as_csv(was)
  expect wording.describe_staged(now) == wording.describe_staged(was)
}
