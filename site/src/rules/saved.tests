import ./actions { Action }
import ./change { Transfer }
import ./fixtures {
  all_of, bens_team, contractors, cy, deployers, engineering, engineers, has, sales, small_company,
  visitors,
}
import ./report
import ./wording

test "every kind of change reads back" {
  staged: List<Change> = [
    :transfer(Transfer { person: cy, manager: 0, office: :new_york }),
    :recode(sales, "S"),
    :merge(sales, engineering),
    :save_group(99, all_of("New", [has(:under(cy))])),
    :delete_group(bens_team),
    Action.list([
      :hire(false, 3, cy),
      :department(3),
      :leave(5),
      :transfer(3, actions.Posting { manager: 6 }),
    ]).change(Map()) else panic("a list is a change"),
  ]
  saved = Saved { company: small_company(), staged }
  expect read_saved(json.encode(saved)) == saved
}

test "saved text with a cycle in it isn't read" {
  var company = small_company()
  company.groups[engineers] = all_of("Engineers", [has(:member_of(visitors))])
  expect read_saved(json.encode(Saved { company })) is none
}

test "saved text isn't read if a rule has no clauses, which would let everyone in" {
  var company = small_company()
  staged: List<Change> = [:save_group(engineers, all_of("Engineers", []))]
  expect read_saved(json.encode(Saved { company, staged })) is none
  company.groups[engineers].rule.clauses.clear()
  expect read_saved(json.encode(Saved { company })) is none
}

test "an older save's group only gives up a sample's id if it has neither its name nor its rule" {
  var company = small_company()
  company.groups[engineers].name = "Builders"
  company.groups[deployers].rule.mode = :any
  company.groups[contractors] = all_of("Cy's team", [has(:under(cy))])
  _ = company.groups.swap_remove(bens_team)
  newcomer = all_of("New", [has(:under(cy))])
  older = Saved {
    company,
    staged: [
      :save_group(bens_team, newcomer),
      :save_group(visitors, Group { ..newcomer, name: "Guests" }),
    ],
  }

  apart = older.apart_from(small_company().groups)
  expect apart.company.groups.keys() == [visitors, deployers, engineers, ~contractors]
  expect apart.staged.filter_map(it => it.group()) == [~bens_team, visitors]

  newer = Saved { ..older, may_reuse_ids: false }
  expect newer.apart_from(small_company().groups) == newer
}

test "a save that lacks the newer field is read as an older one" {
  newer = json.encode(Saved { company: small_company(), may_reuse_ids: false })
  text = newer.replace(`,"may_reuse_ids":false`, "")
  expect read_saved(text) == Saved { company: small_company(), may_reuse_ids: true }
}

test "new ids change nothing that an older save shows" (
  steps: List<Action>,
  reused: List<actions.Which>,
) {
  var was = Plan.of(small_company())
  for step in steps {
    next = step.change(was.accepted.company.groups) else continue
    was.stage([next]) catch _ { continue }
  }

  sample = Map.of(reused, id => (Int(id), all_of("Sample", [])))
  apart = Saved { ..Saved.of(was), may_reuse_ids: true }.apart_from(sample)
  now = Plan.of(apart.company, apart.staged)
  expect reused.all(id => now.group(id) is none)
  expect report.as_csv(now) == report.as_csv(was)
  expect wording.describe_staged(now) == wording.describe_staged(was)
}

const save_without_numbers = """
  \{"company":\{"directory":\{
    "departments":[\{"code":"A","name":"First"},\{"code":"B","name":"Second","former_codes":["C"]}],
    "people":[
      \{"name":"Ann","department":1,"manager":1,
        "job":\{"family":"sales","level":"mid","office":"berlin","employment":"intern"}},
      \{"name":"Bo","department":0,
        "job":\{"family":"legal","level":"senior","office":"london","employment":"employee"}}]},
    "groups":[[7,\{"name":"Team","rule":\{"mode":"all","clauses":[\{"condition":\{"under":1}}]}}]]},
  "staged":[\{"transfer":\{"person":0,"department":0}}],"may_reuse_ids":false}
  """

test "a save from before staff numbers is numbered in order, and means the same people" {
  kept = read_saved(save_without_numbers) else panic("an older save opens")
  expect kept.company.directory.people.map((_, it) => "{it.number} {it.name}") == ["1 Ann", "2 Bo"]
  expect kept.company.directory.departments[1].former_codes == ["C"]
  opened = Plan.of(kept.company, kept.staged)
  expect opened.accepted.is_member(0, 7) and not opened.accepted.is_member(1, 7)
  expect wording.describe_staged(opened).map(it => (it.title, it.details))
    == [("Transfer Ann", ["B → A"])]
  expect read_saved(json.encode(kept)) == kept
}
