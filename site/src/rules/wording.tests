import ./actions
import ./fixtures {
  all_of, ben, bens_team, contractors, cy, deployers, engineering, engineers, eve, has, lacks,
  sales, small_company,
}

fn small_roster() -> Roster { Roster.of(small_company()) }

fn described(changes: [Change]) -> List<Text> {
  describe_staged(Plan.of(small_company(), changes))
    .map(it => ([it.title] + it.details).join(" | "))
}

expect series(["A"], "or") == "A" and series(["A", "B", "C"], "or") == "A, B or C"

expect clause_text(lacks(:detail(:office, ["London", "Berlin"])), Map(), small_roster())
  == "Office is not London or Berlin"

expect clause_text(lacks(:under(ben)), Map(), small_roster()) == "Not under Ben"

expect rule_text(small_company().groups[deployers].rule, small_roster())
  == "In Engineers AND Not in Contractors"

test "a change is described after those that come before it" {
  transfer = Transfer { person: cy, department: sales, manager: eve, office: :berlin }
  expect described([:recode(engineering, "ENG-2"), :transfer(transfer), :merge(engineering, sales)])
    == [
      "Recode Engineering | ENG-1 → ENG-2",
      "Transfer Cy | ENG-2 → SAL-1 | Manager: Ben → Eve | London → Berlin",
      "Merge Engineering | 2 people → SAL-1 Sales",
    ]
}

test "a list counts each action, and has a row for each" {
  rows: actions.Rows = [
    :transfer(cy, actions.Posting { department: 3, manager: 6, office: 0 }),
    :hire(false, 3, ben),
    :leave(5),
    :department(3),
  ]
  lists = [rows, [:transfer(cy, actions.Posting { office: 0 })]].filter_map(
    it => actions.Action.list(it).change(Map())
  )
  expect described(lists) == [
    "List of 4 rows | 1 transfer, 1 hire, 1 leaver and 1 new department",
    "List of 1 row | 1 transfer",
  ]
  expect describe_staged(Plan.of(small_company(), lists)).flat_map(it => it.rows) == [
    "Create NEW-1 New",
    "Transfer Cy #3: ENG-1 → NEW-1, Manager: Ben → Gus",
    "Hire Gus #7: NEW-1, Manager: Ben, Engineering, Mid-level, Berlin, Employee",
    "Flo #6 leaves",
    "Transfer Cy #3: no change",
  ]
}

test "a rule edit is described by what it takes out and puts in" {
  edited = all_of("Shippers", [has(:under(ben)), lacks(:member_of(contractors))])
  expect described([:save_group(deployers, edited), :delete_group(bens_team)])
    == ["Edit Shippers | Was called Deployers | − In Engineers | + Under Ben", "Delete Ben's team"]
  expect described([:save_group(99, edited)])
    == ["Create Shippers | Under Ben AND Not in Contractors"]
}

test "a new manager is named with the line that it changes" {
  current = Plan.of(small_company(), [:transfer(Transfer { person: cy, manager: eve })])
  expect cause_text(:new_manager(cy, ben, false), current)
    == "Cy now reports to Eve, which takes them out from under Ben"
}

test "a move into someone's line is worded as one" {
  current = Plan.of(small_company(), [:transfer(Transfer { person: eve, manager: cy })])
  expect cause_text(:new_manager(eve, ben, true), current)
    == "Eve now reports to Cy, which puts them under Ben"
}

test "each kind of cause has its own words, from the old value to the new" {
  causes: List<Cause> = [
    :recoded("A", "B"),
    :detail(:department, "A", "B"),
    :detail(:level, "A", "B"),
    :rule_edited,
    :group_created,
    :group_deleted,
    :hired,
    :left,
  ]
  current = Plan.of(small_company())
  expect causes.map(cause => cause_text(cause, current)) == [
    "A is recoded as B",
    "Moves from A to B",
    "Level changes from A to B",
    "The rule is edited",
    "The group is created",
    "The group is deleted",
    "Is hired",
    "Leaves the company",
  ]
}

test "an edit says what a group now grants, and how many clauses must match" {
  var group = copy small_company().groups[deployers]
  group.grants = "The keys"
  group.rule.mode = :any
  expect described([:save_group(deployers, group)])
    == ["Edit Deployers | Grants: The keys | Match all → match any"]
  expect rule_text(group.rule, small_roster()) == "In Engineers OR Not in Contractors"

  var current = Plan.of(small_company(), [:save_group(deployers, group)])
  current.accept()
  current.stage([:save_group(deployers, Group { ..group, grants: "" })])
  expect describe_staged(current)[0].details == ["Grants: nothing"]
}

test "a clause names a group that's only staged, or whose deletion is" {
  expect described([
    :save_group(98, all_of("New", [has(:under(ben))])),
    :save_group(99, all_of("Newer", [has(:member_of(98))])),
    :save_group(deployers, all_of("Deployers", [has(:member_of(engineers)), has(:member_of(99))])),
    :delete_group(contractors),
  ])[1..3] == ["Create Newer | In New", "Edit Deployers | − Not in Contractors | + In Newer"]
}

expect name_of(small_roster(), none) == "nobody"
