import ./fixtures {
  all_of, ben, bens_team, contractors, cy, deployers, engineering, eve, has, lacks, sales,
  small_company,
}

fn described(changes: [Change]) -> List<Text> {
  describe_staged(Plan.of(small_company(), changes))
    .map(it => ([it.title] + it.details).join(" | "))
}

expect series(["A"], "or") == "A" and series(["A", "B", "C"], "or") == "A, B or C"

expect clause_text(lacks(:detail(:office, ["London", "Berlin"])), small_company())
  == "Office is not London or Berlin"

expect clause_text(lacks(:under(ben)), small_company()) == "Not under Ben"

expect rule_text(small_company().groups[deployers].rule, small_company())
  == "In Engineers AND Not in Contractors"

test "a change is described after those that come before it" {
  transfer = Transfer { person: cy, department: sales, manager: eve, office: :berlin }
  expect described([:recode(engineering, "ENG-2"), :transfer(transfer), :merge(engineering, sales)])
    == [
      "Recode Engineering | ENG-1 → ENG-2",
      "Transfer Cy | ENG-2 → SAL-1 | Manager: Ben → Eve | London → Berlin",
      "Merge Engineering | 2 people → SAL-1 Sales",
    ]
}

test "a rule edit is described by what it takes out and puts in" {
  edited = all_of("Shippers", [has(:under(ben)), lacks(:member_of(contractors))])
  expect described([:save_group(deployers, edited), :delete_group(bens_team)])
    == ["Edit Shippers | Was called Deployers | − In Engineers | + Under Ben", "Delete Ben's team"]
  expect described([:save_group(99, edited)])
    == ["Create Shippers | Under Ben AND Not in Contractors"]
}

test "a new manager is named with the line that it changes" {
  current = Plan.of(small_company(), [:transfer(Transfer { person: cy, manager: eve })])
  expect cause_text(:new_manager(cy, ben, false), current)
    == "Cy now reports to Eve, which takes them out from under Ben"
}

test "a move into someone's line is worded as one" {
  current = Plan.of(small_company(), [:transfer(Transfer { person: eve, manager: cy })])
  expect cause_text(:new_manager(eve, ben, true), current)
    == "Eve now reports to Cy, which puts them under Ben"
}
