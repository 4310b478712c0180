import ../rules/plan { Plan }

test "ENG-410 isn't promised a new code once another department has it" {
  changes: List<Change> = [
    :recode(Int(Unit.platform), "ABC-1"),
    :recode(Int(Unit.customs), "ENG-410"),
  ]
  expect Idea.recode.change(Plan.of(halcyon.company(), changes).proposed.company) is none
}
