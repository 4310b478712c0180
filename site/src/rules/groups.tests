import ./job { Job }

const facts = Facts {
  department_code: "ENG-410",
  job: Job { family: :engineering, level: :senior, office: :berlin, employment: :contractor },
  managers: [7, 3],
}

const in_berlin = Clause { condition: :detail(:office, ["London", "Berlin"]) }
const is_intern = Clause { condition: :detail(:employment, ["Intern"]) }

fn holds(condition: Condition) -> Bool { Clause { condition }.holds(facts, Set.of([5])) }

fn group_of(clauses: List<Clause>) -> Group {
  Group { name: "A", rule: Rule { mode: :all, clauses } }
}

expect holds(:detail(:department, ["ENG-410"])) and not holds(:detail(:department, ["ENG-41"]))
expect holds(:detail(:family, ["Engineering"])) and holds(:detail(:level, ["Senior"]))
expect holds(:under(7)) and holds(:under(3)) and not holds(:under(5))
expect holds(:member_of(5)) and not holds(:member_of(7))
expect Clause { ..is_intern, is_negated: true }.holds(facts, Set())
expect Rule { mode: :any, clauses: [in_berlin, is_intern] }.admits(facts, Set())
expect not Rule { mode: :all, clauses: [in_berlin, is_intern] }.admits(facts, Set())

test "absence from a group is only judged once that group has been worked out" {
  var groups = Map<GroupId, Group>()
  groups[1] = group_of([Clause { condition: :member_of(2), is_negated: true }])
  groups[2] = group_of([Clause { condition: :member_of(3) }])
  groups[3] = group_of([in_berlin])
  expect evaluate(groups, evaluation_order(groups), facts) == Set.of([2, 3])
}

test "a cycle through an absence is a cycle too" {
  var groups = Map<GroupId, Group>()
  groups[1] = group_of([in_berlin, Clause { condition: :member_of(2), is_negated: true }])
  groups[2] = group_of([Clause { condition: :member_of(1) }])
  expect evaluation_order(groups) fails :cycle([1, 2])
}
