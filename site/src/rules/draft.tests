import ./fixtures { all_of, ben, has, lacks, small_company }

const existing = small_company().groups

test "a group that's opened and not edited comes back the same" {
  everything =
    all_of("All kinds", Field.all.map(field => has(:detail(field, ["A"]))) + [lacks(:under(ben))])
  for group in small_company().groups.values() + [everything] {
    expect Draft.of(group).finish(existing) == group
  }
}

expect Draft { clauses: [] }.finish(existing) fails :no_clauses
expect Draft {}.finish(existing) fails :unfinished(1)

expect Draft.of(all_of("A", [has(:under(ben)), lacks(:member_of(99))]))
  .finish(existing) fails :group_gone(2)

test "changing a clause's topic drops its values" {
  var draft = Draft.of(all_of("A", [has(:under(ben)), has(:detail(:office, ["London"]))]))
  draft.clauses[1].change_topic(:level)
  expect draft.finish(existing) fails :unfinished(2)
}

test "a draft keeps its mode and what it grants, and a clause keeps its sense" {
  group = Group { name: "A", grants: "B", rule: Rule { mode: :any, clauses: [lacks(:under(ben))] } }
  var draft = Draft.of(group)
  expect draft.finish(existing) == group
  draft.clauses[0].change_topic(:office)
  expect draft.clauses[0].sense == :no
}

test "a clause that's added after a removal can be removed by itself" {
  var draft = Draft.of(all_of("A", [has(:member_of(1)), has(:under(ben))]))
  draft.remove_clause(draft.clauses[0].id)
  draft.add_clause()
  draft.remove_clause(draft.clauses[1].id)
  expect draft.finish(existing) == all_of("A", [has(:under(ben))])
}

// Otherwise a rule could be built that silently admits nobody.
test "whatever someone's details are, the editor offers the values that match them" (
  details: job.Job,
) {
  source = small_company().directory
  facts = directory.Facts { department_code: "SAL-1", job: details, managers: [] }
  for field in Field.all {
    expect choices(field, source).count(it => it.0 == facts.detail(field)) == 1
  }
}
