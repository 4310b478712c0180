import ./fixtures { all_of, ben, has, lacks, small_company }

test "a group that's opened and not edited comes back the same" {
  everything =
    all_of("All kinds", Field.all.map(field => has(:detail(field, ["A"]))) + [lacks(:under(ben))])
  for group in small_company().groups.values() + [everything] {
    expect Draft.of(group).finish() == group
  }
}

expect Draft { clauses: [] }.finish() fails :no_clauses
expect Draft {}.finish() fails :unfinished(1)

test "changing a clause's topic drops its values" {
  var draft = Draft.of(all_of("A", [has(:under(ben)), has(:detail(:office, ["London"]))]))
  draft.clauses[1].change_topic(:level)
  expect draft.finish() fails :unfinished(2)
}
