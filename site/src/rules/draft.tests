import ./fixtures { all_of, ben, has, lacks, small_company }

const existing = small_company().groups

fn draft_of(group: Group) -> Draft { Draft.of(group, Roster.of(small_company())) }

test "a group that's opened and not edited comes back the same" {
  everything =
    all_of("All kinds", Field.all.map(field => has(:detail(field, ["A"]))) + [lacks(:under(ben))])
  for group in small_company().groups.values() + [everything] {
    expect draft_of(group).finish(existing) == group
  }
}

expect Draft { clauses: [] }.finish(existing) fails :no_clauses
expect Draft {}.finish(existing) fails :unfinished(1)

expect draft_of(all_of("A", [has(:under(ben)), lacks(:member_of(99))]))
  .finish(existing) fails :group_gone(2)

test "changing a clause's topic drops its values" {
  var draft = draft_of(all_of("A", [has(:under(ben)), has(:detail(:office, ["London"]))]))
  draft.clauses[1].change_topic(:level)
  expect draft.finish(existing) fails :unfinished(2)
}

test "a draft keeps its mode and what it grants, and a clause keeps its sense" {
  group = Group { name: "A", grants: "B", rule: Rule { mode: :any, clauses: [lacks(:under(ben))] } }
  var draft = draft_of(group)
  expect draft.finish(existing) == group
  draft.clauses[0].change_topic(:office)
  expect draft.clauses[0].sense == :no
}

test "a clause that's added after a removal can be removed by itself" {
  var draft = draft_of(all_of("A", [has(:member_of(1)), has(:under(ben))]))
  draft.remove_clause(draft.clauses[0].id)
  draft.add_clause()
  draft.remove_clause(draft.clauses[1].id)
  expect draft.finish(existing) == all_of("A", [has(:under(ben))])
}

// Otherwise a rule could be built that silently admits nobody.
test "whatever someone's details are, the editor offers the values that match them" (
  details: job.Job,
) {
  source = small_company().directory
  facts = directory.Facts { department_code: "SAL-1", job: details, managers: [] }
  for field in Field.all {
    expect choices(field, source).count(it => it.0 == facts.detail(field)) == 1
  }
}

test "text that isn't one manager's whole name is unpicked, unless it's only spaces" {
  var draft = draft_of(all_of("A", [has(:under(ben))]))
  source = small_company().directory
  draft.clauses[0].manager = PersonChoice.typed("Be", source)
  expect draft.finish(existing) fails :unpicked(1)
  draft.clauses[0].manager = PersonChoice.typed(" ", source)
  expect draft.finish(existing) fails :unfinished(1)
  draft.clauses[0].manager = PersonChoice.typed(each(" ben ", "Ben #2"), source)
  expect draft.finish(existing) == all_of("A", [has(:under(ben))])
}
