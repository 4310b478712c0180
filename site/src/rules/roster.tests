import ./fixtures {
  ada, all_of, ben, bens_team, cy, dee, deployers, engineers, eve, flo, has, small_company,
  visitors,
}

fn members(roster: Roster, group: GroupId) -> List<PersonId> {
  [ada, ben, cy, dee, eve, flo].filter(person => roster.is_member(person, group))
}

fn problem_after(change: fn(edit Company)) -> Problem? {
  var company = small_company()
  change(edit company)
  _ = Roster.of(company) catch refusal { return refusal.problem }
  none
}

test "groups follow from details, reporting lines and each other" {
  roster = Roster.of(small_company())
  expect members(roster, engineers) == [ben, cy, dee]
  expect members(roster, deployers) == [ben, cy]
  expect members(roster, visitors) == [ada, dee, eve, flo]
  expect members(roster, bens_team) == [cy, dee]
}

test "a group can't depend on itself, directly or through others" {
  expect problem_after(it => it.groups[bens_team] = all_of("Us", [has(:member_of(bens_team))]))
    == :cycle([bens_team])
  expect problem_after(it => it.groups[engineers] = all_of("Us", [has(:member_of(visitors))]))
      is some(:cycle(path))
    and path.sorted() == [engineers, deployers, visitors]
}

test "a company that contradicts itself is refused" {
  expect problem_after(it => _ = it.groups.swap_remove(engineers))
    == :needs_missing_group(deployers)
  expect problem_after(it => it.directory.people[cy].manager = dee) is some(:reporting_loop(path))
    and path.sorted() == [cy, dee]
  expect problem_after(it => it.directory.departments[0].code = "SAL-1") == :code_taken("SAL-1")
  expect problem_after(it => it.directory.people[cy].number = 1) == :number_taken(1)
  expect problem_after(it => it.groups[bens_team].name = "ENGINEERS") == :name_taken("ENGINEERS")
  expect problem_after(it => it.groups[bens_team].name = "Éngineers") == :name_taken("Éngineers")
  expect problem_after(it => it.groups[bens_team].rule.clauses.clear()) == :empty_rule(bens_team)
}

test "a record that doesn't exist is refused" {
  expect problem_after(it => it.directory.people[cy].department = 3) == :unknown_record
  expect problem_after(it => it.directory.people[cy].manager = 6) == :unknown_record
  expect problem_after(it => it.groups[bens_team] = all_of("Us", [has(:under(6))]))
    == :unknown_record
}

test "a leaver is in no group, even one that's built on absence" {
  var company = small_company()
  company.directory.people[flo].has_left = true
  expect members(Roster.of(company), visitors) == [ada, dee, eve]
}

expect problem_after(it => it.directory.people[ada].has_left = true)
  == :reports_to_leaver([ben, eve])
