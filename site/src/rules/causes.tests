import ./change { Change, Transfer }
import ./fixtures {
  ada, all_of, ben, bens_team, contractors, cy, dee, deployers, engineering, engineers, eve, flo,
  has, lacks, sales, small_company, visitors,
}
import ./groups { Clause, Group, Mode, Rule }
import ./plan { Plan }
import ./roster { Company }

fn why(person: PersonId, group: GroupId, changes: [Change]) -> List<Chain> {
  staged = Plan.of(small_company(), changes)
  explain(staged.accepted, staged.proposed, person, group)
}

fn joins(group: GroupId) -> Step { Step { group, is_arrival: true } }

fn leaves(group: GroupId) -> Step { Step { group, is_arrival: false } }

fn engineers_are(clauses: List<Clause>) -> Change {
  :save_group(engineers, all_of("Engineers", clauses))
}

const recode = Change.recode(engineering, "ENG-2")

test "a chain runs from the change, through each group, to the move" {
  steps: List<Step> = [leaves(engineers), leaves(deployers), joins(visitors)]
  expect why(cy, visitors, [recode]) == [Chain { cause: :recoded("ENG-1", "ENG-2"), steps }]
}

test "of two routes from one cause, the shorter is shown, whichever is named first" {
  (short, long) = (has(:member_of(deployers)), has(:member_of(21)))
  for clauses in [[short, long], [long, short]] {
    var company = small_company()
    company.groups[20] = all_of("Copy", [has(:member_of(engineers))])
    company.groups[21] = all_of("Copy of a copy", [has(:member_of(20))])
    company.groups[22] = all_of("Both", clauses)
    staged = Plan.of(company, [recode])
    expect explain(staged.accepted, staged.proposed, cy, 22).map(it => it.steps)
      == [[leaves(engineers), leaves(deployers), leaves(22)]]
  }
}

test "two changes that each cause a move are both given" {
  transfer = Change.transfer(Transfer { person: cy, department: sales, employment: :contractor })
  expect why(cy, deployers, [transfer]) == [
    Chain {
      cause: :detail(:department, "ENG-1", "SAL-1"),
      steps: [leaves(engineers), leaves(deployers)],
    },
    Chain {
      cause: :detail(:employment, "Employee", "Contractor"),
      steps: [joins(contractors), leaves(deployers)],
    },
  ]
}

fn narrowed(group: GroupId, clause: Clause) -> Change {
  var edited = copy small_company().groups[group]
  edited.rule.clauses.push(clause)
  :save_group(group, edited)
}

// Otherwise she could unstage all that she's told of, and still lock someone out.
test "whichever changes are staged, each that would take someone out by itself is given" {
  in_london = lacks(:detail(:office, ["London"]))
  ways_out: List<(Change, Cause, GroupId)> = [
    (recode, :recoded("ENG-1", "ENG-2"), engineers),
    (
      :transfer(Transfer { person: cy, department: sales }),
      :detail(:department, "ENG-1", "SAL-1"),
      engineers,
    ),
    (
      :transfer(Transfer { person: cy, employment: :contractor }),
      :detail(:employment, "Employee", "Contractor"),
      contractors,
    ),
    (narrowed(engineers, in_london), :rule_edited, engineers),
    (narrowed(deployers, in_london), :rule_edited, deployers),
    (
      :save_group(contractors, all_of("Contractors", [has(:under(ben))])),
      :rule_edited,
      contractors,
    ),
  ]
  for mask in 1..1 << ways_out.size {
    staged = List
      .filled_by(ways_out.size, at => at)
      .filter(at => (mask >> at) % 2 == 1)
      .map(at => ways_out[at])
    chains = why(cy, deployers, staged.map(it => it.0))
    expect Set.of(chains.map(it => (it.cause, it.steps[0].group)))
      == Set.of(staged.map(it => (it.1, it.2)))
  }
}

test "a clause that's taken out is still a route, if it would have let them in anyway" {
  loosened = Change.save_group(deployers, all_of("Deployers", [has(:member_of(engineers))]))
  expect why(dee, deployers, [loosened, :transfer(Transfer { person: dee, employment: :employee })])
    == [
      Chain { cause: :rule_edited, steps: [joins(deployers)] },
      Chain {
        cause: :detail(:employment, "Contractor", "Employee"),
        steps: [leaves(contractors), joins(deployers)],
      },
    ]
}

test "a move that takes both a transfer and a new code names both" {
  changes: List<Change> = [
    recode,
    :recode(sales, "ENG-1"),
    :transfer(Transfer { person: ada, department: sales }),
  ]
  expect why(ada, engineers, changes).map(it => it.cause)
    == [:recoded("SAL-1", "ENG-1"), :detail(:department, "HQ-1", "ENG-1")]
}

test "a transfer is never said to go from a code to the same code" {
  changes: List<Change> = [
    recode,
    :recode(sales, "ENG-1"),
    engineers_are([has(:detail(:department, ["ENG-2"]))]),
    :transfer(Transfer { person: cy, department: sales }),
  ]
  expect why(cy, engineers, changes).map(it => it.cause)
    == [:detail(:department, "ENG-2", "ENG-1"), :rule_edited]
}

test "a transfer that makes no difference is not blamed" {
  in_berlin = all_of("Berlin", [has(:detail(:office, ["Berlin"]))])
  chains = why(cy, bens_team, [
    :save_group(bens_team, in_berlin),
    :transfer(Transfer { person: cy, office: :toronto }),
  ])
  expect chains == [Chain { cause: :rule_edited, steps: [leaves(bens_team)] }]
}

test "someone whose manager moves is told which move it was" {
  changes: List<Change> = [
    :transfer(Transfer { person: cy, manager: flo }),
    :transfer(Transfer { person: flo, manager: ada }),
  ]
  expect why(dee, bens_team, changes)
    == [Chain { cause: :new_manager(cy, ben, false), steps: [leaves(bens_team)] }]
  expect why(flo, bens_team, [:transfer(Transfer { person: eve, manager: dee })])
      .map(it => it.cause)
    == [:new_manager(eve, ben, true)]
}

fn reports(person: PersonId, manager: PersonId) -> Change {
  :transfer(Transfer { person, manager })
}

test "someone who moves is also told if their old manager's move would have taken them along" {
  expect why(dee, bens_team, [reports(dee, flo), reports(cy, ada)]).map(it => it.cause)
    == [:new_manager(dee, ben, false), :new_manager(cy, ben, false)]
  expect why(flo, bens_team, [reports(flo, cy), reports(eve, dee)]).map(it => it.cause)
    == [:new_manager(flo, ben, true), :new_manager(eve, ben, true)]
}

test "a change of teams isn't blamed for where the director of both takes them" {
  var company = small_company()
  company.directory.people[eve].manager = cy
  staged = Plan.of(company, [reports(flo, dee), reports(cy, ada)])
  expect explain(staged.accepted, staged.proposed, flo, bens_team).map(it => it.cause)
    == [:new_manager(cy, ben, false)]
}

test "a move is blamed even if the old manager ends up above the new one" {
  changes = [reports(dee, eve), reports(eve, cy), reports(cy, ada)]
  expect why(dee, bens_team, changes).map(it => it.cause)
    == [:new_manager(dee, ben, false), :new_manager(cy, ben, false)]
}

test "a rule edit is traced to the group that was edited" {
  edited = engineers_are([has(:under(ben))])
  expect why(ben, deployers, [edited])
    == [Chain { cause: :rule_edited, steps: [leaves(engineers), leaves(deployers)] }]
}

test "a move that takes both an edit and a transfer names both" {
  changes = [
    engineers_are([has(:detail(:office, ["Toronto"]))]),
    Change.transfer(Transfer { person: eve, office: :toronto }),
  ]
  expect why(eve, engineers, changes).map(it => it.cause)
    == [:detail(:office, "London", "Toronto"), :rule_edited]
}

test "when a rule follows a new code, a transfer out is blamed on the transfer" {
  followed = engineers_are([has(:detail(:department, ["ENG-2"]))])
  chains =
    why(cy, engineers, [recode, followed, :transfer(Transfer { person: cy, department: sales })])
  expect chains.map(it => it.cause) == [:detail(:department, "ENG-1", "SAL-1")]
}

test "when a rule follows a new code, a transfer in is blamed on the transfer" {
  followed = engineers_are([has(:detail(:department, ["ENG-2"]))])
  transfer = Change.transfer(Transfer { person: eve, department: engineering })
  expect why(eve, engineers, [recode, followed, transfer]).map(it => it.cause)
    == [:detail(:department, "SAL-1", "ENG-2")]
}

test "a rule that shuts out a new code hasn't followed it" {
  shut = engineers_are([lacks(:detail(:department, ["ENG-2"]))])
  expect why(cy, engineers, [recode, shut]).map(it => it.cause) == [:recoded("ENG-1", "ENG-2")]
}

test "a rule that already named the new code hasn't followed it" {
  var company = small_company()
  company.groups[engineers].rule.clauses.push(has(:detail(:department, ["ENG-1", "ENG-2"])))
  staged = Plan.of(company, [recode])
  expect explain(staged.accepted, staged.proposed, cy, engineers).map(it => it.cause)
    == [:recoded("ENG-1", "ENG-2")]
}

test "when a rule follows a new code and is also narrowed, the edit is blamed" {
  narrowed = engineers_are([has(:detail(:department, ["ENG-2"])), lacks(:member_of(contractors))])
  expect why(dee, engineers, [recode, narrowed]).map(it => it.cause) == [:rule_edited]
}

expect why(cy, bens_team, [:delete_group(bens_team)]).map(it => it.cause) == [:group_deleted]

expect why(flo, 99, [:save_group(99, all_of("New", [has(:under(eve))]))]).map(it => it.cause)
  == [:group_created]

test "people are put together only if their reasons are the same" {
  staged = Plan.of(small_company(), [recode, :transfer(Transfer { person: cy, department: sales })])
  moved = Movement.of(engineers, staged.accepted, staged.proposed)
  expect cohorts(staged.accepted, staged.proposed, moved).map(it => it.people) == [[ben, dee], [cy]]
}

test "a new code is still blamed while one clause is left naming only the old one" {
  var company = small_company()
  company.groups[engineers].rule.clauses.push(has(:detail(:department, ["ENG-1", "SAL-1"])))
  half_done = engineers_are([
    has(:detail(:department, ["ENG-1"])),
    has(:detail(:department, ["ENG-1", "ENG-2", "SAL-1"])),
  ])
  staged = Plan.of(company, [recode, half_done])
  expect explain(staged.accepted, staged.proposed, cy, engineers).map(it => it.cause)
    == [:recoded("ENG-1", "ENG-2")]
}

// Every rule of one or two clauses about Engineering's old code and its new one.
fn rules_about_codes() -> List<Group> {
  lists: List<List<Text>> = [["ENG-1"], ["ENG-2"], ["ENG-1", "ENG-2"]]
  clauses =
    lists.flat_map(codes => [has(:detail(:department, codes)), lacks(:detail(:department, codes))])
  var found = clauses.map(clause => all_of("Engineers", [clause]))
  for at, first in clauses {
    for second in clauses[at..] {
      for mode in [Mode.any, :all] {
        found.push(Group { name: "Engineers", rule: Rule { mode, clauses: [first, second] } })
      }
    }
  }

  found
}

fn moves_cy(company: Company, changes: [Change]) -> Bool {
  staged = Plan.of(company, changes)
  staged.accepted.is_member(cy, engineers) != staged.proposed.is_member(cy, engineers)
}

// This doesn't ask whether the rule has followed the code, as the claims and the model do.
test "a recode is given whenever it's the only change whose unstaging would stop the move" {
  var company = small_company()
  company.groups[engineers] = each(rules_about_codes())
  for edited in rules_about_codes() {
    rule_edit = Change.save_group(engineers, edited)
    if not moves_cy(company, [recode]) or moves_cy(company, [rule_edit]) { continue }
    if not moves_cy(company, [recode, rule_edit]) { continue }
    staged = Plan.of(company, [recode, rule_edit])
    expect explain(staged.accepted, staged.proposed, cy, engineers)
      .any(it => it.cause == :recoded("ENG-1", "ENG-2"))
  }
}
