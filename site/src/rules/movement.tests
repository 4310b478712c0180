import ./fixtures {
  all_of, ben, bens_team, contractors, cy, dee, deployers, engineering, engineers, eve, flo, has,
  sales, small_company, visitors,
}
import ./roster { Company }

fn movements_after(change: fn(edit Company)) -> Movements {
  var company = small_company()
  change(edit company)
  compare(Roster.of(small_company()), Roster.of(company))
}

test "nothing moves when nothing changes" {
  movements = movements_after(_ => {})
  expect totals(movements) == Totals { arrivals: 0, departures: 0, people: 0, groups: 0 }
  expect Wipeouts.among(movements) == Wipeouts {}
}

test "a swap that leaves a group the same size is still reported" {
  movements = movements_after(it => {
    it.directory.people[cy].department = sales
    it.directory.people[flo].department = engineering
  })

  deploying = movements[deployers]
  expect deploying.before == Set.of([ben, cy]) and deploying.after == Set.of([ben, flo])
  expect deploying.arrivals == Set.of([flo]) and deploying.departures == Set.of([cy])
  expect movements[visitors].arrivals == Set.of([cy])
  expect totals(movements) == Totals { arrivals: 3, departures: 3, people: 2, groups: 3 }
  expect Wipeouts.among(movements) == Wipeouts {}
}

test "a new department code empties groups, and fills those that ask for absence" {
  movements = movements_after(it => it.directory.departments[engineering].code = "ENG-2")
  expect movements[deployers].is_emptying() and not movements[contractors].has_moves()
  expect totals(movements) == Totals { arrivals: 2, departures: 5, people: 3, groups: 3 }
  expect Wipeouts.among(movements) == Wipeouts { emptied: [engineers, deployers] }
}

test "everyone leaves a deleted group, and arrives in a new one" {
  movements = movements_after(it => {
    _ = it.groups.swap_remove(bens_team)
    it.groups[99] = all_of("Eve's team", [has(:under(eve))])
  })

  expect movements[bens_team].departures == Set.of([cy, dee])
  expect movements[99].arrivals == Set.of([flo])
}

test "a move is carried to a group that echoes it, or that does the opposite if it asks for absence" {
  for (person, department) in [(cy, sales), (flo, engineering)] {
    moved = movements_after(it => it.directory.people[person].department = department)
    expect moved[engineers].carries_to(moved[deployers], false)
    expect moved[deployers].carries_to(moved[visitors], true)
    expect not moved[engineers].carries_to(moved[deployers], true)
    expect not moved[deployers].carries_to(moved[visitors], false)
  }
}
