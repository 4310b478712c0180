import ./actions { Action, Posting, Rows }
import ./change { Transfer }
import ./codes
import ./fixtures {
  ada, all_of, ben, bens_team, cy, dee, deployers, engineering, engineers, eve, flo, has, sales,
  small_company, visitors,
}
import ./groups { Condition }
import ./job { Office }
import ./plan { Plan }

const gus = 6

fn list(rows: Rows) -> Change {
  Action.list(rows).change(Map()) else panic("a list is a change")
}

fn to_office(person: Int, office: Office) -> Change { :transfer(Transfer { person, office }) }

fn to_department(person: Int, department: Int) -> Change {
  :transfer(Transfer { person, department })
}

// What stops the change at `position` from being accepted by itself, if anything does.
fn holdup_of(staged: [Change], position: Size) -> Holdup? {
  var current = Plan.of(small_company(), staged) catch _ { panic("the changes make sense") }
  current.accept_only(position) catch holdup { return holdup }
  none
}

fn holdup_of_last(staged: [Change]) -> Holdup? { holdup_of(staged, staged.size - 1) }

test "one change is accepted, and the others stay staged in their order" {
  (first, last) = (to_office(cy, :berlin), Change.recode(sales, "SAL-2"))
  var current = Plan.of(small_company(), [first, to_department(cy, sales), last])
  previewed = copy current.proposed
  current.accept_only(1)
  expect current.staged == [first, last] and current.proposed == previewed
  expect current.accepted == Plan.of(small_company(), [to_department(cy, sales)]).proposed
  expect not current.accepted.is_member(cy, deployers)
}

test "a change waits for one that would undo it, unless a later one settles the matter" {
  staged: List<Change> = [
    to_office(flo, :toronto),
    to_office(cy, :berlin),
    to_office(dee, :berlin),
    to_office(cy, :toronto),
  ]
  expect holdup_of_last(staged) == Holdup { obstacle: :ends_elsewhere, awaited: 1 }
  expect holdup_of(staged + [to_office(cy, :singapore)], 3) is none
  expect holdup_of_last([to_office(cy, :berlin), to_office(cy, :berlin)]) is none
}

test "of two that it can't go ahead of, it waits for the one that it can follow" {
  expect holdup_of_last([:recode(sales, "A"), :recode(sales, "B"), :recode(sales, "C")])
    == Holdup { obstacle: :ends_elsewhere, awaited: 1 }
}

test "a merge and a transfer into its department don't trade places" {
  (merge, joins) = (Change.merge(sales, engineering), to_department(cy, sales))
  expect holdup_of_last(each([merge, joins], [joins, merge]))
    == Holdup { obstacle: :ends_elsewhere, awaited: 0 }
}

test "a change waits for the list that brings its hire or its department" {
  needy = each(
    to_office(gus, :toronto),
    :transfer(Transfer { person: flo, manager: gus }),
    to_department(flo, 3),
    :recode(3, "NEW-2"),
    :merge(sales, 3),
    list([:leave(gus)]),
  )
  bringer = list([:hire(false, engineering, eve), :department(3)])
  expect holdup_of_last([to_office(cy, :berlin), bringer, to_office(dee, :berlin), needy])
    == Holdup { obstacle: :needs_record, awaited: 1 }
}

test "a leaver waits for their own transfer, which would otherwise be lost" {
  moved = each(to_office(flo, :toronto), list([:transfer(flo, Posting { office: 2 })]))
  expect holdup_of_last([moved, list([:leave(flo)])])
    == Holdup { obstacle: :transfers_leaver, awaited: 0 }
}

test "a leaver goes ahead of a merge, and is recorded where they really left from" {
  var current = Plan.of(small_company(), [:merge(sales, engineering), list([:leave(flo)])])
  var wanted = copy current.proposed.company
  wanted.directory.people[flo].department = sales
  current.accept_only(1)
  expect current.proposed.company == wanted and not current.accepted.is_on_staff(flo)
}

test "a code that's only taken on the way isn't steered to that department, one step at a time" {
  var current = Plan.of(small_company(), [
    :recode(engineering, "A"),
    :recode(sales, "ENG-1"),
    :recode(sales, "B"),
  ])
  previewed = copy current.proposed.company
  for _ in 0..3 {
    current.accept_only(0)
    expect current.proposed.company == previewed
    expect codes.stale_codes(current.proposed.company).map(it => it.reason) == [:given_up(none)]
  }
}

test "a code that's taken for good is forgotten by its earlier holder, as when all are accepted" {
  recodes: List<Change> = [:recode(engineering, "A"), :recode(sales, "ENG-1")]
  var current = Plan.of(small_company(), recodes + [to_office(cy, :berlin)])
  for _ in 0..2 { current.accept_only(0) }
  expect current.accepted == Plan.of(small_company(), recodes).proposed
}

fn save(id: Int, name: Str, condition: Condition = :under(ada)) -> Change {
  :save_group(id, all_of(name, [has(condition)]))
}

fn report(person: Int, manager: Int) -> Change { :transfer(Transfer { person, manager }) }

// The second of each pair only makes sense after the first.
const mended_pairs: List<(Change, Change)> = [
  (:recode(engineering, "A"), :recode(sales, "ENG-1")),
  (save(bens_team, "Crew"), save(15, "Ben's team")),
  (save(bens_team, "Crew"), save(15, "Ben's team\u{200b}")),
  (save(15, "New"), save(bens_team, "Crew", condition: :member_of(15))),
  (save(visitors, "Visitors"), :delete_group(deployers)),
  (save(visitors, "Visitors"), save(engineers, "Engineers", condition: :member_of(visitors))),
  (report(cy, ada), report(ben, cy)),
  (report(flo, ada), list([:leave(eve)])),
]

test "a change waits for the one that keeps what's accepted sound, and for no bystander" {
  (mender, needy) = each(mended_pairs)
  staged: List<Change> = [to_office(dee, :berlin), mender, to_office(flo, :toronto), needy]
  expect holdup_of_last(staged) is some(Holdup { obstacle: :unsound(_), awaited: some(1) })
  expect holdup_of(staged, 1) is none
}

test "a rule waits for the hire that it names, but not for a department whose code it names" {
  bringer = list([:hire(false, engineering, eve), :department(3)])
  expect holdup_of_last([to_office(cy, :berlin), bringer, save(15, "New", condition: :under(gus))])
    == Holdup { obstacle: :needs_record, awaited: 1 }
  expect holdup_of_last([bringer, save(15, "New", condition: :detail(:department, ["NEW-1"]))])
    is none
}

test "a rule waits for a later entry, if the group that it names has been edited since" {
  staged: List<Change> = [
    to_office(cy, :berlin),
    save(bens_team, "Crew", condition: :member_of(15)),
    save(15, "New"),
  ]
  expect holdup_of(staged, 1) is some(Holdup { obstacle: :unsound(_), awaited: some(2) })
}

test "an earlier new code for the same department doesn't count as freeing the code" {
  staged: List<Change> = [:recode(sales, "B"), :recode(engineering, "A"), :recode(sales, "ENG-1")]
  expect holdup_of(staged + [:recode(sales, "C")], 2)
    is some(Holdup { obstacle: :unsound(_), awaited: some(1) })
}
