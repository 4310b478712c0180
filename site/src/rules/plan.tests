import ./change { Transfer }
import ./directory
import ./fixtures {
  ada, all_of, ben, bens_team, cy, dee, deployers, engineering, engineers, flo, has, sales,
  small_company, visitors,
}

const cy_to_sales = Change.transfer(Transfer { person: cy, department: sales })
const cy_to_berlin = Change.transfer(Transfer { person: cy, office: :berlin })

test "a transfer shows in the preview, and only takes effect once it's accepted" {
  var plan = Plan.of(small_company())
  plan.stage([cy_to_sales])
  expect plan.accepted.is_member(cy, deployers) and not plan.proposed.is_member(cy, deployers)
  plan.accept()
  expect not plan.accepted.is_member(cy, deployers) and plan.staged.is_empty()
}

test "unstaging one of a person's transfers keeps the other" {
  var plan = Plan.of(small_company(), [cy_to_sales, cy_to_berlin])
  plan.unstage(0)
  person = plan.proposed.company.directory.people[cy]
  expect person.department == engineering and person.job.office == :berlin and person.manager == ben
}

test "a merge moves everyone in the department, and nobody else" {
  plan = Plan.of(small_company(), [:merge(sales, engineering)])
  expect plan.proposed.company.directory.people.map((_, it) => it.department) == [0, 1, 1, 1, 1, 1]
}

test "a department remembers its old codes until they're used again" {
  plan = Plan.of(small_company(), [
    :recode(engineering, "A"),
    :recode(engineering, "B"),
    :recode(sales, "A"),
  ])
  expect plan.proposed.company.directory.departments.map((_, it) => it.former_codes)
    == [[], ["ENG-1"], ["SAL-1"]]
}

test "a batch with a cycle in it stages nothing" {
  var plan = Plan.of(small_company())
  circular = Change.save_group(engineers, all_of("Engineers", [has(:member_of(visitors))]))
  expect plan.stage([cy_to_sales, circular]) fails Refusal { problem: :cycle(_), .. }
  expect plan == Plan.of(small_company())
}

test "a change can't be unstaged if that would leave a cycle" {
  var plan = Plan.of(small_company())
  plan.stage([:save_group(visitors, all_of("Visitors", [has(:under(ada))]))])
  plan.stage([:save_group(engineers, all_of("Engineers", [has(:member_of(visitors))]))])
  expect plan.unstage(0) fails Refusal { problem: :cycle(_), .. }
  expect plan.staged.size == 2
}

test "a second edit of a group replaces the first, and putting it back leaves nothing staged" {
  var plan = Plan.of(small_company())
  plan.stage([:save_group(bens_team, all_of("A", [has(:under(ada))])), :delete_group(bens_team)])
  expect plan.staged == [:delete_group(bens_team)]
  plan.stage([:save_group(bens_team, small_company().groups[bens_team])])
  expect plan.staged.is_empty()
  id = plan.unused_group_id(bens_team)
  plan.stage([:save_group(id, all_of("New", [has(:under(ada))])), :delete_group(id)])
  expect plan.staged.is_empty()
}

expect Plan.of(small_company(), [:recode(3, "A")]) fails Refusal { problem: :unknown_record, .. }

test "a transfer between two records turns the one into the other" (
  was: directory.Person,
  now: directory.Person,
) {
  target = directory.Person {
    ..now,
    number: was.number,
    name: was.name,
    has_left: was.has_left,
    manager: now.manager else 0,
  }

  expect Transfer.between(0, was, target).applied_to(was) == target
}

test "a trial leaves out what the staged changes already do" {
  plan = Plan.of(small_company(), [cy_to_sales])
  expect plan.trial(:recode(engineering, "ENG-2")) is :allowed(moves)
    and moves[engineers].departures == Set.of([ben, dee])
  expect plan.trial(:delete_group(engineers)) is :refused(_)
}
