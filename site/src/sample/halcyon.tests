import ../rules/movement
import ../rules/plan { Plan }
import ./staff { Unit }

test "the sample has 600 people with different names, and no empty group" {
  start = Plan.of(company())
  expect Set.of(start.accepted.company.directory.people.map(it => it.name)).size == 600
  expect movement.compare(start.accepted, start.proposed).all((_, it) => not it.before.is_empty())
}

test "one new department code empties a dozen groups" {
  recoded = Plan.of(company(), [:recode(Int(Unit.platform), "PLT-700")])
  expect movement.totals(movement.compare(recoded.accepted, recoded.proposed)).emptied == 12
}
