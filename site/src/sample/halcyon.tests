import ../rules/movement
import ../rules/plan { Plan }
import ./staff { Unit }

test "the sample has 600 people with different names, and no empty group" {
  start = Plan.of(company())
  expect Set.of(start.accepted.company.directory.people.map((_, it) => it.name)).size == 600
  expect movement.compare(start.accepted, start.proposed).all((_, it) => not it.before.is_empty())
}

test "one new department code empties a dozen groups" {
  recoded = Plan.of(company(), [:recode(Int(Unit.platform), "PLT-700")])
  expect movement.wipeouts(recoded.accepted, recoded.proposed).emptied.size == 12
}

test "the sample's people are numbered from 1 to 600, in the directory's order" {
  people = company().directory.people.values()
  expect people.map(it => Int(it.number)) == List.filled_by(600, at => at + 1)
  expect people[16].name == "Farah Costa" and people[565].name == "Hana Sato"
}
