// Redrawings of reporting lines that are too long for the model.
import random
import ./causes
import ./directory { Person }
import ./fixtures { bens_team, small_company }
import ./movement { Movement }
import ./roster { Roster }

type Shape = filled_down | filled_up | shuffled | two_lines | bushy

// Ada is at the top, and everyone else reports to someone who's earlier in an order.
fn redrawn(size: Int, shape: Shape, edit rng: random.Rng) -> Roster {
  var company = small_company(), order = List.filled_by(size, id => id)
  if shape == :filled_up { order[1..].reverse() }
  if shape is :shuffled | :two_lines | :bushy { rng.shuffle(edit order[1..]) }
  for at in 1..size {
    above = match shape {
      :two_lines => max(at - 2, 0)
      :bushy => rng.below(at)
      else => at - 1
    }

    company.directory.people[order[at]] = Person {
      ..company.directory.people[0],
      number: order[at] + 1,
      manager: order[above],
    }
  }

  Roster.of(company)
}

// A test is limited in its steps. Work that grows with the square of a line's length fits that
// limit, as its causes do, and work that grows any faster doesn't.
test "every move is explained in good time, whatever shape the lines had and have" {
  var rng = random.new(5)
  (was, now) = (redrawn(400, each(Shape.all), edit rng), redrawn(400, each(Shape.all), edit rng))
  moved = Movement.of(bens_team, was, now)
  cohorts = causes.cohorts(was, now, moved)
  expect cohorts.all(cohort => not cohort.chains.is_empty())
  expect cohorts.sum(cohort => Int(cohort.people.size))
    == moved.arrivals.size + moved.departures.size
}
