// Redrawings of reporting lines that are too long for the model.
import graph
import random
import ./causes
import ./crossing
import ./directory { Person, PersonId }
import ./fixtures { bens_team, small_company }
import ./movement { Movement }
import ./roster { Roster }

type Shape = filled_down | filled_up | shuffled | two_lines | bushy

// Ada is at the top, and the rest of the staff each report to someone who's earlier in an order.
fn redrawn(size: Int, shape: Shape, edit rng: random.Rng, leavers: [Int] = []) -> Roster {
  var company = small_company(), order = List.filled_by(size, id => id)
  for id in order {
    company.directory.people[id] = Person {
      ..company.directory.people[0],
      number: id + 1,
      has_left: leavers.has(id),
    }
  }

  order.retain(id => not leavers.has(id))
  if shape == :filled_up { order[1..].reverse() }
  if shape is :shuffled | :two_lines | :bushy { rng.shuffle(edit order[1..]) }
  for at in 1..order.size {
    company.directory.people[order[at]].manager = order[
      match shape {
        :two_lines => max(at - 2, 0)
        :bushy => rng.below(at)
        else => at - 1
      }
    ]
  }

  Roster.of(company)
}

// It sets no time limit, so that it's held to the usual limit of steps, on any computer.
test "every move is explained in good time, whatever shape the lines had and have" {
  var rng = random.new(5)
  (was, now) = (redrawn(400, each(Shape.all), edit rng), redrawn(400, each(Shape.all), edit rng))
  moved = Movement.of(bens_team, was, now)
  cohorts = causes.cohorts(was, now, moved)
  expect cohorts.all(cohort => not cohort.chains.is_empty())
  expect cohorts.sum(cohort => Int(cohort.people.size))
    == moved.arrivals.size + moved.departures.size
}

test "everyone's new managers are those found by tracing their own lines, in that order" (
  seed: u64,
  before: Shape,
  after: Shape,
) {
  var rng = random.new(seed)
  leavers = List.filled_by(rng.below(5), _ => 1 + rng.below(19))
  (was, now) = (redrawn(20, before, edit rng), redrawn(24, after, edit rng, leavers: leavers))
  top = rng.below(24)
  movers = crossing.find_movers(was, now, top)
  for person in 0..20 {
    plain = Plain { was, now, top, is_under: now.profiles[person].facts.managers.has(top) }
    expect movers.has(person) == (now.is_on_staff(person) and plain.is_made_by(person))
    if not movers.has(person) { continue }
    reached = graph.reachable([person], who => plain.managers_to_follow(who)).keys()
    expect movers[person] == reached.filter(who => plain.is_own_doing(who))
  }
}

// One person's move into `top`'s line or out of it, traced the slow way, with nothing shared.
data Plain { was: read Roster, now: read Roster, top: PersonId, is_under: Bool }

fn Plain.line(self, roster: Roster, who: PersonId) -> List<PersonId> {
  roster.profiles[who].facts.managers.filter(id => @is_stop(id))
}

fn Plain.manager(self, roster: Roster, who: PersonId) -> PersonId? {
  roster.profiles[who].facts.managers.first_where(id => @is_stop(id))
}

fn Plain.is_stop(self, id: PersonId) -> Bool {
  id == @top or (@was.is_on_staff(id) and @now.is_on_staff(id))
}

fn Plain.is_made_by(self, who: PersonId) -> Bool {
  who != @top
    and @now.profiles[who].facts.managers.has(@top) == @is_under
    and @was.profiles[who].facts.managers.has(@top) != @is_under
}

fn Plain.managers_to_follow(self, who: PersonId) -> List<PersonId> {
  if not @is_made_by(who) { return [] }
  old_manager = if @is_own_doing(who) { @manager(@was, who) } else { none }
  [@manager(@now, who), old_manager].filter_map(it => it)
}

fn Plain.is_own_doing(self, who: PersonId) -> Bool {
  if not @is_made_by(who) { return false }
  old_manager = @manager(@was, who)
  if old_manager == @manager(@now, who) { return false }
  above = @line(@now, who)
  new_line = [who] + above[..above.find_where(id => not @is_made_by(id)) else above.size]
  reached = graph.reachable([old_manager], next => match next {
    some(id) if @is_made_by(id) and not new_line.has(id) => [@manager(@was, id), @manager(@now, id)]
    else => []
  })

  reached.any(next => @puts_under(next) != @is_under)
}

fn Plain.puts_under(self, manager: PersonId?) -> Bool {
  id = manager else return false
  id == @top or @now.profiles[id].facts.managers.has(@top)
}
