// Random reorganizations of the small company, checked against the model.
import ./actions { Action }
import ./causes { Cause, Chain }
import ./change { Change }
import ./fixtures { small_company }
import ./model
import ./movement
import ./plan { Plan }
import ./roster { Company }

// What the plan should hold. It's kept apart, so that nothing expected comes from the plan itself.
data Books { accepted: Company, staged: List<Change> = [] }

fn group_of(next: Change) -> Int? {
  if next is :save_group(id, _) | :delete_group(id) { id } else { none }
}

fn Books.staged_with(self, next: Change) -> List<Change> {
  if group_of(next) is none { return @staged + [next] }
  others = @staged.filter(earlier => group_of(earlier) != group_of(next))
  if model.outcome(@accepted, [next]) == @accepted { others } else { others + [next] }
}

// A step is refused, for a problem that's really there, just when its end result is unsound.
fn check_step(edit books: Books, staged: List<Change>, step: fn() fails roster.Refusal) {
  wanted = model.outcome(books.accepted, staged)
  step() catch refusal {
    expect refusal.company == wanted and model.has_problem(wanted, refusal.problem)
    return
  }

  expect model.is_sound(wanted)
  books.staged = staged
}

// The cause really happened, to this person, with just these values.
fn check_cause(was: Company, now: Company, person: Int, group: Int, cause: Cause) {
  (before, after) = (was.directory.people[person], now.directory.people[person])
  match cause {
    :recoded(from, to) => {
      expect from != to and before.department == after.department
      expect from == model.detail(was, person, :department)
      expect to == model.detail(now, person, :department)
    }
    :detail(field, from, to) => {
      expect from != to and (field != :department or before.department != after.department)
      expect from == model.detail(was, person, field) and to == model.detail(now, person, field)
      expect now.groups[group].rule.clauses.any(
        clause => clause.condition is :detail(asked, _) and asked == field
      )
    }
    :new_manager(who, top, is_under) => {
      expect was.directory.people[who].manager != now.directory.people[who].manager
      expect who == person or model.is_under(now, person, who)
      expect model.is_under(now, person, top) == is_under
        and model.is_under(was, person, top) != is_under
    }
    :rule_edited => expect was.groups[group].rule != now.groups[group].rule
    :group_created => expect not was.groups.has(group)
    :group_deleted => expect not now.groups.has(group)
  }
}

// Every step is a real move that the next group's rule asks about.
fn check_chain(was: Company, now: Company, person: Int, chain: Chain) {
  for at, step in chain.steps {
    expect model.is_member(now, person, step.group) == step.is_arrival
    expect model.is_member(was, person, step.group) != step.is_arrival
    if at > 0 {
      expect model.names(now, step.group, chain.steps[at - 1].group)
    }
  }

  check_cause(was, now, person, chain.steps[0].group, chain.cause)
}

fn check_preview(current: Plan, books: Books) {
  (was, now) = (books.accepted, model.outcome(books.accepted, books.staged))
  expect current.staged == books.staged
  expect current.accepted.company == was and current.proposed.company == now
  for id, moved in movement.compare(current.accepted, current.proposed) {
    for person in 0..6 {
      (was_in, is_in) = (model.is_member(was, person, id), model.is_member(now, person, id))
      expect moved.arrivals.has(person) == (is_in and not was_in)
      expect moved.departures.has(person) == (was_in and not is_in)
      if was_in == is_in { continue }
      chains = causes.explain(current.accepted, current.proposed, person, id)
      expect not chains.is_empty() and chains.all(chain => chain.steps.last()?.group == id)
      for chain in chains { check_chain(was, now, person, chain) }
    }
  }
}

test "any reorganization is previewed and explained as the model says" (actions: List<Action>) {
  set_time_limit(120s)

  var current = Plan.of(small_company()), books = Books { accepted: small_company() }
  for action in actions {
    match action {
      :accept => {
        current.accept()
        books = Books { accepted: model.outcome(books.accepted, books.staged) }
      }
      :discard => {
        current.discard()
        books.staged.clear()
      }
      :unstage(position) => if position < books.staged.size {
        rest = books.staged[..position] + books.staged[position + 1..]
        check_step(edit books, rest, () => current.unstage(position))
      }
      else => if action.change(books.accepted.groups) is some(next) {
        check_step(edit books, books.staged_with(next), () => current.stage([next]))
      }
    }

    check_preview(current, books)
  }
}
