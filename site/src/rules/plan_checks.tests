// Checks a plan of the small company, and each thing that's done to it, against the model.
import json
import ./ahead
import ./chain_checks { check_chains }
import ./change { Change }
import ./model
import ./movement
import ./plan { Plan }
import ./questions
import ./report
import ./roster { Company, Roster }
import ./saved { Saved }
import ./wording
import ./causes

// What the plan should hold. It's kept apart, so that nothing expected comes from the plan itself.
pub data Books { accepted: Company, staged: List<Change> = [] }

fn group_of(next: Change) -> Int? {
  if next is :save_group(id, _) | :delete_group(id) { id } else { none }
}

pub fn Books.staged_with(self, next: Change) -> List<Change> {
  if group_of(next) is none { return @staged + [next] }
  others = @staged.filter(earlier => group_of(earlier) != group_of(next))
  if model.outcome(@accepted, [next]).groups == @accepted.groups { others } else { others + [next] }
}

// A step is refused, for a problem that's really there, just when its end result is unsound.
pub fn check_step(edit books: Books, staged: List<Change>, step: fn() fails roster.Refusal) {
  if not model.can_make(books.accepted, staged) {
    expect step() fails roster.Refusal { problem: :unknown_record, .. }
    return
  }

  wanted = model.outcome(books.accepted, staged)
  step() catch refusal {
    expect refusal.company == wanted and model.has_problem(wanted, refusal.problem)
    return
  }

  expect model.is_sound(wanted)
  books.staged = staged
}

// Whether the change at `position` could be made at the earlier `place`, with the same end.
fn Books.can_move_up(self, position: Int, place: Int) -> Bool {
  var staged = copy @staged
  staged.insert(place, staged.remove(position))
  model.can_make(@accepted, staged)
    and model.essence(model.outcome(@accepted, staged))
      == model.essence(model.outcome(@accepted, @staged))
}

// The question counts just the moves that the preview lacks, and names just their groups.
fn check_question(before: Plan, next: Roster, was: Company, alone: Company, end: Company) {
  previewed = expected_moves(was, end)
  extra = expected_moves(was, alone).filter(it => not previewed.has(it))
  found = movement.unpreviewed(before.accepted, next, before.proposed)
  said = questions.unpreviewed_sentences(found, before).join("")
  expect said.is_empty() == extra.is_empty()
  for (is_arrival, noun) in [(true, "arrival"), (false, "departure")] {
    count = extra.count(it => it.2 == is_arrival)
    expect if count == 0 { not said.contains(noun) } else { said.contains(" {count} {noun}") }
  }

  named = (said.cut_text(", in ").1 else ".").replace(" and ", ", ").replace(".", ", ")
  expect named.split_text(", ").list().filter(it => not it.is_empty()).map(it => Text(it)).sorted()
    == Set.of(extra.map(it => it.0)).map(id => Text(before.group_name(id))).sorted()
}

// It's refused just when the new order ends elsewhere, or what's accepted would be unsound.
pub fn check_accept_only(edit current: Plan, edit books: Books, position: Int) {
  end = model.outcome(books.accepted, books.staged)
  if not books.can_move_up(position, 0) {
    awaited =
      List.filled_by(position, at => at).find_where(at => books.can_move_up(position, at + 1))
    expect current.accept_only(position) fails ahead.Holdup { awaited: some(named), .. }
      and named == awaited
    return
  }

  (before, alone) = (copy current, model.midway(books.accepted, [books.staged[position]]))
  current.accept_only(position) catch holdup {
    problem = if holdup.obstacle is :unsound(refusal) { refusal.problem } else { :unknown_record }
    expect model.has_problem(alone, problem)
    expect holdup.awaited is some(named) and named != position
    return
  }

  expect model.is_sound(alone)
  expect model.essence(current.proposed.company) == model.essence(end)
  check_question(before, current.accepted, books.accepted, alone, end)
  books.accepted =
    model.forgetting(alone, model.codes_of(alone).filter(it => model.codes_of(end).has(it)))
  _ = books.staged.remove(position)
}

// Every move, as its group, its person and whether it's an arrival.
fn expected_moves(was: Company, now: Company) -> List<(Int, Int, Bool)> {
  var moves = List<(Int, Int, Bool)>()
  for group in 10..=15 {
    for person in 0..8 {
      is_in = model.is_member(now, person, group)
      if model.is_member(was, person, group) != is_in { moves.push((group, person, is_in)) }
    }
  }

  moves
}

fn members(company: Company, group: Int) -> List<Int> {
  [0, 1, 2, 3, 4, 5, 6, 7].filter(person => model.is_member(company, person, group))
}

fn check_movements(was: Company, now: Company, movements: movement.Movements) {
  expected = expected_moves(was, now)
  var moves = List<(Int, Int, Bool)>()
  for group, moved in movements {
    moves.extend(moved.arrivals.map(person => (group, person, true)))
    moves.extend(moved.departures.map(person => (group, person, false)))
  }

  expect moves.sorted() == expected
  moved_groups = Set.of(expected.map(it => it.0))
  wiped = moved_groups.keys().filter(group => {
    before = members(was, group)
    not before.is_empty() and before.all(person => expected.has((group, person, false)))
  })

  expect movement.totals(movements) == movement.Totals {
    arrivals: expected.count(it => it.2),
    departures: expected.count(it => not it.2),
    people: Set.of(expected.map(it => it.1)).size,
    groups: moved_groups.size,
  }

  wipeouts = movement.Wipeouts.among(movements)
  expect wipeouts.emptied.sorted() == wiped.filter(group => members(now, group).is_empty())
  expect wipeouts.replaced.sorted() == wiped.filter(group => not members(now, group).is_empty())
}

pub fn check_preview(current: Plan, books: Books) {
  (was, now) = (books.accepted, model.outcome(books.accepted, books.staged))
  expect current.staged == books.staged
  expect current.accepted.company == was and current.proposed.company == now
  movements = movement.compare(current.accepted, current.proposed)
  check_movements(was, now, movements)

  var listed = List<(Int, Int, Bool)>()
  for group, moved in movements {
    for cohort in causes.cohorts(current.accepted, current.proposed, moved) {
      for person in cohort.people {
        listed.push((group, person, cohort.is_arrival))
        check_chains(was, now, person, group, cohort.chains)
      }
    }
  }

  expect listed.sorted() == expected_moves(was, now)
  expect report.as_csv(current).lines().size == 1 + listed.size
  expect wording.describe_staged(current).size == books.staged.size
  expect saved.read_saved(json.encode(Saved.of(current)))
    == Saved { company: was, staged: books.staged, may_reuse_ids: false }
}

// A form previews just what its change adds, and allows it just when it could be staged.
pub fn check_trial(current: Plan, books: Books, next: Change) {
  before = model.outcome(books.accepted, books.staged)
  if not model.can_make(before, [next]) {
    expect current.trial(next) is :refused(refusal) and refusal.problem == :unknown_record
    return
  }

  after = model.outcome(before, [next])
  match current.trial(next) {
    :allowed(movements) => {
      expect model.is_sound(after)
      check_movements(before, after, movements)
    }
    :refused(refusal) => expect model.has_problem(after, refusal.problem)
  }
}
