// Random reorganizations of the small company, checked against the model.
import json
import random
import ./actions { Action, Ask, Posting }
import ./ahead
import ./causes { Cause, Chain }
import ./change { Change }
import ./directory
import ./fixtures { all_of, ben, bens_team, has, small_company }
import ./job { Field }
import ./model
import ./movement
import ./plan { Plan }
import ./report
import ./roster { Company, Roster }
import ./saved { Saved }
import ./wording

// What the plan should hold. It's kept apart, so that nothing expected comes from the plan itself.
data Books { accepted: Company, staged: List<Change> = [] }

fn group_of(next: Change) -> Int? {
  if next is :save_group(id, _) | :delete_group(id) { id } else { none }
}

fn Books.staged_with(self, next: Change) -> List<Change> {
  if group_of(next) is none { return @staged + [next] }
  others = @staged.filter(earlier => group_of(earlier) != group_of(next))
  if model.outcome(@accepted, [next]).groups == @accepted.groups { others } else { others + [next] }
}

// A step is refused, for a problem that's really there, just when its end result is unsound.
fn check_step(edit books: Books, staged: List<Change>, step: fn() fails roster.Refusal) {
  if not model.can_make(books.accepted, staged) {
    expect step() fails roster.Refusal { problem: :unknown_record, .. }
    return
  }

  wanted = model.outcome(books.accepted, staged)
  step() catch refusal {
    expect refusal.company == wanted and model.has_problem(wanted, refusal.problem)
    return
  }

  expect model.is_sound(wanted)
  books.staged = staged
}

// Whether the change at `position` could be made at the earlier `place`, with the same end.
fn Books.can_move_up(self, position: Int, place: Int) -> Bool {
  var staged = copy @staged
  staged.insert(place, staged.remove(position))
  model.can_make(@accepted, staged)
    and model.essence(model.outcome(@accepted, staged))
      == model.essence(model.outcome(@accepted, @staged))
}

// The question counts just the moves that the preview lacks, and names just their groups.
fn check_question(before: Plan, next: Roster, was: Company, alone: Company, end: Company) {
  previewed = expected_moves(was, end)
  extra = expected_moves(was, alone).filter(it => not previewed.has(it))
  found = movement.unpreviewed(before.accepted, next, before.proposed)
  said = wording.unpreviewed_sentences(found, next, before).join("")
  expect said.is_empty() == extra.is_empty()
  for (is_arrival, noun) in [(true, "arrival"), (false, "departure")] {
    count = extra.count(it => it.2 == is_arrival)
    expect if count == 0 { not said.contains(noun) } else { said.contains(" {count} {noun}") }
  }

  named = (said.cut_text(", in ").1 else ".").replace(" and ", ", ").replace(".", ", ")
  expect named.split_text(", ").list().filter(it => not it.is_empty()).map(it => Text(it)).sorted()
    == Set.of(extra.map(it => it.0)).map(id => Text(before.group_name(id))).sorted()
}

// It's refused just when the new order ends elsewhere, or what's accepted would be unsound.
fn check_accept_only(edit current: Plan, edit books: Books, position: Int) {
  end = model.outcome(books.accepted, books.staged)
  if not books.can_move_up(position, 0) {
    awaited =
      List.filled_by(position, at => at).find_where(at => books.can_move_up(position, at + 1))
    expect current.accept_only(position) fails ahead.Holdup { awaited: some(named), .. }
      and named == awaited
    return
  }

  (before, alone) = (copy current, model.midway(books.accepted, [books.staged[position]]))
  current.accept_only(position) catch holdup {
    problem = if holdup.obstacle is :unsound(refusal) { refusal.problem } else { :unknown_record }
    expect model.has_problem(alone, problem)
    expect holdup.awaited is some(named) and named != position
    return
  }

  expect model.is_sound(alone)
  expect model.essence(current.proposed.company) == model.essence(end)
  check_question(before, current.accepted, books.accepted, alone, end)
  books.accepted =
    model.forgetting(alone, model.codes_of(alone).filter(it => model.codes_of(end).has(it)))
  _ = books.staged.remove(position)
}

// A department whose code has gone along with the person is known by its new one.
fn old_detail(was: Company, now: Company, person: Int, field: Field) -> Text {
  value = model.detail(was, person, field)
  if field != :department or value != model.detail(now, person, field) { return value }
  model.code_of(now, was.directory.people[person].department)
}

// The cause really happened, to this person, with just these values.
fn check_cause(was: Company, now: Company, person: Int, group: Int, cause: Cause) {
  (before, after) = (was.directory.people[person], now.directory.people[person])
  match cause {
    :recoded(from, to) => {
      expect from != to
        and [before.department, after.department].any(
          id => was.directory.departments.get(id)?.code == from and to == model.code_of(now, id)
        )
    }
    :detail(field, from, to) => {
      expect from != to and (field != :department or before.department != after.department)
      expect from == old_detail(was, now, person, field) and to == model.detail(now, person, field)
    }
    :new_manager(who, top, is_under) => {
      expect was.directory.people[who].manager != now.directory.people[who].manager
      expect model.reasons(was, now, person, group).has(:crossed(top))
      expect model.movers(was, now, who, top).has(who)
      expect model.is_under(now, who, top) == is_under
      expect model.is_linked(was, now, person, who, top)
      expect model.is_under(now, person, top) == is_under
        and model.is_under(was, person, top) != is_under
    }
    :rule_edited => expect was.groups[group].rule != now.groups[group].rule
    :group_created => expect not was.groups.has(group)
    :group_deleted => expect not now.groups.has(group)
    :hired | :left => panic("they're on the staff throughout")
  }
}

// Every step is a real move that's a reason for the next.
fn check_chain(was: Company, now: Company, person: Int, chain: Chain) {
  for at, step in chain.steps {
    expect model.is_member(now, person, step.group) == step.is_arrival
    expect model.is_member(was, person, step.group) != step.is_arrival
    if at > 0 {
      expect model.reasons(was, now, person, step.group).has(:moved(chain.steps[at - 1].group))
    }
  }

  check_cause(was, now, person, chain.steps[0].group, chain.cause)
}

// Each cause that the model finds, with the group where it strikes and the fewest steps from there.
fn expected_causes(was: Company, now: Company, person: Int, last: Int) -> Set<(Cause, Int, Int)> {
  var found = Set<(Cause, Int, Int)>(), steps = Map.of([last], it => (it, 1)), at = 0
  while at < steps.size {
    group = steps.keys()[at]
    at += 1
    if was.groups.has(group) != now.groups.has(group) {
      cause: Cause = if now.groups.has(group) { :group_created } else { :group_deleted }
      found.add((cause, group, steps[group]))
      continue
    }

    for reason in model.reasons(was, now, person, group) {
      if reason is :moved(earlier) and not steps.has(earlier) { steps[earlier] = steps[group] + 1 }
      for cause in causes_for(was, now, person, reason) { found.add((cause, group, steps[group])) }
    }
  }

  found
}

fn causes_for(was: Company, now: Company, person: Int, reason: model.Reason) -> List<Cause> {
  field = match reason {
    :edited => return [:rule_edited]
    :recoded(id) => return [:recoded(model.code_of(was, id), model.code_of(now, id))]
    :crossed(top) => return model.movers(was, now, person, top)
      .map(who => Cause.new_manager(who, top, model.is_under(now, person, top)))
    :moved(_) => return []
    :transferred => Field.department
    :changed(field) => field
  }

  [:detail(field, old_detail(was, now, person, field), model.detail(now, person, field))]
}

fn check_chains(was: Company, now: Company, person: Int, group: Int, chains: [Chain]) {
  expect not chains.is_empty() and chains.all(chain => chain.steps.last()?.group == group)
  if not model.stays(was, now, person) {
    is_arrival = model.works_at(now, person)
    cause: Cause = if is_arrival { :hired } else { :left }
    expect chains == [Chain { cause, steps: [causes.Step { group, is_arrival }] }]
    return
  }

  for chain in chains { check_chain(was, now, person, chain) }
  given = chains.map(it => (it.cause, it.steps[0].group, Int(it.steps.size)))
  expected = expected_causes(was, now, person, group)
  expect Set.of(given).has_all(expected) and Set.of(given).size == given.size

  // A manager's move that took that manager across may be given though the person's own would do.
  expect given.all(it => expected.has(it) or it.0 is :new_manager(_, _, _))
}

// Every move, as its group, its person and whether it's an arrival.
fn expected_moves(was: Company, now: Company) -> List<(Int, Int, Bool)> {
  var moves = List<(Int, Int, Bool)>()
  for group in 10..=15 {
    for person in 0..8 {
      is_in = model.is_member(now, person, group)
      if model.is_member(was, person, group) != is_in { moves.push((group, person, is_in)) }
    }
  }

  moves
}

fn members(company: Company, group: Int) -> List<Int> {
  [0, 1, 2, 3, 4, 5, 6, 7].filter(person => model.is_member(company, person, group))
}

fn check_movements(was: Company, now: Company, movements: movement.Movements) {
  expected = expected_moves(was, now)
  var moves = List<(Int, Int, Bool)>()
  for group, moved in movements {
    moves.extend(moved.arrivals.map(person => (group, person, true)))
    moves.extend(moved.departures.map(person => (group, person, false)))
  }

  expect moves.sorted() == expected
  moved_groups = Set.of(expected.map(it => it.0))
  wiped = moved_groups.keys().filter(group => {
    before = members(was, group)
    not before.is_empty() and before.all(person => expected.has((group, person, false)))
  })

  expect movement.totals(movements) == movement.Totals {
    arrivals: expected.count(it => it.2),
    departures: expected.count(it => not it.2),
    people: Set.of(expected.map(it => it.1)).size,
    groups: moved_groups.size,
    emptied: wiped.count(group => members(now, group).is_empty()),
    replaced: wiped.count(group => not members(now, group).is_empty()),
  }
}

fn check_preview(current: Plan, books: Books) {
  (was, now) = (books.accepted, model.outcome(books.accepted, books.staged))
  expect current.staged == books.staged
  expect current.accepted.company == was and current.proposed.company == now
  movements = movement.compare(current.accepted, current.proposed)
  check_movements(was, now, movements)

  var listed = List<(Int, Int, Bool)>()
  for group, moved in movements {
    for cohort in causes.cohorts(current.accepted, current.proposed, moved) {
      for person in cohort.people {
        listed.push((group, person, cohort.is_arrival))
        check_chains(was, now, person, group, cohort.chains)
      }
    }
  }

  expect listed.sorted() == expected_moves(was, now)
  expect report.as_csv(current).lines().size == 1 + listed.size
  expect wording.describe_staged(current).size == books.staged.size
  expect saved.read_saved(json.encode(Saved.of(current)))
    == Saved { company: was, staged: books.staged, may_reuse_ids: false }
}

// A form previews just what its change adds, and allows it just when it could be staged.
fn check_trial(current: Plan, books: Books, next: Change) {
  before = model.outcome(books.accepted, books.staged)
  if not model.can_make(before, [next]) {
    expect current.trial(next) is :refused(refusal) and refusal.problem == :unknown_record
    return
  }

  after = model.outcome(before, [next])
  match current.trial(next) {
    :allowed(movements) => {
      expect model.is_sound(after)
      check_movements(before, after, movements)
    }
    :refused(refusal) => expect model.has_problem(after, refusal.problem)
  }
}

test "any reorganization is previewed and explained as the model says" (actions: List<Action>) {
  set_time_limit(120s)

  var current = Plan.of(small_company()), books = Books { accepted: small_company() }
  for action in actions {
    match action {
      :accept => {
        current.accept()
        books = Books { accepted: model.outcome(books.accepted, books.staged) }
      }
      :accept_only(position) => if position < books.staged.size {
        check_accept_only(edit current, edit books, position)
      }
      :discard => {
        current.discard()
        books.staged.clear()
      }
      :unstage(position) => if position < books.staged.size {
        rest = books.staged[..position] + books.staged[position + 1..]
        check_step(edit books, rest, () => current.unstage(position))
      }
      else => if action.change(books.accepted.groups) is some(next) {
        check_trial(current, books, next)
        check_step(edit books, books.staged_with(next), () => current.stage([next]))
      }
    }

    check_preview(current, books)
  }
}

// Each person reports to one who's earlier in a shuffled list, so there's no loop.
fn with_random_managers(take company: Company, edit rng: random.Rng) -> Company {
  var order = List.filled_by(6, id => id)
  rng.shuffle(edit order)
  for at, id in order {
    company.directory.people[id].manager = if at == 0 { none } else { order[rng.below(at)] }
  }

  company
}

// A list of actions seldom moves several managers in one line.
test "any redrawing of the reporting lines is explained as the model says" (seed: u64) {
  set_time_limit(120s)

  var rng = random.new(seed)
  for _ in 0..10 {
    was = with_random_managers(small_company(), edit rng)
    now = with_random_managers(small_company(), edit rng)
    (before, after) = (Roster.of(was), Roster.of(now))
    for person in 0..6 {
      if model.is_under(was, person, ben) == model.is_under(now, person, ben) { continue }
      check_chains(was, now, person, bens_team, causes.explain(before, after, person, bens_team))
    }
  }
}

// Those who aren't on the `staff` have left, or if they're not among the `known`, aren't hired yet.
fn with_random_staff(known: [Int], staff: [Int], top: Int, edit rng: random.Rng) -> Company {
  var company = small_company(), order = staff.map(id => id)
  company.groups[bens_team] = all_of("Team", [has(:under(if known.has(top) { top } else { 0 }))])
  for id in known {
    company.directory.people[id] = directory.Person {
      ..company.directory.people[0],
      number: id + 1,
      manager: none,
      has_left: not staff.has(id),
    }
  }

  rng.shuffle(edit order)
  for at in 1..order.size {
    company.directory.people[order[at]].manager = order[rng.below(at)]
  }

  company
}

test "so is any redrawing in which managers are hired and leave" (seed: u64) {
  set_time_limit(120s)

  var rng = random.new(seed)
  (earlier, later) = (List.filled_by(7, id => id), List.filled_by(9, id => id))
  for _ in 0..10 {
    top = rng.below(9)
    was = with_random_staff(earlier, earlier, top, edit rng)
    now = with_random_staff(later, later.filter(_ => rng.below(4) > 0), top, edit rng)
    (before, after) = (Roster.of(was), Roster.of(now))
    for person in later {
      is_in = model.is_member(now, person, bens_team)
      expect after.is_member(person, bens_team) == is_in
      if model.is_member(was, person, bens_team) == is_in { continue }
      check_chains(was, now, person, bens_team, causes.explain(before, after, person, bens_team))
    }
  }
}

fn draw_ask(edit rng: random.Rng, group: Int) -> Ask {
  match rng.below(10) {
    0 => :code(rng.below(5))
    1 => :either_code(rng.below(5), rng.below(5))
    2 => :office(rng.below(2))
    3 => :family(rng.below(2))
    4 => :level(rng.below(2))
    5 => :employment(rng.below(2))
    6 => :under(rng.below(6))
    else => if group == 10 { :code(rng.below(5)) } else { :member_of(10 + rng.below(group - 10)) }
  }
}

// A rule only names earlier groups, so there's no cycle.
fn draw_edit(edit rng: random.Rng, group: Int) -> Action {
  var asks = List<(Ask, Bool)>()
  for _ in 0..1 + rng.below(3) { asks.push((draw_ask(edit rng, group), rng.below(3) == 0)) }
  :edit_rule(group, if rng.below(2) == 0 { :all } else { :any }, asks)
}

fn draw_change(edit rng: random.Rng) -> Action {
  (person, unit) = (rng.below(6), rng.below(3))
  match rng.below(6) {
    0 | 1 => draw_edit(edit rng, 10 + rng.below(6))
    2 => :recode(unit, rng.below(5))
    3 => :report(person, rng.below(6))
    else => :transfer(person, Posting {
      department: unit,
      office: rng.below(2),
      family: rng.below(2),
      level: rng.below(2),
      employment: rng.below(2),
    })
  }
}

fn draw_list(edit rng: random.Rng) -> Action {
  var rows = List<actions.Row>()
  for _ in 0..1 + rng.below(3) {
    rows.push(match rng.below(6) {
      0 | 1 => :hire(rng.below(2) == 0, rng.below(4), rng.below(7))
      2 => :leave(rng.below(8))
      3 => :department(rng.below(5))
      else => :transfer(rng.below(8), Posting { department: rng.below(4), manager: rng.below(8) })
    })
  }

  :list(rows)
}

fn draw_among_lists(edit rng: random.Rng) -> Change {
  action: Action = match rng.below(8) {
    0 => :edit_rule(10 + rng.below(6), :all, [(:under(rng.below(8)), rng.below(2) == 0)])
    1 => :recode(rng.below(4), rng.below(5))
    2 => :merge(rng.below(4), rng.below(4))
    3 => draw_change(edit rng)
    else => draw_list(edit rng)
  }

  action.change(Map()) else panic("only changes are drawn")
}

// Most generated lists are refused, so few would be built on, or unstaged from under another.
test "lists among other changes are staged, unstaged and explained as the model says" (seed: u64) {
  set_time_limit(120s)

  var rng = random.new(seed)
  var current = Plan.of(small_company()), books = Books { accepted: small_company() }
  for round in 0..60 {
    if rng.below(6) == 0 and not books.staged.is_empty() {
      position = rng.below(books.staged.size)
      rest = books.staged[..position] + books.staged[position + 1..]
      check_step(edit books, rest, () => current.unstage(position))
    } else {
      next = draw_among_lists(edit rng)
      check_step(edit books, books.staged_with(next), () => current.stage([next]))
    }

    if round % 10 == 9 { check_preview(current, books) }
    if round == 29 {
      current.accept()
      books = Books { accepted: model.outcome(books.accepted, books.staged) }
    }
  }
}

test "changes that are accepted one at a time, in any order, end where accepting all would" (
  seed: u64,
) {
  set_time_limit(120s)

  var rng = random.new(seed)
  var current = Plan.of(small_company()), books = Books { accepted: small_company() }
  for _ in 0..30 {
    next = if rng.below(2) == 0 {
      draw_among_lists(edit rng)
    } else {
      draw_change(edit rng).change(Map()) else panic("only changes are drawn")
    }

    check_step(edit books, books.staged_with(next), () => current.stage([next]))
  }

  all_at_once = model.outcome(books.accepted, books.staged)
  for _ in 0..60 {
    if books.staged.is_empty() { break }
    check_accept_only(edit current, edit books, rng.below(books.staged.size))
    expect current.accepted.company == books.accepted and current.staged == books.staged
  }

  check_preview(current, books)
  current.accept()
  expect model.essence(current.accepted.company) == model.essence(all_at_once)
}

// Generated lists seldom give one move several causes, or one cause several routes. Here every
// group is tangled with the others, and a dozen changes are staged at once.
test "a busy reorganization of tangled groups is explained as the model says" (seed: u64) {
  set_time_limit(120s)

  var rng = random.new(seed)
  for _ in 0..5 {
    var books = Books { accepted: small_company() }
    for group in 10..=15 {
      edited = draw_edit(edit rng, group).change(Map()) else panic("an edit is a change")
      books.accepted = model.outcome(books.accepted, [edited])
    }

    var current = Plan.of(books.accepted)
    for _ in 0..12 {
      next = draw_change(edit rng).change(Map()) else panic("only changes are drawn")
      check_step(edit books, books.staged_with(next), () => current.stage([next]))
    }

    check_preview(current, books)
  }
}
