// Whether one staged change can go ahead of the others, and if not, which one it has to wait for.
import ./change { Change }
import ./directory { Person }
import ./groups { GroupId, Groups }
import ./lookalikes
import ./outcome { leads_to, moved_up }
import ./roster { Company, Problem, Refusal }

pub type Obstacle =
  | needs_record      // It needs a hire or a department that the other change brings.
  | transfers_leaver  // The other change transfers someone whom it lets go.
  | ends_elsewhere    // The new order would end at a different company.
  | unsound(Refusal)  // The accepted company would have this problem in the meantime.

// `awaited` is the position of the other change.
pub data Holdup { obstacle: Obstacle, awaited: Int? }

// A merge passes over leavers. If their department counted here, nobody could leave while a merge
// of it was staged.
fn is_same_person(first: Person, second: Person) -> Bool {
  first == second or (first.has_left and first == Person { ..second, department: first.department })
}

// Old codes aren't compared, since the order of the changes only decides how those are listed.
pub fn is_same_company(first: Company, second: Company) -> Bool {
  claim result == outcome.is_same(first, second)

  (one, other) = (first.directory, second.directory)
  first.groups == second.groups
    and one.people.all((id, it) => other.people.get(id) is some(twin) and is_same_person(it, twin))
    and other.people.all((id, _) => one.has_person(id))
    and one.departments.all(
      (id, it) => other.departments.get(id) is some(twin)
        and it.code == twin.code
        and it.name == twin.name
    )
    and other.departments.all((id, _) => one.has_department(id))
}

// What stops the change at `position` from being made at the earlier `place`, on the way to `end`.
fn obstacle_at(
  start: Company,
  staged: [Change],
  position: Size,
  place: Size,
  end: Company,
) -> Obstacle? {
  require place <= position < staged.size
  claim (result is none) == leads_to(start, moved_up(staged, position, place), end)
  claim result is not some(:unsound(_))

  leading = staged[..place] + [staged[position]]
  if change.applied(start, leading + staged[place..position] + staged[position + 1..])
      is some(reached) {
    return if is_same_company(reached, end) { none } else { :ends_elsewhere }
  }

  if change.applied(start, leading) is none { :needs_record } else { :transfers_leaver }
}

// The entry that's named is an earlier one. The change could go just after it, and nowhere before.
pub spec fn names_what_it_waits_for(
  holdup: Holdup,
  start: Company,
  staged: [Change],
  position: Int,
  end: Company,
) -> Bool {
  holdup.awaited is some(other)
    and 0 <= other < position
    and leads_to(start, moved_up(staged, position, other + 1), end)
    and every place in 0..=other { not leads_to(start, moved_up(staged, position, place), end) }
}

// It's none if the change at `position` can go first. Otherwise it gives the change just before the
// earliest place where it could go.
pub fn order_holdup(start: Company, staged: [Change], position: Size, end: Company) -> Holdup? {
  require position < staged.size
  proved require leads_to(start, staged, end)
  claim (result is none) == leads_to(start, moved_up(staged, position, 0), end)
  claim if result is some(holdup) {
    names_what_it_waits_for(holdup, start, staged, position, end)
  }

  var found: Holdup? = none
  for place in 0..position {
    invariant if found is some(holdup) {
      place > 0 and holdup.awaited == place - 1
    } else {
      place == 0
    }

    invariant every tried in 0..place {
      not leads_to(start, moved_up(staged, position, tried), end)
    }

    obstacle = obstacle_at(start, staged, position, place, end) else break
    found = Holdup { obstacle, awaited: place }
  }

  found
}

// The change at `position` was `refused` by itself. This gives the first other change that mends
// some of its problem. That may be a later one, since a group's entry moves when it's edited again.
pub fn problem_holdup(
  start: Company,
  staged: [Change],
  position: Size,
  refused: Refusal,
) -> Holdup {
  at_fault = parts_of(refused.problem, refused.company)
  var company = copy start
  for at, next in staged {
    change.apply(edit company, next)
    var joined = copy company
    if at < position { change.apply(edit joined, staged[position]) }
    if not parts_of(refused.problem, joined).has_all(at_fault) {
      return Holdup { obstacle: obstacle_for(refused), awaited: at }
    }
  }

  Holdup { obstacle: obstacle_for(refused), awaited: none }
}

// A change that fits can only name an unknown record in a rule, as its manager.
fn obstacle_for(refused: Refusal) -> Obstacle {
  if refused.problem == :unknown_record { :needs_record } else { :unsound(refused) }
}

// The ids that make up a problem, as far as this company has it. It may have other problems too.
fn parts_of(problem: Problem, company: Company) -> Set<Int> {
  (source, all) = (company.directory, company.groups)
  Set.of(match problem {
    :cycle(path) => still_linked(path, (id, next) => needs_of(all, id).has(next))
    :needs_missing_group(id) => needs_of(all, id).filter(need => not all.has(need))
    :reporting_loop(path) => still_linked(path, (id, next) => source.people[id].manager == next)
    :reports_to_leaver(reports) => reports.filter(
      id => source.people[id].manager is some(manager) and source.has_leaver(manager)
    )
    :code_taken(code) => source.departments.filter((_, it) => it.code == code).keys()
    :name_taken(name) =>
      all.filter((_, it) => lookalikes.key_of(it.name) == lookalikes.key_of(name)).keys()
    :unknown_record =>
      all.values().flat_map(it => it.rule.managers()).filter(id => not source.has_person(id))
    :number_taken(_) | :empty_rule(_) => []  // A change that has one of these is never staged.
  })
}

fn needs_of(all: Groups, id: GroupId) -> List<GroupId> {
  if all.get(id) is some(group) { group.rule.dependencies() } else { [] }
}

fn still_linked(ring: [Int], is_linked: fn(Int, Int) -> Bool) -> List<Int> {
  var linked = List<Int>()
  for at, id in ring {
    if is_linked(id, ring[(at + 1) % ring.size]) { linked.push(id) }
  }

  linked
}
