// Why someone joins or leaves a group: what changed, and the chain of groups that it passed
// through.
import ./blame
import ./directory { DepartmentId, PersonId }
import ./groups { GroupId }
import ./job { Field }
import ./movement { Movement }
import ./roster { Roster }

pub type Cause =
  | recoded(from: Text, to: Text)  // Their old department, or their new one, has a new code.
  | detail(field: Field, from: Text, to: Text)
  // `who` is the person or someone above them, and the move took them into or out of `top`'s line.
  | new_manager(who: PersonId, top: PersonId, is_under: Bool)
  | rule_edited
  | group_created
  | group_deleted

pub data Step { group: GroupId, is_arrival: Bool }

// The cause brings about the first step, and each step brings about the next.
pub data Chain { cause: Cause, steps: List<Step> }

// People who make the same move for the same reasons.
pub data Cohort { is_arrival: Bool, chains: List<Chain>, people: List<PersonId> }

// Departures come first, since those are what lock people out.
pub fn cohorts(was: Roster, now: Roster, movement: Movement) -> List<Cohort> {
  var found = Map<(Bool, List<Chain>), List<PersonId>>()
  for person in movement.departures.keys() + movement.arrivals.keys() {
    chains = explain(was, now, person, movement.group)
    found.get_or_insert((movement.arrivals.has(person), chains), []).push(person)
  }

  found.map(((is_arrival, chains), people) => Cohort { is_arrival, chains, people })
}

// Works back from the group through those that its rule names, or named before an edit. There can
// be very many routes from one cause, so only the shortest is given.
pub fn explain(was: Roster, now: Roster, person: PersonId, group: GroupId) -> List<Chain> {
  require was.is_member(person, group) != now.is_member(person, group)

  var chains = List<Chain>(), seen = Set.of([group]), routes = Deque<List<Step>>()
  routes.push_back([Step { group, is_arrival: now.is_member(person, group) }])
  while routes.pop_front() is some(steps) {
    reasons = find_reasons(was, now, person, steps[0].group)
    for cause in reasons.causes { chains.push(Chain { cause, steps }) }
    for earlier in reasons.groups {
      step = Step { group: earlier, is_arrival: now.is_member(person, earlier) }
      if seen.add(earlier) { routes.push_back([step] + steps) }
    }
  }

  chains
}

// What bears directly on one move: changes, and the person's moves in other groups.
data Reasons { causes: Set<Cause> = Set(), groups: List<GroupId> = [] }

fn find_reasons(was: Roster, now: Roster, person: PersonId, group: GroupId) -> Reasons {
  if not was.company.groups.has(group) { return Reasons { causes: Set.of([Cause.group_created]) } }
  if not now.company.groups.has(group) { return Reasons { causes: Set.of([Cause.group_deleted]) } }

  var reasons = Reasons {}
  for factor in blame.find(was, now, person, group) {
    match factor {
      :rule_edit => reasons.causes.add(:rule_edited)
      :transfer => reasons.causes.add(transfer_cause(was, now, person))
      :recode(id) => reasons.causes.add(:recoded(code_of(was, id), code_of(now, id)))
      :job(field) => reasons.causes.add(detail_cause(was, now, person, field))
      :line(top) => reasons.causes.extend(line_causes(was, now, person, top))
      :group(other) => reasons.groups.push(other)
    }
  }

  reasons
}

fn code_of(roster: Roster, id: DepartmentId) -> Str {
  roster.company.directory.departments[id].code
}

// If their new department has taken the old one's code, the old one goes by the code that it has
// now.
fn transfer_cause(was: Roster, now: Roster, person: PersonId) -> Cause {
  left = was.person(person).department
  to = code_of(now, now.person(person).department)
  :detail(:department, code_of(if code_of(was, left) == to { now } else { was }, left), to)
}

fn detail_cause(was: Roster, now: Roster, person: PersonId, field: Field) -> Cause {
  (before, after) = (was.profiles[person].facts, now.profiles[person].facts)
  :detail(field, before.detail(field), after.detail(field))
}

// Goes up the new line for as long as people have crossed into or out of `top`'s, and picks out
// those who did so by getting a new manager.
fn line_causes(was: Roster, now: Roster, person: PersonId, top: PersonId) -> List<Cause> {
  var causes = List<Cause>()
  for who in [person] + now.profiles[person].facts.managers {
    is_under = now.profiles[who].facts.managers.has(top)
    if is_under == was.profiles[who].facts.managers.has(top) { break }
    if was.person(who).manager != now.person(who).manager {
      causes.push(:new_manager(who, top, is_under))
    }
  }

  causes
}
