// Why someone joins or leaves a group: what changed, and the chain of groups that it passed
// through.
import ./blame
import ./crossing { MoversOf }
import ./directory { DepartmentId, PersonId }
import ./groups { GroupId }
import ./job { Field }
import ./movement { Movement }
import ./roster { Roster }

pub type Cause =
  | recoded(from: Text, to: Text)  // Their old department, or their new one, has a new code.
  | detail(field: Field, from: Text, to: Text)
  // `who` is the person, or is or was above them. The move took them into or out of `top`'s line.
  | new_manager(who: PersonId, top: PersonId, is_under: Bool)
  | rule_edited
  | group_created
  | group_deleted
  | hired
  | left

pub data Step { group: GroupId, is_arrival: Bool }

// The cause brings about the first step, and each step brings about the next.
pub data Chain { cause: Cause, steps: List<Step> }

// People who make the same move for the same reasons.
pub data Cohort { is_arrival: Bool, chains: List<Chain>, people: List<PersonId> }

// Who crosses each manager's line, for the managers that have been worked out so far.
type KnownCrossings = Map<PersonId, MoversOf>

// Departures come first, since those are what lock people out.
pub fn cohorts(was: Roster, now: Roster, movement: Movement) -> List<Cohort> {
  // The preview lists everyone who moves and nobody else, each as going the right way.
  claim every cohort in result {
    every person in cohort.people {
      if cohort.is_arrival {
        movement.arrivals.has(person)
      } else {
        movement.departures.has(person)
      }
    }
  }

  claim every person: PersonId {
    if movement.arrivals.has(person) or movement.departures.has(person) {
      any cohort in result { cohort.people.has(person) }
    }
  }

  var found = Map<(Bool, List<Chain>), List<PersonId>>(), known = Map<PersonId, MoversOf>()
  moving = movement.departures.keys() + movement.arrivals.keys()
  for at, person in moving {
    invariant every key, people in found {
      every other in people {
        if key.0 { movement.arrivals.has(other) } else { movement.departures.has(other) }
      }
    }

    invariant every done in moving[..at] {
      any _, people in found { people.has(done) }
    }

    chains = find_chains(was, now, person, movement.group, edit known)
    found.get_or_insert((movement.arrivals.has(person), chains), []).push(person)
  }

  found.map(((is_arrival, chains), people) => Cohort { is_arrival, chains, people })
}

// Being hired, or leaving, is the only cause given for those moves.
spec fn blames_just_hiring_or_leaving(
  chains: [Chain],
  was: Roster,
  now: Roster,
  person: PersonId,
) -> Bool {
  (if not was.is_on_staff(person) { chains is [only] and only.cause == :hired })
    and if not now.is_on_staff(person) { chains is [only] and only.cause == :left }
}

pub fn explain(was: Roster, now: Roster, person: PersonId, group: GroupId) -> List<Chain> {
  // The same claim on `find_chains` covers the preview, which doesn't come through here. This one
  // covers a person's sheet, and would catch `was` and `now` being swapped below.
  claim blames_just_hiring_or_leaving(result, was, now, person)

  var known = Map<PersonId, MoversOf>()
  find_chains(was, now, person, group, edit known)
}

// Works back from the group through those that its rule names, or named before an edit. There can
// be very many routes from one cause, so only the shortest is given.
fn find_chains(
  was: Roster,
  now: Roster,
  person: PersonId,
  group: GroupId,
  edit known: KnownCrossings,
) -> List<Chain> {
  require was.is_member(person, group) != now.is_member(person, group)
  claim blames_just_hiring_or_leaving(result, was, now, person)

  last = Step { group, is_arrival: now.is_member(person, group) }
  if not was.is_on_staff(person) { return [Chain { cause: :hired, steps: [last] }] }
  if not now.is_on_staff(person) { return [Chain { cause: :left, steps: [last] }] }

  var chains = List<Chain>(), seen = Set.of([group]), routes = Deque<List<Step>>()
  routes.push_back([last])
  while routes.pop_front() is some(steps) {
    reasons = find_reasons(was, now, person, steps[0].group, edit known)
    for cause in reasons.causes { chains.push(Chain { cause, steps }) }
    for earlier in reasons.groups {
      step = Step { group: earlier, is_arrival: now.is_member(person, earlier) }
      if seen.add(earlier) { routes.push_back([step] + steps) }
    }
  }

  chains
}

// What bears directly on one move: changes, and the person's moves in other groups.
data Reasons { causes: Set<Cause> = Set(), groups: List<GroupId> = [] }

fn find_reasons(
  was: Roster,
  now: Roster,
  person: PersonId,
  group: GroupId,
  edit known: KnownCrossings,
) -> Reasons {
  if not was.company.groups.has(group) { return Reasons { causes: Set.of([Cause.group_created]) } }
  if not now.company.groups.has(group) { return Reasons { causes: Set.of([Cause.group_deleted]) } }

  var reasons = Reasons {}
  for factor in blame.find(was, now, person, group) {
    match factor {
      :rule_edit => reasons.causes.add(:rule_edited)
      :transfer => reasons.causes.add(transfer_cause(was, now, person))
      :recode(id) => reasons.causes.add(:recoded(code_of(was, id), code_of(now, id)))
      :job(field) => reasons.causes.add(detail_cause(was, now, person, field))
      :line(top) => reasons.causes.extend(line_causes(was, now, person, top, edit known))
      :group(other) => reasons.groups.push(other)
    }
  }

  reasons
}

fn code_of(roster: Roster, id: DepartmentId) -> Str {
  roster.company.directory.departments[id].code
}

// If their new department has taken the old one's code, the old one goes by the code that it has
// now.
fn transfer_cause(was: Roster, now: Roster, person: PersonId) -> Cause {
  left = was.person(person).department
  to = code_of(now, now.person(person).department)
  :detail(:department, code_of(if code_of(was, left) == to { now } else { was }, left), to)
}

fn detail_cause(was: Roster, now: Roster, person: PersonId, field: Field) -> Cause {
  (before, after) = (was.profiles[person].facts, now.profiles[person].facts)
  :detail(field, before.detail(field), after.detail(field))
}

fn line_causes(
  was: Roster,
  now: Roster,
  person: PersonId,
  top: PersonId,
  edit known: KnownCrossings,
) -> List<Cause> {
  if not known.has(top) { known[top] = crossing.find_movers(was, now, top) }
  is_under = now.profiles[person].facts.managers.has(top)
  known[top][person].map(who => Cause.new_manager(who, top, is_under))
}
