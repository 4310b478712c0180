// Why someone joins or leaves a group: what changed, and the chain of groups that it passed
// through.
import graph
import ./blame
import ./directory { DepartmentId, PersonId }
import ./groups { GroupId }
import ./job { Field }
import ./movement { Movement }
import ./roster { Roster }

pub type Cause =
  | recoded(from: Text, to: Text)  // Their old department, or their new one, has a new code.
  | detail(field: Field, from: Text, to: Text)
  // `who` is the person, or is or was above them. The move took them into or out of `top`'s line.
  | new_manager(who: PersonId, top: PersonId, is_under: Bool)
  | rule_edited
  | group_created
  | group_deleted
  | hired
  | left

pub data Step { group: GroupId, is_arrival: Bool }

// The cause brings about the first step, and each step brings about the next.
pub data Chain { cause: Cause, steps: List<Step> }

// People who make the same move for the same reasons.
pub data Cohort { is_arrival: Bool, chains: List<Chain>, people: List<PersonId> }

// Departures come first, since those are what lock people out.
pub fn cohorts(was: Roster, now: Roster, movement: Movement) -> List<Cohort> {
  // The preview lists everyone who moves and nobody else, each as going the right way.
  claim every cohort in result {
    every person in cohort.people {
      if cohort.is_arrival {
        movement.arrivals.has(person)
      } else {
        movement.departures.has(person)
      }
    }
  }

  claim every person: PersonId {
    if movement.arrivals.has(person) or movement.departures.has(person) {
      any cohort in result { cohort.people.has(person) }
    }
  }

  var found = Map<(Bool, List<Chain>), List<PersonId>>()
  movers = movement.departures.keys() + movement.arrivals.keys()
  for at, person in movers {
    invariant every key, people in found {
      every other in people {
        if key.0 { movement.arrivals.has(other) } else { movement.departures.has(other) }
      }
    }

    invariant every done in movers[..at] {
      any _, people in found { people.has(done) }
    }

    chains = explain(was, now, person, movement.group)
    found.get_or_insert((movement.arrivals.has(person), chains), []).push(person)
  }

  found.map(((is_arrival, chains), people) => Cohort { is_arrival, chains, people })
}

// Works back from the group through those that its rule names, or named before an edit. There can
// be very many routes from one cause, so only the shortest is given.
pub fn explain(was: Roster, now: Roster, person: PersonId, group: GroupId) -> List<Chain> {
  require was.is_member(person, group) != now.is_member(person, group)

  // Being hired, or leaving, is the only cause given for those moves.
  claim if not was.is_on_staff(person) { result is [only] and only.cause == :hired }
  claim if not now.is_on_staff(person) { result is [only] and only.cause == :left }

  last = Step { group, is_arrival: now.is_member(person, group) }
  if not was.is_on_staff(person) { return [Chain { cause: :hired, steps: [last] }] }
  if not now.is_on_staff(person) { return [Chain { cause: :left, steps: [last] }] }

  var chains = List<Chain>(), seen = Set.of([group]), routes = Deque<List<Step>>()
  routes.push_back([last])
  while routes.pop_front() is some(steps) {
    reasons = find_reasons(was, now, person, steps[0].group)
    for cause in reasons.causes { chains.push(Chain { cause, steps }) }
    for earlier in reasons.groups {
      step = Step { group: earlier, is_arrival: now.is_member(person, earlier) }
      if seen.add(earlier) { routes.push_back([step] + steps) }
    }
  }

  chains
}

// What bears directly on one move: changes, and the person's moves in other groups.
data Reasons { causes: Set<Cause> = Set(), groups: List<GroupId> = [] }

fn find_reasons(was: Roster, now: Roster, person: PersonId, group: GroupId) -> Reasons {
  if not was.company.groups.has(group) { return Reasons { causes: Set.of([Cause.group_created]) } }
  if not now.company.groups.has(group) { return Reasons { causes: Set.of([Cause.group_deleted]) } }

  var reasons = Reasons {}
  for factor in blame.find(was, now, person, group) {
    match factor {
      :rule_edit => reasons.causes.add(:rule_edited)
      :transfer => reasons.causes.add(transfer_cause(was, now, person))
      :recode(id) => reasons.causes.add(:recoded(code_of(was, id), code_of(now, id)))
      :job(field) => reasons.causes.add(detail_cause(was, now, person, field))
      :line(top) => reasons.causes.extend(line_causes(was, now, person, top))
      :group(other) => reasons.groups.push(other)
    }
  }

  reasons
}

fn code_of(roster: Roster, id: DepartmentId) -> Str {
  roster.company.directory.departments[id].code
}

// If their new department has taken the old one's code, the old one goes by the code that it has
// now.
fn transfer_cause(was: Roster, now: Roster, person: PersonId) -> Cause {
  left = was.person(person).department
  to = code_of(now, now.person(person).department)
  :detail(:department, code_of(if code_of(was, left) == to { now } else { was }, left), to)
}

fn detail_cause(was: Roster, now: Roster, person: PersonId, field: Field) -> Cause {
  (before, after) = (was.profiles[person].facts, now.profiles[person].facts)
  :detail(field, before.detail(field), after.detail(field))
}

// Goes up both the old line and the new one, for as long as people have crossed into or out of
// `top`'s, and picks out those whose new manager took them across.
fn line_causes(was: Roster, now: Roster, person: PersonId, top: PersonId) -> List<Cause> {
  crossing = Crossing { was, now, top, is_under: now.profiles[person].facts.managers.has(top) }
  graph
    .reachable([person], who => crossing.managers_to_follow(who))
    .filter(who => crossing.is_own_doing(who))
    .map(who => Cause.new_manager(who, top, crossing.is_under))
}

// A move into `top`'s line, or out of it.
data Crossing { was: read Roster, now: read Roster, top: PersonId, is_under: Bool }

// A hire has no old place in a line and a leaver has no new one, so neither makes a crossing. The
// lines run straight through them to the next manager.
fn Crossing.line(self, roster: Roster, who: PersonId) -> List<PersonId> {
  roster.profiles[who].facts.managers.filter(id => @is_stop(id))
}

fn Crossing.manager(self, roster: Roster, who: PersonId) -> PersonId? {
  roster.profiles[who].facts.managers.first_where(id => @is_stop(id))
}

fn Crossing.is_stop(self, id: PersonId) -> Bool {
  id == @top or (@was.is_on_staff(id) and @now.is_on_staff(id))
}

fn Crossing.is_made_by(self, who: PersonId) -> Bool {
  who != @top
    and @now.profiles[who].facts.managers.has(@top) == @is_under
    and @was.profiles[who].facts.managers.has(@top) != @is_under
}

fn Crossing.managers_to_follow(self, who: PersonId) -> List<PersonId> {
  if not @is_made_by(who) { return [] }
  old_manager = if @is_own_doing(who) { @manager(@was, who) } else { none }
  [@manager(@now, who), old_manager].filter_map(it => it)
}

// Changing teams under a director who crosses isn't what takes someone across. So their old manager
// has to lead back to where they were, without passing anyone whom they now cross along with.
fn Crossing.is_own_doing(self, who: PersonId) -> Bool {
  if not @is_made_by(who) { return false }
  old_manager = @manager(@was, who)
  if old_manager == @manager(@now, who) { return false }
  above = @line(@now, who)
  new_line = [who] + above[..above.find_where(id => not @is_made_by(id)) else above.size]
  reached = graph.reachable([old_manager], next => match next {
    some(id) if @is_made_by(id) and not new_line.has(id) => [@manager(@was, id), @manager(@now, id)]
    else => []
  })

  reached.any(next => @puts_under(next) != @is_under)
}

// Whether someone who reported to this manager now would be under `top`.
fn Crossing.puts_under(self, manager: PersonId?) -> Bool {
  id = manager else return false
  id == @top or @now.profiles[id].facts.managers.has(@top)
}
