// Why someone joins or leaves a group: what changed, and the chain of groups that it passed
// through.
import ./directory { PersonId }
import ./groups { Clause, GroupId, Rule }
import ./job { Field }
import ./movement { Movement }
import ./roster { Profile, Roster }

pub type Cause =
  | recoded(from: Text, to: Text)  // Their department is the same, but its code isn't.
  | detail(field: Field, from: Text, to: Text)
  // `who` is the person or someone above them, and the move took them into or out of `top`'s line.
  | new_manager(who: PersonId, top: PersonId, is_under: Bool)
  | rule_edited
  | group_created
  | group_deleted

pub data Step { group: GroupId, is_arrival: Bool }

// The cause brings about the first step, and each step brings about the next.
pub data Chain { cause: Cause, steps: List<Step> }

// People who make the same move for the same reasons.
pub data Cohort { is_arrival: Bool, chains: List<Chain>, people: List<PersonId> }

// Departures come first, since those are what lock people out.
pub fn cohorts(was: Roster, now: Roster, movement: Movement) -> List<Cohort> {
  var found = Map<(Bool, List<Chain>), List<PersonId>>()
  for person in movement.departures.keys() + movement.arrivals.keys() {
    chains = explain(was, now, person, movement.group)
    found.get_or_insert((movement.arrivals.has(person), chains), []).push(person)
  }

  found.map(((is_arrival, chains), people) => Cohort { is_arrival, chains, people })
}

// Works back from the group through those that its rule names. There can be very many routes from
// one cause, so only the shortest is given.
pub fn explain(was: Roster, now: Roster, person: PersonId, group: GroupId) -> List<Chain> {
  require was.is_member(person, group) != now.is_member(person, group)

  var chains = List<Chain>(), seen = Set.of([group]), routes = Deque<List<Step>>()
  routes.push_back([Step { group, is_arrival: now.is_member(person, group) }])
  while routes.pop_front() is some(steps) {
    reasons = find_reasons(was, now, person, steps[0].group)
    for cause in reasons.causes { chains.push(Chain { cause, steps }) }
    for earlier in reasons.groups {
      step = Step { group: earlier, is_arrival: now.is_member(person, earlier) }
      if seen.add(earlier) { routes.push_back([step] + steps) }
    }
  }

  chains
}

// What bears directly on one move: changes, and the person's moves in other groups.
data Reasons { causes: Set<Cause> = Set(), groups: List<GroupId> = [] }

fn find_reasons(was: Roster, now: Roster, person: PersonId, group: GroupId) -> Reasons {
  some(old_group) = was.company.groups.get(group)
    else return Reasons { causes: Set.of([Cause.group_created]) }
  some(new_group) = now.company.groups.get(group)
    else return Reasons { causes: Set.of([Cause.group_deleted]) }
  before = was.profiles[person]
  after = now.profiles[person]
  turned = turned_clauses(old_group.rule, new_group.rule, before, after)

  var reasons = Reasons {}
  for clause in turned {
    match clause.condition {
      :detail(field, _) => reasons.causes.add(detail_cause(was, now, person, field))
      :under(top) => reasons.causes.extend(line_causes(was, now, person, top))
      :member_of(other) => reasons.groups.push(other)
    }
  }

  needed_the_edit = old_group.rule.admits(after.facts, after.groups) != after.groups.has(group)
  if needed_the_edit or turned.is_empty() { reasons.causes.add(:rule_edited) }
  reasons
}

// The new rule's clauses that have swung the way that the person moved.
fn turned_clauses(old_rule: Rule, new_rule: Rule, before: Profile, after: Profile) -> List<Clause> {
  spec was_in = old_rule.admits(before.facts, before.groups)

  // Every move has a reason: if the rule wasn't edited, one of its clauses has turned.
  claim if old_rule == new_rule and was_in != new_rule.admits(after.facts, after.groups) {
    not result.is_empty()
  }

  is_in = new_rule.admits(after.facts, after.groups)
  old_turns = old_rule.clauses.filter(clause => has_turned(clause, before, after, is_in))
  new_rule.clauses.filter(clause => {
    // A rule that follows a department to its new code still loses whoever transfers out, and
    // there it's the old code's clause that shows the turn.
    inherits_turn = clause.holds(after.facts, after.groups) == is_in
      and old_turns.any(earlier => is_same_detail(earlier, clause))
    inherits_turn or has_turned(clause, before, after, is_in)
  })
}

fn has_turned(clause: Clause, before: Profile, after: Profile, toward: Bool) -> Bool {
  clause.holds(before.facts, before.groups) != toward
    and clause.holds(after.facts, after.groups) == toward
}

fn is_same_detail(a: Clause, b: Clause) -> Bool {
  a.condition is :detail(first, _) and b.condition is :detail(second, _) and first == second
}

fn detail_cause(was: Roster, now: Roster, person: PersonId, field: Field) -> Cause {
  from = was.profiles[person].facts.detail(field)
  to = now.profiles[person].facts.detail(field)
  has_stayed = was.person(person).department == now.person(person).department
  if field == :department and has_stayed { :recoded(from, to) } else { :detail(field, from, to) }
}

// Goes up the new line for as long as people have crossed into or out of `top`'s, and picks out
// those who did so by getting a new manager.
fn line_causes(was: Roster, now: Roster, person: PersonId, top: PersonId) -> List<Cause> {
  var causes = List<Cause>()
  for who in [person] + now.profiles[person].facts.managers {
    is_under = now.profiles[who].facts.managers.has(top)
    if is_under == was.profiles[who].facts.managers.has(top) { break }
    if was.person(who).manager != now.person(who).manager {
      causes.push(:new_manager(who, top, is_under))
    }
  }

  causes
}
