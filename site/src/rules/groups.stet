// What a group's rule says, and whom it admits.
import ./directory { Facts, PersonId }
import ./job { Field }
import ./ordering { Needs }

pub type GroupId = Int

pub type Condition =
  | detail(field: Field, values: List<Text>)  // The detail has one of these values.
  | under(PersonId)                           // They're below this manager, at any depth.
  | member_of(GroupId)

pub data Clause { condition: Condition, is_negated: Bool = false }
pub type Mode = all | any
pub data Rule { mode: Mode, clauses: List<Clause> }
pub data Group { name: Text, grants: Text = "", rule: Rule }
pub type Groups = Map<GroupId, Group>

// `held` is the groups that the person is in.
pub fn Clause.holds(self, facts: Facts, held: Set<GroupId>) -> Bool {
  is_met = match @condition {
    :detail(field, values) => values.has(facts.detail(field))
    :under(manager) => facts.managers.has(manager)
    :member_of(group) => held.has(group)
  }

  is_met != @is_negated
}

pub fn Rule.admits(self, facts: Facts, held: Set<GroupId>) -> Bool {
  match @mode {
    :all => @clauses.all(clause => clause.holds(facts, held))
    :any => @clauses.any(clause => clause.holds(facts, held))
  }
}

// The groups that this rule names, whether it asks for membership or for absence.
pub fn Rule.dependencies(self) -> List<GroupId> {
  claim every id: GroupId {
    result.has(id) == any clause in @clauses { clause.condition == :member_of(id) }
  }

  var found = List<GroupId>()
  for clause in @clauses {
    if clause.condition is :member_of(id) and not found.has(id) { found.push(id) }
  }

  found
}

pub fn Rule.managers(self) -> List<PersonId> {
  claim every id: PersonId {
    result.has(id) == any clause in @clauses { clause.condition == :under(id) }
  }

  @clauses.filter_map(clause => if clause.condition is :under(manager) { manager } else { none })
}

pub fn needs_of(groups: Groups) -> Needs {
  claim every id: GroupId { result.has(id) == groups.has(id) }
  claim every id, group in groups { result[id] == group.rule.dependencies() }

  var needs = Map<Int, List<Int>>()
  for id, group in groups { needs[id] = group.rule.dependencies() }
  needs
}

// Lists each group once, after every group that its rule names.
pub fn evaluation_order(groups: Groups) -> List<GroupId> fails ordering.Tangle {
  claim if succeeds { is_evaluation_order(groups, result) }
  claim if fails tangle { ordering.is_real(needs_of(groups), tangle) }

  ordering.dependency_order(needs_of(groups))
}

pub spec fn is_evaluation_order(groups: Groups, order: [GroupId]) -> Bool {
  (every id, _ in groups { order.has(id) }) and every at, id in order {
    groups.has(id)
      and not order[..at].has(id)
      and every need in groups[id].rule.dependencies() { order[..at].has(need) }
  }
}

// Someone is in a group exactly when its rule admits them, given all the other groups they're in.
pub spec fn is_settled(groups: Groups, facts: Facts, held: Set<GroupId>) -> Bool {
  (every id in held { groups.has(id) })
    and every id, group in groups { held.has(id) == group.rule.admits(facts, held) }
}

// Finds the groups that one person is in.
pub fn evaluate(groups: Groups, order: [GroupId], facts: Facts) -> Set<GroupId> {
  proved require is_evaluation_order(groups, order)
  claim is_settled(groups, facts, result)

  var held = Set<GroupId>()
  for at, id in order {
    invariant every other in held { order[..at].has(other) }
    invariant every done in order[..at] { held.has(done) == groups[done].rule.admits(facts, held) }

    if groups[id].rule.admits(facts, held) { held.add(id) }
  }

  held
}
