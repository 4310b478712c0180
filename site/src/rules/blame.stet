// Which changes are to blame when someone joins or leaves one group.
//
// A set of changes undoes the move if it wouldn't happen with just those taken back. A change is to
// blame if it's in such a set that has nothing to spare. So if either of two changes would do, or
// if it takes both, both are blamed, and one that makes no difference isn't.
import ./directory { DepartmentId, PersonId }
import ./groups { Clause, GroupId, Rule }
import ./job { Field }
import ./roster { Profile, Roster }

// One thing that may have changed, and that can be taken back by itself.
pub type Factor =
  | rule_edit
  | transfer  // They're in another department.
  | recode(DepartmentId)
  | job(Field)
  | line(top: PersonId)  // They've come under this manager, or out from under them.
  | group(GroupId)       // They've joined this other group, or left it.

// A department's code, and what would have to be taken back for it to be as it was.
data Code { was: Str, now: Str, factor: Factor }

// All that bears on one person's place in one group. They go `from` one department `to` another,
// which is usually the same.
type Case {
  old_rule: read Rule,
  new_rule: read Rule,
  before: read Profile,
  after: read Profile,
  was_in: Bool,
  is_transferred: Bool,
  from: Code,
  to: Code,
}
  claim @is_transferred or @from == @to
  claim every code in [@from, @to] {
    code.factor is :recode(_) or (code.factor == :rule_edit and @old_rule != @new_rule)
  }
  // The two ends of a case are the accepted company and the previewed one.
  claim @from.was == @before.facts.department_code and @to.now == @after.facts.department_code
  claim @was_in == @old_rule.admits(@before.facts, @before.groups)

// An edit is listed last.
pub fn find(was: Roster, now: Roster, person: PersonId, group: GroupId) -> List<Factor> {
  require was.is_on_staff(person) and now.is_on_staff(person)

  // Every move has a reason.
  claim if was.is_member(person, group) != now.is_member(person, group) { not result.is_empty() }

  // Nothing that's to blame is left out, and nothing else is blamed.
  claim if Case.of(was, now, person, group) returns case {
    every factor: Factor { result.has(factor) == case.is_to_blame(factor) }
  }

  case = Case.of(was, now, person, group)
  case.blamed().sorted_by(factor => factor == :rule_edit)
}

spec fn Case.is_to_blame(self, factor: Factor) -> Bool {
  any undone: List<Factor> { undone.has(factor) and @is_least_undoing(undone) }
}

spec fn Case.is_least_undoing(self, undone: [Factor]) -> Bool {
  @is_undone_by(undone) and every other: List<Factor> {
    if @is_undone_by(other) and is_within(other, undone) { is_within(undone, other) }
  }
}

fn Case.of(was: Roster, now: Roster, person: PersonId, group: GroupId) -> Case {
  require was.is_on_staff(person) and now.is_on_staff(person)
  claim result.is_undone_by([]) == (was.is_member(person, group) == now.is_member(person, group))

  (from, to) = (was.person(person).department, now.person(person).department)
  (before, after) = (was.profiles[person], now.profiles[person])
  prove groups.is_settled(was.company.groups, before.facts, before.groups)
  prove groups.is_settled(now.company.groups, after.facts, after.groups)
  prove after.facts.department_code == now.company.directory.departments[to].code
  Case {
    old_rule: was.company.groups[group].rule,
    new_rule: now.company.groups[group].rule,
    before,
    after,
    was_in: was.is_member(person, group),
    is_transferred: from != to,
    from: Code.of(was, now, from, group),
    to: Code.of(was, now, to, group),
  }
}

// Once a rule has followed a department to its new code, that code is part of the edit. Otherwise
// it would be blamed for each move that the rest of the edit causes. It hasn't followed while a
// clause is left that the new code would turn just as it turned the old rule.
fn Code.of(was: Roster, now: Roster, id: DepartmentId, group: GroupId) -> Code {
  claim result.now == now.company.directory.departments[id].code
  claim result.was == (was.company.directory.departments.get(id)?.code else result.now)
  claim result.factor == :recode(id)
    or (result.factor == :rule_edit
      and was.company.groups[group].rule != now.company.groups[group].rule)

  // A new department has no earlier code to go back to.
  new_code: Str = now.company.directory.departments[id].code
  old_code: Str = if was.company.directory.departments.get(id) is some(it) {
    it.code
  } else {
    new_code
  }

  (old_rule, new_rule) = (was.company.groups[group].rule, now.company.groups[group].rule)
  is_followed = old_code != new_code
    and [false, true].any(
      is_negated => asks_for(old_rule, old_code, is_negated)
        and not asks_for(old_rule, new_code, is_negated)
        and asks_for(new_rule, new_code, is_negated)
        and not singles_out(new_rule, old_code, new_code, is_negated)
        and not singles_out(new_rule, new_code, old_code, not is_negated)
    )
  Code { was: old_code, now: new_code, factor: if is_followed { :rule_edit } else { :recode(id) } }
}

fn asks_for(rule: Rule, code: Str, is_negated: Bool) -> Bool {
  rule.clauses.any(
    clause => clause.is_negated == is_negated
      and clause.condition is :detail(:department, codes)
      and codes.has(code)
  )
}

fn singles_out(rule: Rule, code: Str, other: Str, is_negated: Bool) -> Bool {
  rule.clauses.any(
    clause => clause.is_negated == is_negated
      and clause.condition is :detail(:department, codes)
      and codes.has(code)
      and not codes.has(other)
  )
}

fn Case.rule(self, undone: [Factor]) -> read Rule {
  if undone.has(:rule_edit) { @old_rule } else { @new_rule }
}

fn Case.code(self, undone: [Factor]) -> Str {
  code = if undone.has(:transfer) { @from } else { @to }
  if undone.has(code.factor) { code.was } else { code.now }
}

// It's none for a clause about the department, which several factors bear on.
fn factor_of(clause: Clause) -> Factor? {
  match clause.condition {
    :detail(:department, _) => none
    :detail(field, _) => :job(field)
    :under(top) => :line(top)
    :member_of(other) => :group(other)
  }
}

fn Case.holds(self, clause: Clause, undone: [Factor]) -> Bool {
  if clause.condition is :detail(:department, codes) {
    return codes.has(@code(undone)) != clause.is_negated
  }

  profile = if factor_of(clause) is some(factor) and undone.has(factor) { @before } else { @after }
  clause.holds(profile.facts, profile.groups)
}

fn Case.is_undone_by(self, undone: [Factor]) -> Bool {
  rule = @rule(undone)
  @was_in == match rule.mode {
    :all => rule.clauses.all(clause => @holds(clause, undone))
    :any => rule.clauses.any(clause => @holds(clause, undone))
  }
}

fn is_within(part: [Factor], whole: [Factor]) -> Bool { part.all(factor => whole.has(factor)) }

fn Case.blamed(self) -> List<Factor> {
  claim every factor: Factor { result.has(factor) == @is_to_blame(factor) }
  claim @is_undone_by([]) or not result.is_empty()

  all = @undoings()
  ways = least_of(all)

  // Any set that undoes the move has one of these within it, so these are just the least ones.
  prove every way in ways { @is_least_undoing(way) } by {
    prove every other: List<Factor> {
      if @is_undone_by(other) and is_within(other, way) { is_within(way, other) }
    } by {
      prove any found in all { is_within(found, other) }
      prove any kept in ways { is_within(kept, other) }
    }
  }

  prove every undone: List<Factor> {
    if @is_least_undoing(undone) {
      any way in ways { is_within(undone, way) }
    }
  } by {
    prove any found in all { is_within(found, undone) }
    prove any kept in ways { is_within(kept, undone) }
  }

  // This names a factor that's in the result.
  prove if not ways[0].is_empty() { ways[0].has(ways[0][0]) }
  union_of(ways)
}

fn union_of(sets: [List<Factor>]) -> List<Factor> {
  claim every factor: Factor {
    result.has(factor) == any set in sets { set.has(factor) }
  }

  var found = Set<Factor>()
  for at, set in sets {
    invariant every factor: Factor {
      found.has(factor) == any done in sets[..at] { done.has(factor) }
    }

    found.extend(set)
  }

  found.keys()
}

// Drops each set that has another within it.
fn least_of(sets: [List<Factor>]) -> List<List<Factor>> {
  claim every kept in result { sets.has(kept) }
  claim every set in sets {
    any kept in result { is_within(kept, set) }
  }

  claim every a in result {
    every b in result {
      if is_within(a, b) { is_within(b, a) }
    }
  }

  var least = List<List<Factor>>()
  for set in sets {
    if least.any(kept => is_within(kept, set)) { continue }
    least.retain(kept => not is_within(set, kept))
    least.push(set)
  }

  least
}

fn Case.undoings(self) -> List<List<Factor>> {
  claim not result.is_empty()
  claim every way in result { @is_undone_by(way) }
  claim every undone: List<Factor> {
    if @is_undone_by(undone) {
      any way in result { is_within(way, undone) }
    }
  }

  var ways = List<List<Factor>>()
  bases = @bases()

  // One base takes back all three, and from there the old company is always within reach.
  prove any base in bases { @agrees(base, [:rule_edit, :transfer, @from.factor]) }
  prove any base in bases { @is_as_accepted(base) }
  for at, base in bases {
    invariant every undone: List<Factor> {
      every done in bases[..at] {
        if @is_undone_by(undone) and is_within(done, undone) and @agrees(done, undone) {
          any way in ways { is_within(way, undone) }
        }
      }
    }

    ways.extend(@undoings_from(base))
  }

  ways
}

// Two sets agree if they lead to the same rule and the same code.
spec fn Case.agrees(self, a: [Factor], b: [Factor]) -> Bool {
  @rule(a) == @rule(b) and @code(a) == @code(b)
}

spec fn Case.is_as_accepted(self, base: [Factor]) -> Bool {
  @rule(base) == @old_rule and @code(base) == @from.was
}

spec fn is_base(factors: [Factor]) -> Bool {
  every factor in factors { factor is :rule_edit | :transfer | :recode(_) }
}

// Trying every set could take forever. But only a transfer, a new code and the edit affect each
// other, so each choice of those is a base, and the rest is worked out from there.
fn Case.bases(self) -> List<List<Factor>> {
  claim every base in result { is_base(base) }
  claim every undone: List<Factor> {
    any base in result { is_within(base, undone) and @agrees(base, undone) }
  }

  var bases = List<List<Factor>>()
  for transfer in choices(:transfer, @is_transferred) {
    code = if transfer.is_empty() { @to } else { @from }
    for recode in choices(code.factor, code.was != code.now) {
      for rule_edit in choices(:rule_edit, @old_rule != @new_rule) {
        bases.push(transfer + recode + rule_edit)
      }
    }
  }

  bases
}

fn choices(factor: Factor, has_changed: Bool) -> List<List<Factor>> {
  if has_changed { [[], [factor]] } else { [[]] }
}

// What's left is a plain "all" or "any", which needs either every turned clause back, or any one.
fn Case.undoings_from(self, base: [Factor]) -> List<List<Factor>> {
  proved require is_base(base)
  claim if @is_as_accepted(base) { not result.is_empty() }
  claim every way in result { @is_undone_by(way) }
  claim every undone: List<Factor> {
    if @is_undone_by(undone) and is_within(base, undone) and @agrees(base, undone) {
      any way in result { is_within(way, undone) }
    }
  }

  if @is_undone_by(base) { return [base] }
  turned = @turned(@rule(base))
  if (@rule(base).mode == :all) == @was_in {
    way = base + turned[..]
    prove every undone: List<Factor> {
      if @is_undone_by(undone) and @agrees(base, undone) {
        is_within(turned, undone) and @is_undone_by(way)
      }
    } by {
      takes_every_turn(self, base, turned, way, undone)
    }

    prove if @is_as_accepted(base) { @is_undone_by(way) } by {
      prove every factor in turned { factor is :job(_) | :line(_) | :group(_) }
      prove @agrees(base, way)
      prove every clause in @old_rule.clauses {
        clause.holds(@before.facts, @before.groups) == @was_in
      }

      prove every clause in @old_rule.clauses { @holds(clause, way) == @was_in }
    }

    return if @is_undone_by(way) { [way] } else { [] }
  }

  prove every undone: List<Factor> {
    if @is_undone_by(undone) and @agrees(base, undone) {
      any factor in turned { undone.has(factor) }
    }
  } by {
    takes_some_turn(self, base, turned, undone)
  }

  prove if @is_as_accepted(base) { not turned.is_empty() } by {
    prove any clause in @old_rule.clauses { clause.holds(@before.facts, @before.groups) == @was_in }
    prove any clause in @old_rule.clauses {
      @has_turned(clause) and factor_of(clause) is some(factor) and turned.has(factor)
    }
  }

  var ways = List<List<Factor>>()
  for at, factor in turned {
    invariant every done in turned[..at] {
      any way in ways {
        every other in way { base.has(other) or other == done }
      }
    }

    way = base + [factor]
    proof any_turn_will_do(self, base, turned, factor, way)
    ways.push(way)
  }

  ways
}

spec fn Case.are_turned(self, rule: Rule, factors: [Factor]) -> Bool {
  every factor: Factor {
    factors.has(factor)
      == any clause in rule.clauses { @has_turned(clause) and factor_of(clause) == factor }
  }
}

fn Case.turned(self, rule: Rule) -> List<Factor> {
  claim @are_turned(rule, result)

  var factors = List<Factor>()
  for clause in rule.clauses {
    if @has_turned(clause) and factor_of(clause) is some(factor) { factors.push(factor) }
  }

  factors
}

proof fn takes_every_turn(
  case: Case,
  base: [Factor],
  turned: [Factor],
  way: [Factor],
  undone: [Factor],
) {
  require is_base(base) and case.are_turned(case.rule(base), turned) and way == base + turned
  require (case.rule(base).mode == :all) == case.was_in
  require case.is_undone_by(undone) and case.agrees(base, undone)
  claim is_within(turned, undone) and case.is_undone_by(way)

  prove every factor in turned { factor is :job(_) | :line(_) | :group(_) }
  prove every clause in case.rule(base).clauses { case.holds(clause, way) == case.was_in }
}

proof fn takes_some_turn(case: Case, base: [Factor], turned: [Factor], undone: [Factor]) {
  require is_base(base) and case.are_turned(case.rule(base), turned)
  require (case.rule(base).mode == :all) != case.was_in and not case.is_undone_by(base)
  require case.is_undone_by(undone) and case.agrees(base, undone)
  claim any factor in turned { undone.has(factor) }

  prove every clause in case.rule(base).clauses { case.holds(clause, base) != case.was_in }
}

proof fn any_turn_will_do(
  case: Case,
  base: [Factor],
  turned: [Factor],
  factor: Factor,
  way: [Factor],
) {
  require case.are_turned(case.rule(base), turned) and turned.has(factor) and way == base + [factor]
  require (case.rule(base).mode == :all) != case.was_in
  claim case.is_undone_by(way)
}

fn Case.has_turned(self, clause: Clause) -> Bool {
  clause.holds(@before.facts, @before.groups) == @was_in
    and clause.holds(@after.facts, @after.groups) != @was_in
}
