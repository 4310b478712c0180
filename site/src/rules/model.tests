// Random reorganizations of the small company, checked against a slow and obvious model that shares
// no code with the rules.
import ./causes { Chain }
import ./change { Change, Transfer }
import ./fixtures { small_company }
import ./groups { Clause, Condition, Group, Rule }
import ./movement
import ./plan { Plan }
import ./roster { Company }

// There are few of each, so that steps often collide. Group 15 doesn't exist at first.
type Who = Int where 0 <= it <= 5
type Which = Int where 10 <= it <= 15
type Unit = Int where 0 <= it <= 2
type Code = hq | eng | sal | fresh
type Ask = code(Code) | in_berlin | under(Who) | member_of(Which)

type Action =
  | transfer(Who, Unit)
  | relocate(Who)
  | report(Who, Who)
  | recode(Unit, Code)
  | merge(Unit, Unit)
  | edit_rule(Which, groups.Mode, (Ask, Bool), (Ask, Bool)?)
  | delete(Which)
  | unstage(Unit)
  | accept

table code_text(code: Code) -> Str {
  :hq    => "HQ-1"
  :eng   => "ENG-1"
  :sal   => "SAL-1"
  :fresh => "NEW-1"
}

fn clause_for(ask: Ask, is_negated: Bool) -> Clause {
  condition: Condition = match ask {
    :code(code) => :detail(:department, [code_text(code)])
    :in_berlin => :detail(:office, ["Berlin"])
    :under(who) => :under(who)
    :member_of(which) => :member_of(which)
  }

  Clause { condition, is_negated }
}

fn change_for(action: Action) -> Change? {
  match action {
    :transfer(person, department) => :transfer(Transfer { person, department })
    :relocate(person) => :transfer(Transfer { person, office: :berlin })
    :report(person, manager) => :transfer(Transfer { person, manager })
    :recode(unit, code) => :recode(unit, code_text(code))
    :merge(from, into) => :merge(from, into)
    :edit_rule(which, mode, first, second) => {
      var clauses: List<Clause> = [clause_for(first.0, first.1)]
      if second is some((ask, is_negated)) { clauses.push(clause_for(ask, is_negated)) }
      :save_group(which, Group { name: "Group {which}", rule: Rule { mode, clauses } })
    }
    :delete(which) => :delete_group(which)
    :unstage(_) | :accept => none
  }
}

fn model_is_under(company: Company, person: Int, top: Int) -> Bool {
  manager = company.directory.people[person].manager else return false
  manager == top or model_is_under(company, manager, top)
}

fn model_is_member(company: Company, person: Int, id: Int) -> Bool {
  group = company.groups.get(id) else return false
  record = company.directory.people[person]
  passed = group.rule.clauses.count(
    clause => clause.is_negated != match clause.condition {
      :detail(:department, codes) =>
        codes.has(company.directory.departments[record.department].code)
      :detail(:office, offices) => offices.has(record.job.office.label)
      :detail(_, kinds) => kinds.has(record.job.employment.label)
      :under(top) => model_is_under(company, person, top)
      :member_of(other) => model_is_member(company, person, other)
    }
  )
  if group.rule.mode == :all { passed == group.rule.clauses.size } else { passed > 0 }
}

fn model_names(company: Company, id: Int, other: Int) -> Bool {
  group = company.groups.get(id) else return false
  group.rule.clauses.any(clause => clause.condition == :member_of(other))
}

fn model_reaches(company: Company, from: Int, to: Int, hops: Int) -> Bool {
  hops > 0
    and company.groups.any(
      (next, _) => model_names(company, from, next)
        and (next == to or model_reaches(company, next, to, hops - 1))
    )
}

// Every step is a real move that the next group's rule asks about, and the cause really happened.
fn check_chain(was: Company, now: Company, person: Int, chain: Chain) {
  for at, step in chain.steps {
    expect model_is_member(now, person, step.group) == step.is_arrival
    expect model_is_member(was, person, step.group) != step.is_arrival
    if at > 0 {
      expect model_names(now, step.group, chain.steps[at - 1].group)
    }
  }

  first = chain.steps[0].group
  (before, after) = (was.directory.people[person], now.directory.people[person])
  match chain.cause {
    :recoded(from, to) => expect from != to and before.department == after.department
    :detail(_, from, to) => expect from != to and before != after
    :new_manager(who, top, is_under) => {
      expect was.directory.people[who].manager != now.directory.people[who].manager
      expect who == person or model_is_under(now, person, who)
      expect model_is_under(now, person, top) == is_under
        and model_is_under(was, person, top) != is_under
    }
    :rule_edited => expect was.groups[first].rule != now.groups[first].rule
    :group_created => expect not was.groups.has(first)
    :group_deleted => expect not now.groups.has(first)
  }
}

fn check_preview(current: Plan) {
  (was, now) = (current.accepted.company, current.proposed.company)
  for id, moved in movement.compare(current.accepted, current.proposed) {
    for person in 0..6 {
      (was_in, is_in) = (model_is_member(was, person, id), model_is_member(now, person, id))
      expect moved.arrivals.has(person) == (is_in and not was_in)
      expect moved.departures.has(person) == (was_in and not is_in)
      if was_in == is_in { continue }
      chains = causes.explain(current.accepted, current.proposed, person, id)
      expect not chains.is_empty() and chains.all(chain => chain.steps.last()?.group == id)
      for chain in chains { check_chain(was, now, person, chain) }
    }
  }
}

fn check_staging(edit current: Plan, next: Change) {
  wanted = change.applied(current.proposed.company, [next])
  has_cycle = wanted.groups.any((id, _) => model_reaches(wanted, id, id, 6))
  current.stage([next]) catch refusal {
    match refusal.problem {
      :cycle(_) => expect has_cycle
      :needs_missing_group(id) =>
        expect wanted.groups[id].rule.dependencies().any(need => not wanted.groups.has(need))
      :reporting_loop(path) => expect model_is_under(wanted, path[0], path[0])
      :code_taken(code) => expect wanted.directory.departments.count(it => it.code == code) > 1
      :name_taken(_) | :unknown_record => expect false
    }

    return
  }

  expect not has_cycle and current.proposed.company == wanted
}

test "any reorganization is previewed and explained as the model says" (actions: List<Action>) {
  set_time_limit(120s)

  var current = Plan.of(small_company())
  for action in actions {
    if change_for(action) is some(next) { check_staging(edit current, next) }
    if action is :accept { current.accept() }
    if action is :unstage(position) and position < current.staged.size {
      current.unstage(position) catch _ { continue }
    }

    check_preview(current)
  }
}
