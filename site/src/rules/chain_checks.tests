// Checks the chains that explain a move against the model.
import ./causes { Cause, Chain }
import ./job { Field }
import ./model
import ./roster { Company }

pub fn check_chains(was: Company, now: Company, person: Int, group: Int, chains: [Chain]) {
  expect not chains.is_empty() and chains.all(chain => chain.steps.last()?.group == group)
  if not model.stays(was, now, person) {
    is_arrival = model.works_at(now, person)
    cause: Cause = if is_arrival { :hired } else { :left }
    expect chains == [Chain { cause, steps: [causes.Step { group, is_arrival }] }]
    return
  }

  for chain in chains { check_chain(was, now, person, chain) }
  given = chains.map(it => (it.cause, it.steps[0].group, Int(it.steps.size)))
  expected = expected_causes(was, now, person, group)
  expect Set.of(given).has_all(expected) and Set.of(given).size == given.size

  // A manager's move that took that manager across may be given though the person's own would do.
  expect given.all(it => expected.has(it) or it.0 is :new_manager(_, _, _))
}

// Every step is a real move that's a reason for the next.
fn check_chain(was: Company, now: Company, person: Int, chain: Chain) {
  for at, step in chain.steps {
    expect model.is_member(now, person, step.group) == step.is_arrival
    expect model.is_member(was, person, step.group) != step.is_arrival
    if at > 0 {
      expect model.reasons(was, now, person, step.group).has(:moved(chain.steps[at - 1].group))
    }
  }

  check_cause(was, now, person, chain.steps[0].group, chain.cause)
}

// The cause really happened, to this person, with just these values.
fn check_cause(was: Company, now: Company, person: Int, group: Int, cause: Cause) {
  (before, after) = (was.directory.people[person], now.directory.people[person])
  match cause {
    :recoded(from, to) => {
      expect from != to
        and [before.department, after.department].any(
          id => was.directory.departments.get(id)?.code == from and to == model.code_of(now, id)
        )
    }
    :detail(field, from, to) => {
      expect from != to and (field != :department or before.department != after.department)
      expect from == old_detail(was, now, person, field) and to == model.detail(now, person, field)
    }
    :new_manager(who, top, is_under) => {
      expect was.directory.people[who].manager != now.directory.people[who].manager
      expect model.reasons(was, now, person, group).has(:crossed(top))
      expect model.movers(was, now, who, top).has(who)
      expect model.is_under(now, who, top) == is_under
      expect model.is_linked(was, now, person, who, top)
      expect model.is_under(now, person, top) == is_under
        and model.is_under(was, person, top) != is_under
    }
    :rule_edited => expect was.groups[group].rule != now.groups[group].rule
    :group_created => expect not was.groups.has(group)
    :group_deleted => expect not now.groups.has(group)
    :hired | :left => panic("they're on the staff throughout")
  }
}

// A department whose code has gone along with the person is known by its new one.
fn old_detail(was: Company, now: Company, person: Int, field: Field) -> Text {
  value = model.detail(was, person, field)
  if field != :department or value != model.detail(now, person, field) { return value }
  model.code_of(now, was.directory.people[person].department)
}

// Each cause that the model finds, with the group where it strikes and the fewest steps from there.
fn expected_causes(was: Company, now: Company, person: Int, last: Int) -> Set<(Cause, Int, Int)> {
  var found = Set<(Cause, Int, Int)>(), steps = Map.of([last], it => (it, 1)), at = 0
  while at < steps.size {
    group = steps.keys()[at]
    at += 1
    if was.groups.has(group) != now.groups.has(group) {
      cause: Cause = if now.groups.has(group) { :group_created } else { :group_deleted }
      found.add((cause, group, steps[group]))
      continue
    }

    for reason in model.reasons(was, now, person, group) {
      if reason is :moved(earlier) and not steps.has(earlier) { steps[earlier] = steps[group] + 1 }
      for cause in causes_for(was, now, person, reason) { found.add((cause, group, steps[group])) }
    }
  }

  found
}

fn causes_for(was: Company, now: Company, person: Int, reason: model.Reason) -> List<Cause> {
  field = match reason {
    :edited => return [:rule_edited]
    :recoded(id) => return [:recoded(model.code_of(was, id), model.code_of(now, id))]
    :crossed(top) => return model.movers(was, now, person, top)
      .map(who => Cause.new_manager(who, top, model.is_under(now, person, top)))
    :moved(_) => return []
    :transferred => Field.department
    :changed(field) => field
  }

  [:detail(field, old_detail(was, now, person, field), model.detail(now, person, field))]
}
