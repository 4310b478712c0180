// The company as it has been accepted, the changes that are staged, and where those would lead.
import ./ahead { Holdup }
import ./change { Change }
import ./directory { DepartmentId, Person, PersonId }
import ./groups { Group, GroupId }
import ./lookalikes
import ./movement { Movements }
import ./outcome {
  Sign, all_fit, can_follow, group_after, is_outcome, person_after, sign_after, sign_of,
}
import ./roster { Company, Refusal, Roster }

pub type Plan {
  pub readonly accepted: Roster,
  pub readonly staged: List<Change>,
  pub readonly proposed: Roster,
}
  // The preview is never out of date.
  claim @proposed.company == change.applied(@accepted.company, @staged)
  claim all_fit(@staged, @accepted.company)
    and is_outcome(@accepted.company, @staged, @proposed.company)
  // Staged changes touch nothing until they're accepted.
  claim every method except [accept, accept_only] { identical(@accepted, old @accepted) }
  // However many changes are accepted one at a time, accepting the rest ends at the same company.
  claim every method except [stage, unstage, discard] {
    outcome.is_same(@proposed.company, old @proposed.company)
  }
  // Nothing gives two groups names that look alike, unless they had those names already.
  claim every method {
    every first: GroupId {
      every second: GroupId {
        not (old self).would_confuse(@proposed.company, first, second)
          and not (old self).would_confuse(@accepted.company, first, second)
      }
    }
  }

spec fn Plan.would_confuse(self, next: Company, first: GroupId, second: GroupId) -> Bool {
  lookalikes.is_new_pair(
    @accepted.company.groups, @proposed.company.groups, next.groups, first, second,
  )
}

// Either a change doesn't fit the people and departments that it finds, or the company that the
// changes would lead to has just the problem that's given.
spec fn is_deserved(refusal: Refusal, company: Company, changes: [Change]) -> Bool {
  if all_fit(changes, company) {
    is_outcome(company, changes, refusal.company)
      and roster.has_problem(refusal.company, refusal.problem)
  } else {
    refusal.problem == :unknown_record
  }
}

pub fn Plan.of(company: Company, staged: [Change] = []) -> Plan fails Refusal {
  claim if succeeds {
    identical(result.accepted.company, company) and result.staged == staged
  }

  claim if fails refusal {
    roster.has_problem(company, refusal.problem) or is_deserved(refusal, company, staged)
  }

  accepted = Roster.of(company)
  proposed = project(accepted.company, staged)
  Plan { accepted, staged, proposed }
}

// Only the end result has to make sense, so the order of two rule edits never matters.
fn project(company: Company, staged: [Change]) -> Roster fails Refusal {
  claim if succeeds { result.company == change.applied(company, staged) }
  claim if succeeds {
    all_fit(staged, company) and is_outcome(company, staged, result.company)
  }

  claim if fails refusal { is_deserved(refusal, company, staged) }

  Roster.of(change.applied(company, staged) else fail Refusal { problem: :unknown_record, company })
}

// The changes would lead to a new pair of names that look like the one that's given.
spec fn Plan.is_lookalike(self, refusal: Refusal, company: Company, changes: [Change]) -> Bool {
  is_outcome(company, changes, refusal.company) and any first, group in refusal.company.groups {
    refusal.problem == :name_taken(group.name)
      and any second: GroupId { @would_confuse(refusal.company, first, second) }
  }
}

// The preview for another list of changes.
fn Plan.preview(self, staged: [Change]) -> Roster fails Refusal {
  next = project(@accepted.company, staged)
  @check_names(next.company)
  next
}

// `Roster.of` has already refused names that differ only by case or accents. This also refuses
// those that differ by invisible characters. It's apart because it only applies to a change, and
// lets off a pair that the plan has already, which an older save may have brought.
fn Plan.check_names(self, next: Company) fails Refusal {
  if lookalikes.find_new_pair(@accepted.company.groups, @proposed.company.groups, next.groups)
      is some((first, _)) {
    fail Refusal { problem: :name_taken(next.groups[first].name), company: next }
  }
}

// Stages all of the changes, or none of them.
pub fn Plan.stage(edit self, changes: [Change]) fails Refusal {
  claim if fails { identical(self, old self) }

  // The preview gains all of these changes, and loses nothing that it had.
  claim if succeeds {
    is_outcome(old @proposed.company, changes, @proposed.company)
  }

  claim if fails refusal {
    is_deserved(refusal, old @proposed.company, changes)
      or @is_lookalike(refusal, @proposed.company, changes)
  }

  // Transfers, new codes, merges and lists are listed in the order in which they were staged.
  claim if succeeds {
    identical(moves_in(@staged), moves_in(old @staged) + moves_in(changes))
  }

  // A group that's edited is listed once, unless it's back as it was accepted.
  claim if succeeds {
    every it in changes {
      if it.group() is some(id) { is_listed_once(id, @staged, @accepted.company) }
    }
  }

  var staged = copy @staged
  for at, next in changes {
    invariant all_fit(staged, @accepted.company) == all_fit(changes[..at], @proposed.company)
    invariant adds_up(@accepted.company, @staged, changes[..at], staged)

    add(edit staged, next, @accepted.company)
  }

  @proposed = @preview(staged)
  @staged = staged
}

spec fn moves_in(changes: [Change]) -> [Change] { changes.filter(it => it.group() is none) }

spec fn edits_of(id: GroupId, changes: [Change]) -> Int { changes.count(it => it.group() == id) }

spec fn is_listed_once(id: GroupId, staged: [Change], accepted: Company) -> Bool {
  was = accepted.groups.get(id)
  edits_of(id, staged) == if group_after(was, id, staged) == was { 0 } else { 1 }
}

// Making the `combined` changes is the same as making the `first` ones and then the `second`.
spec fn adds_up(start: Company, first: [Change], second: [Change], combined: [Change]) -> Bool {
  (every id: PersonId {
    person = start.directory.people.get(id)
    person_after(person, id, combined) == person_after(person_after(person, id, first), id, second)
  })
    and (every id: DepartmentId {
      sign = sign_of(start.directory.departments.get(id))
      sign_after(sign, id, combined) == sign_after(sign_after(sign, id, first), id, second)
    })
    and every id: GroupId {
      group_after(start.groups.get(id), id, combined)
        == group_after(group_after(start.groups.get(id), id, first), id, second)
    }
}

// A group has at most one staged change, and none once it's back as it was accepted.
fn add(edit staged: List<Change>, next: Change, accepted: Company) {
  claim adds_up(accepted, old staged, [next], staged)
  claim identical(moves_in(staged), moves_in(old staged) + moves_in([next]))
  claim every id: GroupId {
    if next.group() == id or is_listed_once(id, old staged, accepted) {
      is_listed_once(id, staged, accepted)
    }
  }

  claim all_fit(staged, accepted)
    == (all_fit(old staged, accepted) and can_follow(next, old staged, accepted))

  if next.group() is some(id) { staged = without_group(staged, id) }
  is_as_accepted = match next {
    :save_group(id, group) => accepted.groups.get(id) == group
    :delete_group(id) => not accepted.groups.has(id)
    else => false
  }

  if not is_as_accepted { staged.push(next) }
}

fn without_group(changes: [Change], group: GroupId) -> List<Change> {
  claim every it: Change { result.has(it) == (changes.has(it) and it.group() != group) }
  claim differs_only_in(group, changes, result)
  claim every start: Company { all_fit(result, start) == all_fit(changes, start) }
  claim identical(moves_in(result), moves_in(changes))
  claim every id: GroupId {
    edits_of(id, result) == if id == group { 0 } else { edits_of(id, changes) }
  }

  var kept = List<Change>()
  for it in changes {
    if it.group() != group { kept.push(it) }
  }

  kept
}

spec fn differs_only_in(group: GroupId, changes: [Change], kept: [Change]) -> Bool {
  (every id: PersonId {
    every was: Person? {
      person_after(was, id, kept) == person_after(was, id, changes)
    }
  })
    and (every id: DepartmentId {
      every was: Sign? { sign_after(was, id, kept) == sign_after(was, id, changes) }
    })
    and every id: GroupId {
      every was: Group? {
        group_after(was, id, kept) == if id == group { was } else { group_after(was, id, changes) }
      }
    }
}

// It's refused if the other changes don't make sense without this one.
pub fn Plan.unstage(edit self, position: Size) fails Refusal {
  require position < @staged.size
  claim if fails { identical(self, old self) } else { @staged == (old @staged).without(position) }
  claim if fails refusal {
    is_deserved(refusal, @accepted.company, @staged.without(position))
      or @is_lookalike(refusal, @accepted.company, @staged.without(position))
  }

  var staged = copy @staged
  _ = staged.remove(position)
  @proposed = @preview(staged)
  @staged = staged
}

// The position of the first change that needs a hire or a department that this one brings.
pub fn Plan.first_to_need(self, position: Size) -> Int? {
  var company = copy @accepted.company
  for at, next in @staged {
    if at == position { continue }
    source = company.directory
    if not next.fits(source) { return at }
    if next is :save_group(_, group)
        and not group.rule.managers().all(id => source.has_person(id)) {
      return at
    }

    change.apply(edit company, next)
  }

  none
}

pub fn Plan.discard(edit self) {
  claim @staged.is_empty() and identical(@proposed, @accepted)

  @staged.clear()
  @proposed = @accepted
}

// What's accepted is exactly what was previewed.
pub fn Plan.accept(edit self) {
  claim @staged.is_empty() and identical(@accepted, old @proposed)

  @staged.clear()
  @accepted = @proposed
}

// Either the new order wouldn't lead to the previewed company, or this change by itself would leave
// what's accepted with a problem.
spec fn Plan.must_wait(self, position: Int, holdup: Holdup) -> Bool {
  (start, end) = (@accepted.company, @proposed.company)
  if outcome.leads_to(start, outcome.moved_up(@staged, position, 0), end) {
    any refusal: Refusal {
      is_deserved(refusal, start, [@staged[position]])
        or @is_lookalike(refusal, start, [@staged[position]])
    }
  } else {
    ahead.names_what_it_waits_for(holdup, start, @staged, position, end)
  }
}

// Accepts one change ahead of the others, which stay staged and lead where they did.
pub fn Plan.accept_only(edit self, position: Size) fails Holdup {
  require position < @staged.size
  claim if fails { identical(self, old self) }

  // It accepts none of the others, and loses none of them.
  claim if succeeds {
    is_outcome(old @accepted.company, [(old @staged)[position]], @accepted.company)
      and @staged == (old @staged).without(position)
  }

  claim if fails holdup { @must_wait(position, holdup) }

  if ahead.order_holdup(@accepted.company, @staged, position, @proposed.company) is some(holdup) {
    fail holdup
  }

  spec rest = @staged.without(position)
  prove identical(outcome.moved_up(@staged, position, 0), [@staged[position]] + rest)
  proof outcome.first_fits(@accepted.company, @staged[position], rest)
  accepted = @with_only(position) catch refusal {
    fail ahead.problem_holdup(@accepted.company, @staged, position, refusal)
  }

  var staged = copy @staged
  _ = staged.remove(position)
  proposed = project(accepted.company, staged) catch _ { panic("it's the same company as before") }
  proof outcome.can_pause(@accepted.company, @staged[position], accepted.company, rest)
  self = Plan { accepted, staged, proposed }
}

// What's accepted has to make sense by itself, since the other changes may yet be discarded.
fn Plan.with_only(self, position: Size) -> Roster fails Refusal {
  proved require position < @staged.size and all_fit([@staged[position]], @accepted.company)

  next = change.applied_ahead(@accepted.company, @staged[position], @proposed.company.directory)
  checked = Roster.of(next)
  @check_names(next)
  checked
}

// The first id, counting up from `first`, that no group has. It isn't the id of a group whose
// deletion is only staged, since that may yet be unstaged.
pub fn Plan.unused_group_id(self, first: GroupId) -> GroupId {
  claim not @accepted.company.groups.has(result) and not @proposed.company.groups.has(result)

  var id = first
  while @accepted.company.groups.has(id) or @proposed.company.groups.has(id) { id += 1 }
  id
}

// The group as it's staged, or as it was accepted if its deletion is staged.
pub fn Plan.group(self, id: GroupId) -> read Group? {
  if @proposed.company.groups.has(id) {
    @proposed.company.groups.get(id)
  } else {
    @accepted.company.groups.get(id)
  }
}

pub fn Plan.group_name(self, id: GroupId) -> Str { @group(id)?.name else "A deleted group" }

pub fn Plan.deleted_groups(self) -> List<GroupId> {
  @accepted.order.filter(id => not @proposed.company.groups.has(id))
}

// What one more change would do, on top of those that are staged.
pub type Trial = refused(Refusal) | allowed(Movements)

pub fn Plan.trial(self, next: Change) -> Trial {
  var tried = copy self
  tried.stage([next]) catch refusal { return :refused(refusal) }
  :allowed(movement.compare(@proposed, tried.proposed))
}
