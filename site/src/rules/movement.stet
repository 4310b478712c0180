// Who joins and leaves each group between one roster and another.
import ./directory { PersonId }
import ./groups { GroupId }
import ./roster { Roster }

pub type Movement {
  pub readonly group: GroupId,
  pub readonly before: Set<PersonId>,
  pub readonly arrivals: Set<PersonId>,
  pub readonly departures: Set<PersonId>,
  pub readonly after: Set<PersonId>,
}
  // Old members plus arrivals minus departures are the new members, by name and by number.
  claim every person: PersonId {
    @after.has(person)
      == ((@before.has(person) or @arrivals.has(person)) and not @departures.has(person))
  }
  claim @before.size + @arrivals.size - @departures.size == @after.size
  // Nobody is told that they're joining a group they're in, or leaving one that they aren't in.
  claim every person in @arrivals { not @before.has(person) }
  claim every person in @departures { @before.has(person) }

pub fn Movement.has_moves(self) -> Bool { not (@arrivals.is_empty() and @departures.is_empty()) }

pub fn Movement.is_emptying(self) -> Bool { @after.is_empty() and not @before.is_empty() }

pub fn Movement.is_replacing(self) -> Bool {
  not (@before.is_empty() or @after.is_empty() or @before.has_any(@after))
}

// Whether anyone's move here is echoed in a group that asks for membership, or absence, of this
// one.
pub fn Movement.carries_to(self, next: Movement, is_absence: Bool) -> Bool {
  if is_absence {
    @arrivals.has_any(next.departures) or @departures.has_any(next.arrivals)
  } else {
    @arrivals.has_any(next.arrivals) or @departures.has_any(next.departures)
  }
}

pub spec fn is_between(movement: Movement, was: Roster, now: Roster) -> Bool {
  every person: PersonId {
    movement.before.has(person) == was.is_member(person, movement.group)
      and movement.after.has(person) == now.is_member(person, movement.group)
  }
}

pub fn Movement.of(group: GroupId, was: Roster, now: Roster) -> Movement {
  claim result.group == group and is_between(result, was, now)

  (before, after) = (members(was, group), members(now, group))
  (arrivals, departures) = (after.difference(before), before.difference(after))
  Movement { group, before, arrivals, departures, after }
}

fn members(roster: Roster, group: GroupId) -> Set<PersonId> {
  claim every person: PersonId { result.has(person) == roster.is_member(person, group) }

  var found = Set<PersonId>()
  for person, profile in roster.profiles {
    if profile.groups.has(group) { found.add(person) }
  }

  found
}

pub type Movements = Map<GroupId, Movement>

// The movements are in dependency order, and then come those of the groups that were deleted.
pub fn compare(was: Roster, now: Roster) -> Movements {
  claim every group, movement in result {
    movement.group == group and is_between(movement, was, now)
  }

  // No group is left out, so no arrival or departure goes unreported.
  claim every group: GroupId {
    result.has(group) == (was.company.groups.has(group) or now.company.groups.has(group))
  }

  var movements = Map<GroupId, Movement>()
  for group in now.order + was.order {
    if not movements.has(group) { movements[group] = Movement.of(group, was, now) }
  }

  movements
}

spec fn has_members(roster: Roster, group: GroupId) -> Bool {
  any person: PersonId { roster.is_member(person, group) }
}

// The group has members, and would keep none of them. Deleting it counts.
pub spec fn keeps_nobody(was: Roster, now: Roster, group: GroupId) -> Bool {
  has_members(was, group) and every person: PersonId {
    not (was.is_member(person, group) and now.is_member(person, group))
  }
}

// The groups that would keep none of their members.
pub data Wipeouts { emptied: List<GroupId> = [], replaced: List<GroupId> = [] }

pub fn Wipeouts.is_empty(self) -> Bool { @emptied.is_empty() and @replaced.is_empty() }

pub fn Wipeouts.among(movements: Movements) -> Wipeouts {
  var found = Wipeouts {}
  for group, moved in movements {
    invariant every id: GroupId {
      is_done = movements.has(id) and not _rest.has(id)
      found.emptied.has(id) == (is_done and movements[id].is_emptying())
        and found.replaced.has(id) == (is_done and movements[id].is_replacing())
    }

    if moved.is_emptying() { found.emptied.push(group) }
    if moved.is_replacing() { found.replaced.push(group) }
  }

  found
}

pub fn wipeouts(was: Roster, now: Roster) -> Wipeouts {
  claim every group: GroupId {
    result.emptied.has(group) == (keeps_nobody(was, now, group) and not has_members(now, group))
      and result.replaced.has(group) == (keeps_nobody(was, now, group) and has_members(now, group))
  }

  movements = compare(was, now)
  prove every group, moved in movements {
    moved.is_emptying() == (keeps_nobody(was, now, group) and not has_members(now, group))
      and moved.is_replacing() == (keeps_nobody(was, now, group) and has_members(now, group))
  } by {
    prove every person in moved.before { was.is_member(person, group) }
    prove every person in moved.after { now.is_member(person, group) }
  }

  prove every group: GroupId {
    if keeps_nobody(was, now, group) { movements.has(group) }
  }

  Wipeouts.among(movements)
}

// The person would join or leave the group on the way to `next`, and doesn't in the preview.
pub spec fn is_unpreviewed(
  was: Roster,
  next: Roster,
  previewed: Roster,
  person: PersonId,
  group: GroupId,
) -> Bool {
  next.is_member(person, group) != was.is_member(person, group)
    and previewed.is_member(person, group) == was.is_member(person, group)
}

// Some of one group's moves.
pub data Moves { arrivals: Set<PersonId>, departures: Set<PersonId> }

spec fn Moves.has(self, person: PersonId) -> Bool {
  @arrivals.has(person) or @departures.has(person)
}

pub fn Moves.is_empty(self) -> Bool { @arrivals.is_empty() and @departures.is_empty() }

spec fn Moves.lead_to(self, next: Roster, group: GroupId) -> Bool {
  (every person in @arrivals { next.is_member(person, group) })
    and every person in @departures { not next.is_member(person, group) }
}

pub type Unpreviewed = Map<GroupId, Moves>

pub fn unpreviewed(was: Roster, next: Roster, previewed: Roster) -> Unpreviewed {
  claim every group: GroupId {
    every person: PersonId {
      (result.has(group) and result[group].has(person))
        == is_unpreviewed(was, next, previewed, person, group)
    }
  }

  // Only the groups that have such a move are listed, and each move goes the right way.
  claim every group, moves in result { not moves.is_empty() and moves.lead_to(next, group) }

  var found = Map<GroupId, Moves>()
  movements = compare(was, next)
  for group, moved in movements {
    invariant every id, moves in found { not moves.is_empty() and moves.lead_to(next, id) }
    invariant every id: GroupId {
      every person: PersonId {
        (found.has(id) and found[id].has(person))
          == (movements.has(id)
            and not _rest.has(id)
            and is_unpreviewed(was, next, previewed, person, id))
      }
    }

    at_end = members(previewed, group)
    moves = Moves {
      arrivals: moved.arrivals.difference(at_end),
      departures: moved.departures.intersection(at_end),
    }

    if not moves.is_empty() { found[group] = moves }
  }

  found
}

pub data Totals { arrivals: Int, departures: Int, people: Int, groups: Int }

pub fn totals(movements: Movements) -> Totals {
  var people = Set<PersonId>()
  for _, movement in movements {
    people.add_all(movement.arrivals)
    people.add_all(movement.departures)
  }

  Totals {
    arrivals: movements.values().sum(movement => Int(movement.arrivals.size)),
    departures: movements.values().sum(movement => Int(movement.departures.size)),
    people: people.size,
    groups: movements.count((_, movement) => movement.has_moves()),
  }
}
