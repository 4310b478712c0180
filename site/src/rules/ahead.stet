// Whether one staged change can go ahead of the others, and if not, which one it has to wait for.
import ./change { Change }
import ./directory { Person }
import ./roster { Company, Refusal }

pub type Obstacle =
  | needs_record      // It needs a hire or a department that the other change brings.
  | transfers_leaver  // The other change transfers someone whom it lets go.
  | ends_elsewhere    // The new order would end at a different company.
  | unsound(Refusal)  // The accepted company would have this problem in the meantime.

// `awaited` is the position of the other change.
pub data Holdup { obstacle: Obstacle, awaited: Int? }

// A merge passes over leavers. If their department counted here, nobody could leave while a merge
// of it was staged.
fn is_same_person(first: Person, second: Person) -> Bool {
  first == second or (first.has_left and first == Person { ..second, department: first.department })
}

// Old codes aren't compared, since the order of the changes only decides how those are listed.
fn is_same_company(first: Company, second: Company) -> Bool {
  (one, other) = (first.directory, second.directory)
  first.groups == second.groups
    and one.people.all((id, it) => other.people.get(id) is some(twin) and is_same_person(it, twin))
    and other.people.all((id, _) => one.has_person(id))
    and one.departments.all(
      (id, it) => other.departments.get(id) is some(twin)
        and it.code == twin.code
        and it.name == twin.name
    )
    and other.departments.all((id, _) => one.has_department(id))
}

// What stops the change at `position` from being made at the earlier `place`, on the way to `end`.
fn obstacle_at(
  start: Company,
  staged: [Change],
  position: Size,
  place: Size,
  end: Company,
) -> Obstacle? {
  leading = staged[..place] + [staged[position]]
  if change.applied(start, leading + staged[place..position] + staged[position + 1..])
      is some(reached) {
    return if is_same_company(reached, end) { none } else { :ends_elsewhere }
  }

  if change.applied(start, leading) is none { :needs_record } else { :transfers_leaver }
}

// It's none if the change at `position` can go first. Otherwise it gives the change just before the
// earliest place where it could go.
pub fn order_holdup(start: Company, staged: [Change], position: Size, end: Company) -> Holdup? {
  var found: Holdup? = none
  for place in 0..position {
    obstacle = obstacle_at(start, staged, position, place, end) else break
    found = Holdup { obstacle, awaited: place }
  }

  found
}
