// Whose new managers take people into or out of one manager's line. It's worked out for everyone at
// once, since the people in a long line share most of the answer.
import graph
import ./directory { PersonId }
import ./roster { Roster }

// For each person who crosses, the movers whose new managers took them across.
pub type MoversOf = Map<PersonId, List<PersonId>>

// Someone who stays on the staff, and comes under `top` or out from under them. `head` is the
// highest of the unbroken line of crossers that they're now in.
data Crosser { old_manager: PersonId?, new_manager: PersonId?, head: PersonId }

// Each crosser is listed after their new manager.
data Crossing { now: read Roster, top: PersonId, crossers: Map<PersonId, Crosser> = Map() }

// Goes up both the old line and the new one, for as long as people have crossed, and picks out
// those whose new manager took them across.
pub fn find_movers(was: Roster, now: Roster, top: PersonId) -> MoversOf {
  crossing = Crossing.of(was, now, top)
  movers = Set.of(crossing.crossers.keys().filter(who => crossing.is_own_doing(who)))
  var movers_of = Map<PersonId, List<PersonId>>()
  for person, crosser in crossing.crossers {
    movers_of[person] = if movers.has(person) {
      graph
        .reachable([person], who => crossing.managers_to_follow(who, movers))
        .keys()
        .filter(who => movers.has(who))
    } else if crosser.new_manager is some(manager) and movers_of.has(manager) {
      // From someone who isn't a mover, the search above would only follow their new manager, and
      // wouldn't keep them. So it would give that manager's answer, which was worked out earlier.
      movers_of[manager]
    } else {
      []
    }
  }

  movers_of
}

fn Crossing.of(was: Roster, now: Roster, top: PersonId) -> Crossing {
  var crossing = Crossing { now, top }
  people = now.company.directory.staff()
    .filter(who => was.is_on_staff(who) and is_under(was, who, top) != is_under(now, who, top))
  for who in people.sorted_by(who => now.profiles[who].facts.managers.size) {
    // A hire has no old place in a line and a leaver has no new one, so the lines run straight
    // through them to the next manager.
    old_manager = line(was, who).first_where(id => id == top or now.is_on_staff(id))
    new_manager = line(now, who).first_where(id => id == top or was.is_on_staff(id))
    head = if new_manager is some(id) and crossing.crossers.has(id) {
      crossing.crossers[id].head
    } else {
      who
    }

    crossing.crossers[who] = Crosser { old_manager, new_manager, head }
  }

  crossing
}

fn line(roster: Roster, who: PersonId) -> [PersonId] { roster.profiles[who].facts.managers }

// A line ends with its manager's own, so there's only one place to look.
fn is_under(roster: Roster, who: PersonId, manager: PersonId) -> Bool {
  above = roster.profiles.get(manager)?.facts.managers.size else return false
  own = line(roster, who)
  own.size > above and own[own.size - above - 1] == manager
}

fn Crossing.managers_to_follow(self, who: PersonId, movers: Set<PersonId>) -> List<PersonId> {
  crosser = @crossers.get(who) else return []
  [crosser.new_manager, if movers.has(who) { crosser.old_manager } else { none }].filter_map(
    it => it
  )
}

// Changing teams under a director who crosses isn't what takes someone across. So their old manager
// has to lead back to where they were, without passing anyone whom they now cross along with.
fn Crossing.is_own_doing(self, who: PersonId) -> Bool {
  own = @crossers[who]
  if own.old_manager == own.new_manager { return false }
  var seen = Set.of([who]), waiting: List<PersonId?> = [own.old_manager]
  while waiting.pop() is some(manager) {
    if @puts_under(manager) != is_under(@now, who, @top) { return true }
    id = manager else continue
    other = @crossers.get(id) else continue
    if other.head == own.head and is_under(@now, who, id) { continue }
    if seen.add(id) { waiting.extend([other.new_manager, other.old_manager]) }
  }

  false
}

// Whether someone who reported to this manager now would be under `top`.
fn Crossing.puts_under(self, manager: PersonId?) -> Bool {
  id = manager else return false
  id == @top or is_under(@now, id, @top)
}
