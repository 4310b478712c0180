// The company as it has been accepted, the changes that are staged, and where those would lead.
import ./change { Change }
import ./groups { Group, GroupId }
import ./movement { Movements }
import ./roster { Company, Refusal, Roster }

pub type Plan {
  pub readonly accepted: Roster,
  pub readonly staged: List<Change>,
  pub readonly proposed: Roster,
}
  // The preview is never out of date.
  claim @proposed.company == change.applied(@accepted.company, @staged)
  // Staged changes touch nothing until they're accepted.
  claim every method except [accept] { identical(@accepted, old @accepted) }

pub fn Plan.of(company: Company, staged: [Change] = []) -> Plan fails Refusal {
  claim if succeeds {
    identical(result.accepted.company, company) and result.staged == staged
  }

  accepted = Roster.of(company)
  proposed = project(accepted.company, staged)
  Plan { accepted, staged, proposed }
}

// Only the end result has to make sense, so the order of two rule edits never matters.
fn project(company: Company, staged: [Change]) -> Roster fails Refusal {
  claim if succeeds { result.company == change.applied(company, staged) }

  if not staged.all(it => it.fits(company.directory)) {
    fail Refusal { problem: :unknown_record, company }
  }

  Roster.of(change.applied(company, staged))
}

// Stages all of the changes, or none of them.
pub fn Plan.stage(edit self, changes: [Change]) fails Refusal {
  claim if fails { identical(self, old self) }

  var staged = copy @staged
  for next in changes { add(edit staged, next, @accepted.company) }
  @proposed = project(@accepted.company, staged)
  @staged = staged
}

// A group has at most one staged change, and none once it's back as it was accepted.
fn add(edit staged: List<Change>, next: Change, accepted: Company) {
  if next.group() is some(id) { staged.retain(earlier => earlier.group() != id) }
  is_as_accepted = match next {
    :save_group(id, group) => accepted.groups.get(id) == group
    :delete_group(id) => not accepted.groups.has(id)
    else => false
  }

  if not is_as_accepted { staged.push(next) }
}

// It's refused if the other changes don't make sense without this one.
pub fn Plan.unstage(edit self, position: Size) fails Refusal {
  require position < @staged.size
  claim if fails { identical(self, old self) } else { @staged == (old @staged).without(position) }

  var staged = copy @staged
  _ = staged.remove(position)
  @proposed = project(@accepted.company, staged)
  @staged = staged
}

pub fn Plan.discard(edit self) {
  claim @staged.is_empty() and identical(@proposed, @accepted)

  @staged.clear()
  @proposed = @accepted
}

// What's accepted is exactly what was previewed.
pub fn Plan.accept(edit self) {
  claim @staged.is_empty() and identical(@accepted, old @proposed)

  @staged.clear()
  @accepted = @proposed
}

// It isn't the id of a group whose deletion is only staged, since that may yet be unstaged.
pub fn Plan.unused_group_id(self) -> GroupId {
  claim not @accepted.company.groups.has(result) and not @proposed.company.groups.has(result)

  var id = 1
  while @accepted.company.groups.has(id) or @proposed.company.groups.has(id) { id += 1 }
  id
}

// The group as it's staged, or as it was accepted if its deletion is staged.
pub fn Plan.group(self, id: GroupId) -> read Group? {
  if @proposed.company.groups.has(id) {
    @proposed.company.groups.get(id)
  } else {
    @accepted.company.groups.get(id)
  }
}

pub fn Plan.group_name(self, id: GroupId) -> Str { @group(id)?.name else "A deleted group" }

pub fn Plan.deleted_groups(self) -> List<GroupId> {
  @accepted.order.filter(id => not @proposed.company.groups.has(id))
}

// What one more change would do, on top of those that are staged.
pub type Trial = refused(Refusal) | allowed(Movements)

pub fn Plan.trial(self, next: Change) -> Trial {
  var tried = copy self
  tried.stage([next]) catch refusal { return :refused(refusal) }
  :allowed(movement.compare(@proposed, tried.proposed))
}
