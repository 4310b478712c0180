// A plan as it's kept between visits. Memberships aren't saved, but are worked out afresh.
import json { Json }
import ./change { Change }
import ./groups { Group, GroupId, Groups }
import ./plan { Plan }
import ./roster { Company }

pub data Saved {
  company: Company,
  staged: List<Change> = [],
  // Older saves, which lack this field, gave a deleted group's id out again.
  may_reuse_ids: Bool = true,
}

pub Saved is Json { is_saved = true }

pub fn Saved.of(current: Plan) -> Saved {
  // Saving doesn't accept anything.
  claim identical(result.company, current.accepted.company) and result.staged == current.staged

  Saved { company: current.accepted.company, staged: current.staged, may_reuse_ids: false }
}

// Saved text may have been edited by hand, so it has to pass the same test as any change.
pub fn read_saved(text: Str) -> Saved? {
  saved = try json.try_decode<Saved>(text)
  _ = Plan.of(saved.company, saved.staged) catch _ { return none }
  saved
}

// Start over brings back the `sample` groups, so no other group may keep one of their ids. An older
// save doesn't say which is which. There, a group with the sample's name or rule counts as the
// same.
pub fn Saved.apart_from(self, sample: Groups) -> Saved {
  if not @may_reuse_ids { return self }
  var reused = Set<GroupId>()
  for id, original in sample {
    group = @earliest_version(id) else continue
    if group.name != original.name and group.rule != original.rule { reused.add(id) }
  }

  all = Map.of(
    @company.groups.keys(),
    id => (new_id(id, reused), with_new_ids(@company.groups[id], reused)),
  )
  staged = @staged.map(it => match it {
    :save_group(id, group) => Change.save_group(new_id(id, reused), with_new_ids(group, reused))
    :delete_group(id) => Change.delete_group(new_id(id, reused))
    else => it
  })

  Saved { company: Company { ..@company, groups: all }, staged, may_reuse_ids: false }
}

fn Saved.earliest_version(self, id: GroupId) -> Group? {
  if @company.groups.get(id) is some(group) { return group }
  for it in @staged {
    if it is :save_group(other, group) and other == id { return group }
  }

  none
}

// A reused id trades places with a negative one, so every tab picks the same, and no two collide.
fn new_id(id: GroupId, reused: Set<GroupId>) -> GroupId {
  if reused.has(id) or reused.has(~id) { ~id } else { id }
}

fn with_new_ids(take group: Group, reused: Set<GroupId>) -> Group {
  for edit clause in group.rule.clauses {
    if clause.condition is :member_of(id) { clause.condition = :member_of(new_id(id, reused)) }
  }

  group
}
