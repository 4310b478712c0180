// A plan as it's kept between visits. Memberships aren't saved, but are worked out afresh.
import json { Json }
import ./change { Change }
import ./plan { Plan }
import ./roster { Company }

pub data Saved { company: Company, staged: List<Change> = [] }
pub Saved is Json

pub fn Saved.of(current: Plan) -> Saved {
  // Saving doesn't accept anything.
  claim identical(result.company, current.accepted.company) and result.staged == current.staged

  Saved { company: current.accepted.company, staged: current.staged }
}

// Saved text may have been edited by hand, so it has to pass the same test as any change.
pub fn read_saved(text: Str) -> Saved? {
  saved = try json.try_decode<Saved>(text)
  _ = Plan.of(saved.company, saved.staged) catch _ { return none }
  saved
}
