// The plan that the page is working on. Every change to it goes through this file.
import ./rules/change { Change }
import ./rules/movement
import ./rules/plan { Plan }
import ./rules/roster { Refusal }
import ./rules/wording
import ./sample/halcyon

pub var current = sample_plan()

// The company as it would be with the staged changes, which is what the page shows and edits.
pub live company = @current.proposed.company
pub live movements = movement.compare(@current.accepted, @current.proposed)
pub live totals = movement.totals(@movements)
pub live descriptions = wording.describe_staged(@current)

fn sample_plan() -> Plan {
  Plan.of(halcyon.company()) catch _ { panic("the sample is consistent") }
}

pub fn stage(changes: [Change]) fails Refusal { @current.stage(changes) }

pub fn unstage(position: Size) fails Refusal { @current.unstage(position) }

pub fn discard() { @current.discard() }

pub fn accept() { @current.accept() }
