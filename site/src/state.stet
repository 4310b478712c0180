// The plan that the page is working on. Every change to it goes through this file.
import ./rules/movement
import ./rules/plan { Plan }
import ./sample/halcyon

pub var current = sample_plan()
pub live movements = movement.compare(@current.accepted, @current.proposed)

fn sample_plan() -> Plan {
  Plan.of(halcyon.company()) catch _ { panic("the sample is consistent") }
}
