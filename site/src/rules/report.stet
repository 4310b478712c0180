// The preview as a spreadsheet, with a row for each arrival and departure.
import csv
import ./causes { Chain }
import ./movement
import ./plan { Plan }
import ./wording

pub fn as_csv(current: Plan) -> Text {
  var writer = csv.Writer.for_people(',')
  writer.write_row(["Group", "Move", "Person", "Why", "Number"])
  for group, moved in movement.compare(current.accepted, current.proposed) {
    for cohort in causes.cohorts(current.accepted, current.proposed, moved) {
      why = cohort.chains.map(chain => chain_text(chain, current)).join("; ")
      for id in cohort.people {
        person = current.proposed.person(id)
        move = if cohort.is_arrival { "Arrival" } else { "Departure" }
        writer.write_row([current.group_name(group), move, person.name, why, "{person.number}"])
      }
    }
  }

  // Without this mark, Excel misreads accented names.
  "\u{feff}{writer.take_text()}"
}

fn chain_text(chain: Chain, current: Plan) -> Text {
  steps = chain.steps.map(
    step => "{if step.is_arrival { "joins" } else { "leaves" }} {current.group_name(step.group)}"
  )
  "{wording.cause_text(chain.cause, current)} → {steps.join(" → ")}"
}
