// Two people may share a name. Each of them is then shown with their number.
import ./directory { People, Person }
import ./lookalikes

pub type Namesakes { numbers: Set<Int> }

// Leavers count, since the preview and the rules still name them.
pub fn Namesakes.of(people: People) -> Namesakes {
  var latest = Map<Text, Int>(), numbers = Set<Int>()
  for _, person in people {
    if latest.put(lookalikes.key_of(person.name), person.number) is some(earlier) {
      numbers.extend([earlier, person.number])
    }
  }

  Namesakes { numbers }
}

pub fn Namesakes.label(self, person: Person) -> Text {
  if @numbers.has(person.number) { person.numbered_name() } else { person.name }
}
