// What a field for choosing a person holds: its text, and whom that stands for.
import text_search
import ./directory { Directory, PersonId }
import ./roster { Roster }

pub type PersonChoice { pub readonly text: Text, pub readonly person: PersonId? }

pub fn PersonChoice.blank() -> PersonChoice { PersonChoice { text: "", person: none } }

pub fn PersonChoice.of(person: PersonId?, roster: Roster) -> PersonChoice {
  id = person else return PersonChoice.blank()
  PersonChoice { text: roster.label(id), person }
}

// It stands for nobody unless the text is the whole name of just one of the staff.
pub fn PersonChoice.typed(text: Str, source: Directory) -> PersonChoice {
  name = text.trim()
  found = source.people.filter_map((id, person) => {
    if person.has_left { return none }
    spellings: List<Text> = [person.name, person.numbered_name()]
    if spellings.any(it => text_search.equals_no_case(it, name)) { id } else { none }
  })

  PersonChoice { text, person: if found is [only] { only } else { none } }
}

pub fn PersonChoice.unpicked(self) -> Str {
  if @person is none { @text } else { "" }
}
