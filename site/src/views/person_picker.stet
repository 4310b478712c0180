// A field for choosing one of the company's people by typing their name.
import text_search
import widgets/combobox
import ../rules/directory { PersonId }
import ../state

const most_options = 50

// It reports none for as long as the text isn't someone's whole name.
pub view PersonPicker(label: Str, initial: PersonId?, on.choose: PersonId?) {
  var text: Text = if initial is some(id) { state.current.proposed.person(id).name } else { "" }
  live options = matching(@text.trim())

  fn enter(typed: Str) {
    @text = typed
    people = state.company.directory.people
    on.choose(
      people.keys().first_where(id => text_search.equals_no_case(people[id].name, typed.trim()))
    )
  }

  <combobox.Combobox
    aria-label={label}
    placeholder="Type a name"
    mode={:auto_highlight}
    text={@text}
    options={@options}
    on.input={enter(value)}
    on.pick={enter(state.current.proposed.person(value).name)}
  >
    view row(id) {
      person = state.current.proposed.person(id)
      <span>{person.name}" "<small class="muted">{person.job.title()}</small></span>
    }
  </combobox.Combobox>
}

// The most senior come first, since they're the likeliest managers.
fn matching(search: Str) -> List<PersonId> {
  people = state.company.directory.people
  var found = List<PersonId>()
  for id, person in people {
    if text_search.contains("{person.name} {person.job.title()}", search) { found.push(id) }
  }

  found.sort_by(id => -Int(people[id].job.level))
  found.truncate(most_options)
  found
}
