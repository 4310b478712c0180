// A field for choosing one of the staff by typing their name or their number.
import text_search
import widgets/combobox
import ../rules/directory { PersonId }
import ../rules/person_choice { PersonChoice }
import ../state

const most_options = 50

pub view PersonPicker(label: Str, edit choice: PersonChoice) {
  live options = matching(@choice.text.trim())

  <combobox.Combobox
    aria-label={label}
    placeholder="Type a name"
    mode={:auto_highlight}
    text={@choice.text}
    options={@options}
    on.input={@choice = PersonChoice.typed(value, state.company.directory)}
    on.pick={@choice = PersonChoice.of(value, state.current.proposed)}
  >
    view row(id) {
      title = state.current.proposed.person(id).job.title()
      <span>{state.current.proposed.label(id)}" "<small class="muted">{title}</small></span>
    }
  </combobox.Combobox>
  if @choice.person is some(id) and not state.company.directory.has_person(id) {
    <small class="loss" role="alert">"The person that this named is gone."</small>
  }
}

// The most senior come first, since they're the likeliest managers. Only the very number that was
// typed goes before them.
fn matching(search: Str) -> List<PersonId> {
  people = state.company.directory.people
  var found = List<PersonId>()
  for id, person in people {
    if person.has_left { continue }
    texts: List<Text> = ["{person.name} {person.job.title()}", person.numbered_name()]
    if texts.any(it => text_search.contains(it, search)) { found.push(id) }
  }

  number = (search.cut_last('#').1 else search).to_int()
  found.sort_by(id => (number != Int(people[id].number), -Int(people[id].job.level)))
  found.truncate(most_options)
  found
}
