// A field for choosing one of the staff by typing their name or their number.
import text_search
import widgets/combobox
import ../rules/directory { PersonId }
import ../state

const most_options = 50

// It reports none for as long as the text isn't just one person's whole name. That text is then
// `unpicked`.
pub view PersonPicker(label: Str, chosen: PersonId?, edit unpicked: Text, on.choose: PersonId?) {
  var text: Text = if chosen is some(id) { state.current.proposed.label(id) } else { "" }
  live options = matching(@text.trim())

  fn enter(typed: Str, person: PersonId?) {
    @text = typed
    @unpicked = if person is none { typed } else { "" }
    on.choose(person)
  }

  <combobox.Combobox
    aria-label={label}
    placeholder="Type a name"
    mode={:auto_highlight}
    text={@text}
    options={@options}
    on.input={enter(value, only_one_called(value.trim()))}
    on.pick={enter(state.current.proposed.label(value), value)}
  >
    view row(id) {
      title = state.current.proposed.person(id).job.title()
      <span>{state.current.proposed.label(id)}" "<small class="muted">{title}</small></span>
    }
  </combobox.Combobox>
  if chosen is some(id) and not state.company.directory.has_person(id) {
    <small class="loss" role="alert">"The person that this named is gone."</small>
  }
}

fn only_one_called(typed: Str) -> PersonId? {
  found = state.company.directory.people.filter_map((id, person) => {
    if person.has_left { return none }
    spellings: List<Text> = [person.name, person.numbered_name()]
    if spellings.any(it => text_search.equals_no_case(it, typed)) { id } else { none }
  })

  if found is [only] { only } else { none }
}

// The most senior come first, since they're the likeliest managers. Only the very number that was
// typed goes before them.
fn matching(search: Str) -> List<PersonId> {
  people = state.company.directory.people
  var found = List<PersonId>()
  for id, person in people {
    if person.has_left { continue }
    texts: List<Text> = ["{person.name} {person.job.title()}", person.numbered_name()]
    if texts.any(it => text_search.contains(it, search)) { found.push(id) }
  }

  number = (search.cut_last('#').1 else search).to_int()
  found.sort_by(id => (number != Int(people[id].number), -Int(people[id].job.level)))
  found.truncate(most_options)
  found
}
