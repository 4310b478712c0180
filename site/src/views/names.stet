// The names of people and groups, each of which opens its sheet.
import avatar { Avatar }
import ../rules/directory { PersonId }
import ../rules/groups { GroupId }
import ../screen
import ../state

// A long list begins with just its first few names.
pub view Names(people: List<PersonId>, at_first: Int = 5) {
  var shows_all = false
  live sorted = people.sorted_by(id => {
    person = state.current.proposed.person(id)
    (person.name, Int(person.number))
  })

  // There's no point in hiding just one name behind a button.
  live is_long = people.size > at_first + 1
  live shown = if @shows_all or not @is_long { @sorted } else { @sorted[..at_first] }

  <ul class="names">
    for id in @shown { <li><PersonButton id={id}/></li> }
    if @is_long {
      <li>
        <button class="link more" on.click={@shows_all = not @shows_all}>
          if @shows_all {
            "Show fewer"
          } else {
            "and {(people.size - at_first).with_commas()} more"
          }
        </button>
      </li>
    }
  </ul>
}

pub view PersonButton(id: PersonId) {
  name = state.company.directory.people[id].name
  label = state.current.proposed.label(id)

  <button class="plain person" aria-label={label} on.click={screen.inspect(:person(id))}>
    <Avatar name={name} aria-hidden="true"/><span class="name">{label}</span>
  </button>
}

pub view GroupLink(id: GroupId) {
  <button class="plain group-link" on.click={screen.inspect(:group(id))}>
    {state.current.group_name(id)}
  </button>
}
