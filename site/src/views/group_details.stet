// A group's rule, its members, and what the staged changes would do to it.
import icons { Icon }
import ../rules/causes
import ../rules/groups { GroupId }
import ../rules/movement { Movement }
import ../screen
import ../state
import ./moves { Cohorts, Equation }
import ./names { GroupLink, Names }
import ./rule { RuleCard }

pub view GroupDetails(id: GroupId) {
  group = state.current.group(id) else return
  moved = state.movements.get(id) else return
  dependents = state.current.proposed.dependents(id)

  <hgroup>
    <h2 tabindex="-1" autofocus>{group.name}</h2>
    <p>{group.grants}</p>
  </hgroup>
  if state.company.groups.has(id) {
    <div class="row actions">
      <button class="primary" on.click={screen.open_form(:rule(id))}>
        <Icon name={icons.pencil}/>"Edit"
      </button>
      <button
        disabled={not dependents.is_empty()}
        on.click={await screen.submit(:delete_group(id))}
      >
        <Icon name={icons.trash_2}/>"Delete"
      </button>
      if not dependents.is_empty() {
        <small class="muted">"It can't be deleted while other rules use it."</small>
      }
    </div>
  } else {
    <p class="alert warning actions">"This group's deletion is staged."</p>
  }
  <section>
    <h3>"Rule"</h3>
    <RuleCard rule={group.rule}/>
    if not dependents.is_empty() {
      <p class="dependents">
        "Used by "
        for at, other in dependents key other {
          <span style.white-space="nowrap">
            <GroupLink id={other}/>if at + 1 < dependents.size { "," }
          </span>" "
        }
      </p>
    }
  </section>
  if moved.has_moves() { <StagedMoves moved={moved}/> }
  <section class="members">
    <h3>
      "{moved.after.size.with_noun("member", "members")}{if moved.has_moves() { " afterward" } else { "" }}"
    </h3>
    if moved.after.is_empty() { <p class="muted">"It admits nobody."</p> }
    <Names people={moved.after.keys()} at_first={30}/>
  </section>
}

view StagedMoves(moved: Movement) {
  <section>
    <h3>"With the staged changes"</h3>
    <Equation moved={moved}/>
    <Cohorts cohorts={causes.cohorts(state.current.accepted, state.current.proposed, moved)}/>
  </section>
}
