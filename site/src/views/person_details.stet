// One person's job and reporting line, and why they are or aren't in each group.
import icons { Icon }
import ../rules/causes
import ../rules/directory { PersonId }
import ../rules/groups { GroupId }
import ../rules/job { Field }
import ../screen
import ../state
import ./chains { Chains }
import ./names { PersonButton }
import ./rule { RuleCard }

pub view PersonDetails(id: PersonId) {
  person = state.current.proposed.person(id)
  (inside, outside) = (groups_where(id, true), groups_where(id, false))

  <hgroup>
    <h2 tabindex="-1" autofocus>{state.current.proposed.label(id)}</h2>
    <p>
      "{person.job.title()}, {state.company.directory.departments[person.department].name} · Number {person.number}"
    </p>
  </hgroup>
  if person.has_left {
    <p class="alert warning actions">
      if state.current.accepted.is_on_staff(id) {
        "Their leaving is staged."
      } else {
        "They have left."
      }
    </p>
    <StagedMoves id={id}/>
    return
  }
  <div class="row actions">
    <button class="primary" on.click={screen.open_form(:transfer(id))}>
      <Icon name={icons.arrow_right_left}/>"Transfer"
    </button>
  </div>
  <JobDetails id={id}/>
  <StagedMoves id={id}/>
  <section class="inside">
    <h3>"In {inside.size.with_noun("group", "groups")}"</h3>
    <Memberships person={id} listed={inside}/>
  </section>
  <section class="outside">
    <h3>"Not in {outside.size.with_noun("group", "groups")}"</h3>
    <Memberships person={id} listed={outside}/>
  </section>
}

fn groups_where(person: PersonId, is_member: Bool) -> List<GroupId> {
  proposed = state.current.proposed
  proposed.order.filter(group => proposed.is_member(person, group) == is_member)
}

view JobDetails(id: PersonId) {
  after = state.current.proposed.profiles[id].facts

  // A hire has no earlier details to strike out.
  before = state.current.accepted.profiles.get(id)?.facts else after

  <dl class="facts">
    for field in Field.all {
      <div>
        <dt>{field.label}</dt>
        <dd>
          if before.detail(field) != after.detail(field) { <del>{before.detail(field)}</del>" " }
          {after.detail(field)}
        </dd>
      </div>
    }
    <div class="line">
      <dt>"Reporting line"</dt>
      <dd>
        for at, manager in after.managers key manager {
          if at > 0 { <span class="muted">"›"</span> } <PersonButton id={manager}/>
        }
        if after.managers.is_empty() { "Reports to nobody" }
      </dd>
    </div>
  </dl>
}

view StagedMoves(id: PersonId) {
  moves = state.movements.values().filter(it => it.arrivals.has(id) or it.departures.has(id))

  if moves.is_empty() { return }

  <section>
    <h3>"With the staged changes"</h3>
    for moved in moves key moved.group {
      is_arrival = moved.arrivals.has(id)
      <div class="move">
        <h4 class.gain={is_arrival} class.loss={not is_arrival}>
          "{if is_arrival { "Joins" } else { "Leaves" }} {state.current.group_name(moved.group)}"
        </h4>
        <Chains
          chains={causes.explain(state.current.accepted, state.current.proposed, id, moved.group)}
        />
      </div>
    }
  </section>
}

view Memberships(person: PersonId, listed: List<GroupId>) {
  <div>
    for id in listed {
      group = state.company.groups.get(id) else continue
      <details>
        <summary>{group.name}</summary>
        <RuleCard rule={group.rule} profile={state.current.proposed.profiles[person]}/>
      </details>
    }
  </div>
}
