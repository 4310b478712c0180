// Says why a change can't be made, and draws the cycle if there is one.
import widgets/dialog
import ../rules/ahead { Holdup }
import ../rules/directory { PersonId }
import ../rules/groups { GroupId }
import ../rules/namesakes { Namesakes }
import ../rules/roster { Company, Refusal }
import ../rules/wording
import ../screen { Refused }
import ../state

// One stop on the way round a cycle, and how it leads to the next.
data Stop { name: Text, link: Text }

pub view RefusalDialog(refused: Refused) {
  var seen = state.current.staged

  // Once another tab has changed the entries, a position may stand for a different one.
  live is_outdated = refused is not :problem(_) and @seen != state.current.staged

  <dialog.Dialog aria-label="Refused" on.close={screen.dismiss_refusal()}>
    <div class="stack">
      <h2>"That change was refused"</h2>
      if @is_outdated {
        <p role="alert">{screen.look_again_message(:acceptance)}</p>
      } else {
        <Reason refused={refused}/>
        <p class="muted">"The staged changes are as they were."</p>
      }
      <button class="primary" on.click={screen.dismiss_refusal()}>"OK"</button>
    </div>
  </dialog.Dialog>
}

view Reason(refused: Refused) {
  match refused {
    :problem(refusal) => <RefusalNotice refusal={refusal} before={state.company}/>
    :needed_by(later) => <div class="refusal" role="alert">
      <p>
        "A later change needs one of this list's hires or departments. Unstage {entry(later)}, first."
      </p>
    </div>
    :held_up(holdup) => <HoldupNotice holdup={holdup}/>
  }
}

view HoldupNotice(holdup: Holdup) {
  <div class="refusal" role="alert">
    <p>
      if holdup.awaited is some(other) { "It can't be accepted before {entry(other)}. " }
      match holdup.obstacle {
        :needs_record => "It needs one of that list's hires or departments."
        :transfers_leaver => "That entry transfers someone whom this list lets go."
        :ends_elsewhere => "The new order would end at a different company."
        :unsound(_) => "Accepted by itself, it would leave this problem:"
      }
    </p>
  </div>
  if holdup.obstacle is :unsound(refusal) {
    <RefusalNotice refusal={refusal} before={state.current.accepted.company}/>
  }
}

// Two entries can have the same title.
fn entry(position: Int) -> Text {
  "entry {position + 1}, “{state.descriptions[position].title}”"
}

// `before` is the company that the refused change was made to.
pub view RefusalNotice(refusal: Refusal, before: Company) {
  <div class="refusal" role="alert">
    match refusal.problem {
      :cycle(path) => <Cycle
        stops={group_stops(path, refusal.company, before)}
        complaint="would depend on itself."
      />
      :reporting_loop(path) => <Cycle
        stops={person_stops(path, refusal.company, before)}
        complaint="would end up above themselves."
      />
      :reports_to_leaver(reports) => <Stranded reports={reports} refused={refusal.company}/>
      :needs_missing_group(id) => <p>
        "The rule of {refusal.company.groups[id].name} would name a group that doesn't exist."
      </p>
      :code_taken(code) => <p>"Two departments would have the code {code}."</p>
      :name_taken(name) => <p>"Two groups would be called {name}."</p>
      :number_taken(number) => <p>"Two people would have the number {number}."</p>
      :empty_rule(id) => <p>
        "The rule of {refusal.company.groups[id].name} would have no clauses."
      </p>
      :unknown_record => <p>"It names a person or a department that isn't in the directory."</p>
    }
  </div>
}

view Stranded(reports: List<PersonId>, refused: Company) {
  for at, sentence in wording.stranded_sentences(reports, refused.directory) key at {
    <p>{sentence}</p>
  }
}

view Cycle(stops: List<Stop>, complaint: Str) {
  first = stops.first() else return

  <p>"{first.name} {complaint}"</p>
  <ol class="cycle">
    for at, stop in stops key at {
      <li><strong>{stop.name}</strong>" "<small>{stop.link}</small></li>
    }
    <li><strong>{first.name}</strong></li>
  </ol>
}

fn group_stops(path: [GroupId], refused: Company, current: Company) -> List<Stop> {
  ring = starting_at(path, id => current.groups.get(id) != refused.groups[id])
  List.filled_by(ring.size, at => {
    (group, next) = (refused.groups[ring[at]], ring[(at + 1) % ring.size])
    is_absence = group.rule.clauses.any(it => it.is_negated and it.condition == :member_of(next))
    Stop {
      name: group.name,
      link: if is_absence { "asks for absence from" } else { "asks for members of" },
    }
  })
}

fn person_stops(path: [PersonId], refused: Company, current: Company) -> List<Stop> {
  people = refused.directory.people
  ring = starting_at(path, id => current.directory.people.get(id)?.manager != people[id].manager)
  namesakes = Namesakes.of(people)
  ring.map(id => Stop { name: namesakes.label(people[id]), link: "reports to" })
}

// A cycle is easiest to follow from the place where it was closed.
fn starting_at(path: [Int], is_changed: fn(Int) -> Bool) -> List<Int> {
  start = path.find_where(is_changed) else 0
  path[start..] + path[..start]
}
