// The frame that every form shares. It previews the change as it's filled in, and stages it.
import widgets/dialog
import ../rules/change { Change }
import ../rules/groups { GroupId }
import ../rules/movement { Movements }
import ../screen
import ../state
import ./delta { Delta }
import ./refusal { RefusalNotice }

// `next` is the change so far. `hint` says what's still to be done, and is empty once it's ready.
pub view ChangeForm(title: Str, next: Change?, hint: Str, children: view()) {
  live trial = next.map(it => state.current.trial(it))
  live is_ready = hint.is_empty() and @trial is some(:allowed(_))

  <dialog.AlertDialog class="change-form" aria-label={title} on.close={screen.close_form()}>
    <form on.submit={if @is_ready and next is some(it) { await screen.submit(it) }}>
      <h2>{title}</h2>
      children()
      match @trial {
        some(:refused(refusal)) => <RefusalNotice refusal={refusal} before={state.company}/>
        some(:allowed(movements)) => <Effects movements={movements} next={next}/>
        none => {}
      }
      <footer>
        <p class="hint muted">{hint}</p>
        <button type="button" on.click={screen.close_form()}>"Cancel"</button>
        <button class="primary" disabled={not @is_ready}>"Stage"</button>
      </footer>
    </form>
  </dialog.AlertDialog>
}

view Effects(movements: Movements, next: Change?) {
  changed = movements.values().filter(it => it.has_moves())

  <div class="effects">
    <p role="status">
      if changed.is_empty() {
        "This moves nobody."
      } else {
        "This moves {movement.totals(movements).people.with_noun("person", "people")}, in {changed.size.with_noun("group", "groups")}."
      }
    </p>
    <ul>
      for moved in changed key moved.group {
        <li class.is-emptied={moved.is_emptying()}>
          "{name_of(moved.group, next)} "
          <Delta arrivals={moved.arrivals.size} departures={moved.departures.size}/>
          if moved.is_emptying() { " (emptied)" }
        </li>
      }
    </ul>
  </div>
}

// The plan doesn't know a group that the form is creating.
fn name_of(id: GroupId, next: Change?) -> Text {
  if state.current.group(id) is none and next is some(:save_group(_, created)) {
    return created.name
  }

  state.current.group_name(id)
}
