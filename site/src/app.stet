import icons { Icon }
import widgets/dialog
import widgets/toasts
import ./screen
import ./views/refusal { RefusalDialog }
import ./views/staging { StagingPanel }
import ./state
import ./views/group_map { GroupMap }

view Page() {
  company = state.current.accepted.company

  <div class="app">
    <header class="masthead">
      <h1><Icon name={icons.waypoints}/>"Ripple"</h1>
      <p>
        "Staff groups at Halcyon Freight · {company.directory.people.size} people · {company.groups.size.with_noun("group", "groups")}"
      </p>
    </header>
    <StagingPanel/>
    <main><GroupMap/></main>
    if screen.refusal is some(refusal) { <RefusalDialog refusal={refusal}/> }
    <dialog.ConfirmDialog/>
    <toasts.ToastList/>
  </div>
}
