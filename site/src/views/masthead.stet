// The bar along the top.
import icons { Icon }
import ../screen
import ../state
import ./history

pub view Masthead() {
  company = state.current.accepted.company

  <header>
    <h1><Icon name={icons.waypoints}/>"Ripple"</h1>
    <p class="wide-only">
      "Staff groups at Halcyon Freight · {company.directory.staff().size.with_commas()} people · {company.groups.size.with_noun("group", "groups")}"
    </p>
    <div class="buttons">
      <button class="ghost" disabled={not state.can_undo} on.click={history.go(:undo)}>
        <Icon name={icons.undo_2}/>"Undo"
      </button>
      <button class="ghost" disabled={not state.can_redo} on.click={history.go(:redo)}>
        <Icon name={icons.redo_2}/>"Redo"
      </button>
      <button class="ghost" on.click={start_over()}>"Start over"</button>
    </div>
  </header>
}

action start_over() {
  skip if running

  await screen.start_over()
}
