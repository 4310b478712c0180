// The map of groups, and the way to add one.
import icons { Icon }
import ../screen
import ./group_map { GroupMap }

pub view GroupsSection() {
  <div class="toolbar">
    <p>"Each group is built from those to its left. Choose one to see its rule and its members."</p>
    <button on.click={screen.open_form(:rule(none))}><Icon name={icons.plus}/>"New group"</button>
  </div>
  <GroupMap/>
}
