// The sheet at the side, which shows one group or one person.
import icons { Icon }
import widgets/dialog
import ../screen { Subject }
import ../state
import ./group_details { GroupDetails }
import ./person_details { PersonDetails }

pub view Sheet(subject: Subject) {
  <dialog.Sheet side={:right} class="details" aria-label="Details" on.close={screen.close_sheet()}>
    <button class="ghost icon close" aria-label="Close" on.click={screen.close_sheet()}>
      <Icon name={icons.x}/>
    </button>
    match subject {
      :group(id) if not state.movements.has(id) => <p class="empty">
        "This group no longer exists."
      </p>
      :group(id) => <GroupDetails key={id} id={id}/>
      :person(id) if not state.company.directory.has_person(id) => <p class="empty">
        "This person is no longer in the directory."
      </p>
      :person(id) => <PersonDetails key={id} id={id}/>
    }
  </dialog.Sheet>
}
