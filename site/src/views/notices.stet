// The staged panel's notices about rules that name a code or a manager in vain.
import icons { Icon }
import ../rules/codes { StaleCode }
import ../rules/groups { GroupId }
import ../rules/leavers
import ../rules/wording
import ../screen
import ../state

pub view Notices() {
  for stale in codes.stale_codes(state.company) { <CodeNotice stale={stale}/> }
  for leaver, naming in leavers.named_in_rules(state.company) {
    (subject, verb) = subject_and_verb(naming)
    <div class="stale">
      <p>"{subject} {verb} {state.current.proposed.label(leaver)}, who has left."</p>
    </div>
  }
}

view CodeNotice(stale: StaleCode) {
  (subject, verb) = subject_and_verb(stale.groups)

  <div class="stale">
    match stale.reason {
      :empty_department => <p>"{subject} {verb} {stale.code}, whose department has nobody."</p>
      :no_department => <p>"{subject} {verb} {stale.code}, which no department has."</p>
      :given_up(successor) => {
        <p>"{subject} still {verb} the old code {stale.code}."</p>
        <p>"No department has it now."</p>
        if successor is some(code) {
          <button class="small" on.click={await screen.stage(stale.repairs(state.company))}>
            <Icon name={icons.wrench}/>
            "Update {stale.groups.size.with_noun("rule", "rules")} to {code}"
          </button>
        } else {
          <p>
            "More than one department has had that code, so edit each rule to say which it means."
          </p>
        }
      }
    }
  </div>
}

// As in "Finance Team and Payroll Access name".
fn subject_and_verb(naming: [GroupId]) -> (Text, Text) {
  subject = wording.series(naming.map(id => state.company.groups[id].name), "and")
  (subject, if naming.size == 1 { "names" } else { "name" })
}
