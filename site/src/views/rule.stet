// A rule in words. Given someone's profile, it also marks which clauses hold for them.
import icons { Icon }
import ../rules/groups { Clause, Rule }
import ../rules/roster { Profile }
import ../rules/wording
import ./names { GroupLink, PersonButton }

pub view RuleCard(rule: Rule, profile: Profile? = none) {
  <div class="rule">
    if rule.clauses.size > 1 { <small>"Match {rule.mode.name} of these"</small> }
    <ul>
      for at, clause in rule.clauses key at {
        <li>
          if profile is some(it) { <Verdict holds={clause.holds(it.facts, it.groups)}/> }
          <ClauseWords clause={clause}/>
        </li>
      }
    </ul>
  </div>
}

view Verdict(holds: Bool) {
  <span class="verdict" class.gain={holds} class.loss={not holds}>
    <Icon name={if holds { icons.check } else { icons.x }}/>
    <span class="sr-only">
      if holds { "Yes: " } else { "No: " }
    </span>
  </span>
}

view ClauseWords(clause: Clause) {
  <span>"{wording.clause_lead(clause)} "</span>
  match clause.condition {
    :detail(_, values) => <b>{wording.series(values, "or")}</b>
    :under(manager) => <PersonButton id={manager}/>
    :member_of(group) => <GroupLink id={group}/>
  }
}
