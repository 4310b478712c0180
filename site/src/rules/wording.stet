// Puts rules, changes and causes into words.
import ./causes { Cause }
import ./change { Change, Reorganization, Transfer }
import ./directory { Department, DepartmentId, Directory, Person, PersonId }
import ./groups { Clause, Group, GroupId, Groups, Rule }
import ./movement { Totals }
import ./namesakes { Namesakes }
import ./plan { Plan }
import ./roster { Roster }

pub data Description { title: Text, details: List<Text>, rows: List<Text> = [] }

// Joins words as in "A, B or C".
pub fn series(words: [Text], conjunction: Str) -> Text {
  last = words.last() else return ""
  if words.size == 1 { last } else { "{words[..words.size - 1].join(", ")} {conjunction} {last}" }
}

// Each count comes with its noun for one and for many. Those of zero are left out.
pub fn series_of_counts(counts: [(Int, Str, Str)]) -> Text {
  series(
    counts.filter(it => it.0 > 0).map(((count, one, many)) => count.with_noun(one, many)),
    "and",
  )
}

pub fn name_of(roster: Roster, person: PersonId?) -> Text {
  roster.label(person else return "nobody")
}

// A clause's words, up to the values, the manager or the group that it names.
pub fn clause_lead(clause: Clause) -> Text {
  verb = if clause.is_negated { "is not" } else { "is" }
  match clause.condition {
    :detail(field, _) => "{field.label} {verb}"
    :under(_) => if clause.is_negated { "Not under" } else { "Under" }
    :member_of(_) => if clause.is_negated { "Not in" } else { "In" }
  }
}

pub fn clause_text(clause: Clause, named: Groups, roster: Roster) -> Text {
  object: Text = match clause.condition {
    :detail(_, values) => series(values, "or")
    :under(manager) => roster.label(manager)
    :member_of(id) => named.get(id)?.name else "a deleted group"
  }

  "{clause_lead(clause)} {object}"
}

pub fn rule_text(rule: Rule, roster: Roster) -> Text {
  rule.clauses
    .map(clause => clause_text(clause, roster.company.groups, roster))
    .join(if rule.mode == :all { " AND " } else { " OR " })
}

pub fn cause_text(cause: Cause, current: Plan) -> Text {
  now = current.proposed
  match cause {
    :recoded(from, to) => "{from} is recoded as {to}"
    :detail(:department, from, to) => "Moves from {from} to {to}"
    :detail(field, from, to) => "{field.label} changes from {from} to {to}"
    :new_manager(who, top, is_under) => {
      effect = if is_under { "puts them under" } else { "takes them out from under" }
      "{now.label(who)} now reports to {name_of(now, now.person(who).manager)}, which {effect} {now.label(top)}"
    }
    :rule_edited => "The rule is edited"
    :group_created => "The group is created"
    :group_deleted => "The group is deleted"
    :hired => "Is hired"
    :left => "Leaves the company"
  }
}

// A sentence for each leaver whom someone would still report to.
pub fn stranded_sentences(reports: [PersonId], source: Directory) -> List<Text> {
  namesakes = Namesakes.of(source.people)
  var teams = Map<PersonId, List<Text>>()
  for id in reports {
    leaver = source.people[id].manager else panic("they report to a leaver")
    teams.get_or_insert(leaver, []).push(namesakes.label(source.people[id]))
  }

  teams.map(
    (
      leaver,
      names,
    ) => "{series(names, "and")} would report to a leaver, {namesakes.label(source.people[leaver])}."
  )
}

pub fn count_moves(totals: Totals) -> List<Text> {
  [
    totals.arrivals.with_noun("arrival", "arrivals"),
    totals.departures.with_noun("departure", "departures"),
  ]
}

// What accepting the one change with this title has done.
pub fn describe_acceptance(title: Str, totals: Totals) -> Text {
  "Accepted “{title}”, with {series(count_moves(totals), "and")}."
}

// Each change is described as it finds the company, after those that were staged before it.
pub fn describe_staged(current: Plan) -> List<Description> {
  var company = copy current.accepted.company, descriptions = List<Description>()
  for next in current.staged {
    descriptions.push(describe(next, company.directory, current))
    change.apply(edit company, next)
  }

  descriptions
}

fn describe(next: Change, source: Directory, current: Plan) -> Description {
  match next {
    :transfer(transfer) => Description {
      title: "Transfer {current.proposed.label(transfer.person)}",
      details: transfer_details(
        transfer,
        source.people[transfer.person],
        source.departments,
        current.proposed,
      ),
    }
    :recode(id, code) => Description {
      title: "Recode {source.departments[id].name}",
      details: ["{source.departments[id].code} → {code}"],
    }
    :merge(from, into) => {
      moving = source.headcount(from).with_noun("person", "people")
      Description {
        title: "Merge {source.departments[from].name}",
        details: ["{moving} → {source.departments[into].label()}"],
      }
    }
    :save_group(id, group) => describe_group(id, group, current)
    :delete_group(id) => Description { title: "Delete {current.group_name(id)}", details: [] }
    :reorganize(list) => describe_list(list, source, current.proposed)
  }
}

// How many rows have each action, for the actions that the list has.
pub fn count_actions(list: Reorganization) -> Text {
  series_of_counts([
    (list.people.count((_, it) => it is :transfer(_)), "transfer", "transfers"),
    (list.people.count((_, it) => it is :hire(_)), "hire", "hires"),
    (list.people.count((_, it) => it is :leave), "leaver", "leavers"),
    (list.departments.size, "new department", "new departments"),
  ])
}

type Departments = Map<DepartmentId, Department>

fn describe_list(list: Reorganization, source: Directory, roster: Roster) -> Description {
  var departments = copy source.departments, rows = List<Text>()
  for id, department in list.departments {
    departments[id] = department
    rows.push("Create {department.label()}")
  }

  for id, event in list.people {
    who = roster.person(id).numbered_name()
    rows.push(match event {
      :transfer(transfer) => {
        was = source.people[id]
        changed = Transfer.between(id, was, transfer.applied_to(was))
        details = transfer_details(changed, was, departments, roster)
        "Transfer {who}: {if details.is_empty() { "no change" } else { details.join(", ") }}"
      }
      :hire(person) => "Hire {who}: {hire_details(person, departments, roster).join(", ")}"
      :leave => "{who} leaves"
    })
  }

  Description {
    title: "List of {rows.size.with_noun("row", "rows")}",
    details: [count_actions(list)],
    rows,
  }
}

fn hire_details(person: Person, departments: Departments, roster: Roster) -> List<Text> {
  job = person.job
  [
    departments[person.department].code,
    "Manager: {name_of(roster, person.manager)}",
    job.family.label,
    job.level.label,
    job.office.label,
    job.employment.label,
  ]
}

fn transfer_details(
  transfer: Transfer,
  was: Person,
  departments: Departments,
  roster: Roster,
) -> List<Text> {
  var details = List<Text>()
  if transfer.department is some(id) {
    details.push("{departments[was.department].code} → {departments[id].code}")
  }

  if transfer.manager is some(id) {
    details.push("Manager: {name_of(roster, was.manager)} → {roster.label(id)}")
  }

  if transfer.family is some(family) { details.push("{was.job.family.label} → {family.label}") }
  if transfer.level is some(level) { details.push("{was.job.level.label} → {level.label}") }
  if transfer.office is some(office) { details.push("{was.job.office.label} → {office.label}") }
  if transfer.employment is some(terms) {
    details.push("{was.job.employment.label} → {terms.label}")
  }

  details
}

fn describe_group(id: GroupId, group: Group, current: Plan) -> Description {
  (before, after) = (current.accepted.company.groups, current.proposed.company.groups)
  was = before.get(id) else return Description {
    title: "Create {group.name}",
    details: [rule_text(group.rule, current.proposed)],
  }

  var details = List<Text>()
  if was.name != group.name { details.push("Was called {was.name}") }
  if was.grants != group.grants {
    details.push("Grants: {if group.grants.is_empty() { "nothing" } else { group.grants }}")
  }

  if was.rule.mode != group.rule.mode {
    details.push("Match {was.rule.mode.name} → match {group.rule.mode.name}")
  }

  for clause in was.rule.clauses {
    if not group.rule.clauses.has(clause) {
      details.push("− {clause_text(clause, before, current.proposed)}")
    }
  }

  for clause in group.rule.clauses {
    if not was.rule.clauses.has(clause) {
      details.push("+ {clause_text(clause, after, current.proposed)}")
    }
  }

  Description { title: "Edit {group.name}", details }
}
