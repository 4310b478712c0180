// A slow and obvious model of what README.md says, for tests to compare the rules with. It shares
// their types, and calls none of their functions.
import ./change { Change, Transfer }
import ./groups { Clause, Rule }
import ./job { Field }
import ./roster { Company, Problem }

pub fn detail(company: Company, person: Int, field: Field) -> Text {
  record = company.directory.people[person]
  match field {
    :department => company.directory.departments[record.department].code
    :office => record.job.office.label
    :family => record.job.family.label
    :level => record.job.level.label
    :employment => record.job.employment.label
  }
}

// It ends even if the managers form a loop.
pub fn is_under(company: Company, person: Int, top: Int) -> Bool {
  var at = person
  for _, _ in company.directory.people {
    at = company.directory.people.get(at)?.manager else return false
    if at == top { return true }
  }

  false
}

pub fn meets(company: Company, person: Int, clause: Clause) -> Bool {
  match clause.condition {
    :detail(field, values) => values.has(detail(company, person, field))
    :under(top) => is_under(company, person, top)
    :member_of(other) => is_member(company, person, other)
  }
}

pub fn passes(rule: Rule, is_met: fn(Clause) -> Bool) -> Bool {
  passed = rule.clauses.count(clause => is_met(clause) != clause.is_negated)
  if rule.mode == :all { passed == rule.clauses.size } else { passed > 0 }
}

pub fn works_at(company: Company, person: Int) -> Bool {
  company.directory.people.get(person)?.has_left == false
}

pub fn is_member(company: Company, person: Int, id: Int) -> Bool {
  if not works_at(company, person) { return false }
  group = company.groups.get(id) else return false
  passes(group.rule, clause => meets(company, person, clause))
}

pub fn names(company: Company, id: Int, other: Int) -> Bool {
  group = company.groups.get(id) else return false
  group.rule.clauses.any(clause => clause.condition == :member_of(other))
}

fn make_move(edit company: Company, move: Transfer) {
  edit person = company.directory.people[move.person]
  if move.department is some(id) { person.department = id }
  if move.manager is some(id) { person.manager = id }
  if move.family is some(family) { person.job.family = family }
  if move.level is some(level) { person.job.level = level }
  if move.office is some(office) { person.job.office = office }
  if move.employment is some(terms) { person.job.employment = terms }
}

// Each change moves only those who are on the staff by then, takes nobody's id, and leaves nothing
// that it names missing.
pub fn can_make(start: Company, changes: [Change]) -> Bool {
  var company = copy start
  for next in changes {
    (people, departments) = (company.directory.people, company.directory.departments)
    is_possible = match next {
      :transfer(move) => works_at(company, move.person)
      :recode(id, _) => departments.has(id)
      :merge(from, into) => departments.has(from) and departments.has(into)
      :reorganize(list) => list.departments.all((id, _) => not departments.has(id))
        and list.people.all((id, event) => if event is :hire(_) {
          not people.has(id)
        } else {
          works_at(company, id)
        })
      else => true
    }

    if not is_possible { return false }
    company = outcome(company, [next])
    for _, person in company.directory.people {
      if not company.directory.departments.has(person.department) { return false }
      if person.manager is some(id) and not company.directory.people.has(id) { return false }
    }
  }

  true
}

// Every department still remembers all the codes that it has had.
pub fn midway(start: Company, changes: [Change]) -> Company {
  var company = copy start
  for next in changes {
    match next {
      :transfer(move) => make_move(edit company, move)
      :reorganize(list) => {
        for id, department in list.departments { company.directory.departments[id] = department }
        for id, event in list.people {
          match event {
            :transfer(move) => make_move(edit company, move)
            :hire(person) => company.directory.people[id] = person
            :leave => {
              company.directory.people[id].has_left = true
              company.directory.people[id].manager = none
            }
          }
        }
      }
      :recode(id, code) => {
        edit department = company.directory.departments[id]
        department.former_codes.push(department.code)
        department.code = code
      }
      :merge(from, into) => for _, edit person in company.directory.people {
        if person.department == from and not person.has_left { person.department = into }
      }
      :save_group(id, group) => company.groups[id] = group
      :delete_group(id) => _ = company.groups.swap_remove(id)
    }
  }

  company
}

pub fn codes_of(company: Company) -> List<Text> {
  company.directory.departments.map((_, it) => it.code)
}

pub fn forgetting(take company: Company, codes: [Text]) -> Company {
  for _, edit department in company.directory.departments {
    department.former_codes = department.former_codes.filter(former => not codes.has(former))
  }

  company
}

pub fn outcome(start: Company, changes: [Change]) -> Company {
  if changes.is_empty() { return start }
  company = midway(start, changes)
  forgetting(company, codes_of(company))
}

// All that has to be the same, in whatever order the changes are accepted.
pub fn essence(take company: Company) -> Company {
  for _, edit person in company.directory.people {
    if person.has_left { person.department = 0 }
  }

  for _, edit department in company.directory.departments { department.former_codes.sort() }
  company
}

fn reaches(company: Company, from: Int, to: Int, hops: Int) -> Bool {
  hops > 0
    and company.groups.any(
      (next, _) => names(company, from, next)
        and (next == to or reaches(company, next, to, hops - 1))
    )
}

fn names_a_missing_group(company: Company, id: Int) -> Bool {
  company.groups[id].rule.clauses.any(
    clause => clause.condition is :member_of(other) and not company.groups.has(other)
  )
}

fn names_a_missing_manager(company: Company) -> Bool {
  company.groups.any(
    (_, group) => group.rule.clauses.any(
      it => it.condition is :under(id) and not company.directory.people.has(id)
    )
  )
}

fn is_code_shared(company: Company, code: Str) -> Bool {
  company.directory.departments.count((_, it) => it.code == code) > 1
}

fn is_number_shared(company: Company, number: Int) -> Bool {
  company.directory.people.count((_, it) => it.number == number) > 1
}

fn stranded(company: Company) -> List<Int> {
  company.directory.people
    .filter((_, it) => it.manager is some(manager) and not works_at(company, manager))
    .keys()
}

// Only for names without accents, whose only invisible character is a zero-width space.
fn as_read(name: Str) -> Text { name.replace("\u{200b}", "").lower_ascii() }

fn is_name_shared(company: Company, name: Str) -> Bool {
  company.groups.count((_, it) => as_read(it.name) == as_read(name)) > 1
}

fn is_ring(path: [Int], leads_to: fn(Int, Int) -> Bool) -> Bool {
  for at, stop in path {
    if not leads_to(stop, path[(at + 1) % path.size]) { return false }
  }

  not path.is_empty()
}

// These two are only for changes that can be made.
pub fn is_sound(company: Company) -> Bool {
  if names_a_missing_manager(company) { return false }
  for id, group in company.groups {
    if group.rule.clauses.is_empty() or reaches(company, id, id, company.groups.size) {
      return false
    }

    if names_a_missing_group(company, id) or is_name_shared(company, group.name) { return false }
  }

  for id, person in company.directory.people {
    if is_under(company, id, id) or is_number_shared(company, person.number) { return false }
  }

  stranded(company).is_empty()
    and not company.directory.departments.any((_, it) => is_code_shared(company, it.code))
}

pub fn has_problem(company: Company, problem: Problem) -> Bool {
  match problem {
    :cycle(path) => is_ring(path, (id, next) => names(company, id, next))
    :needs_missing_group(id) => names_a_missing_group(company, id)
    :reporting_loop(path) =>
      is_ring(path, (id, next) => company.directory.people[id].manager == next)
    :reports_to_leaver(reports) =>
      not reports.is_empty() and reports.sorted() == stranded(company).sorted()
    :code_taken(code) => is_code_shared(company, code)
    :name_taken(name) => is_name_shared(company, name)
    :number_taken(number) => is_number_shared(company, number)
    :empty_rule(id) => company.groups[id].rule.clauses.is_empty()
    :unknown_record => names_a_missing_manager(company)
  }
}

// Something that can be taken back by itself, as one group's rule sees it.
pub type Reason =
  | edited
  | transferred
  | recoded(department: Int)
  | changed(Field)
  | crossed(top: Int)
  | moved(group: Int)

pub fn code_of(company: Company, department: Int) -> Text {
  company.directory.departments[department].code
}

fn codes_asked(rule: Rule) -> List<(Text, Bool)> {
  var asks = List<(Text, Bool)>()
  for clause in rule.clauses {
    :detail(:department, codes) = clause.condition else continue
    for asked in codes { asks.push((asked, clause.is_negated)) }
  }

  asks
}

// Some clause about the department holds for the first code, and not for the second.
fn prefers(rule: Rule, first: Text, second: Text) -> Bool {
  rule.clauses.any(
    clause => clause.condition is :detail(:department, codes)
      and codes.has(first) != clause.is_negated
      and codes.has(second) == clause.is_negated
  )
}

// The edit makes the rule ask of a department's new code what it asked of the old one, and no
// clause still prefers the code that the old rule did.
fn follows(was: Company, now: Company, id: Int, department: Int) -> Bool {
  if not was.directory.departments.has(department) { return false }
  (old_code, new_code) = (code_of(was, department), code_of(now, department))
  rule = now.groups[id].rule
  (old_asks, new_asks) = (codes_asked(was.groups[id].rule), codes_asked(rule))
  old_asks.any(
    ((asked, is_negated)) => asked == old_code
      and new_asks.has((new_code, is_negated))
      and not old_asks.has((new_code, is_negated))
      and not if is_negated {
        prefers(rule, new_code, old_code)
      } else {
        prefers(rule, old_code, new_code)
      }
  )
}

fn is_member_without(was: Company, now: Company, person: Int, id: Int, undone: [Reason]) -> Bool {
  edited = if undone.has(:edited) { was } else { now }
  department =
    (if undone.has(:transferred) { was } else { now }).directory.people[person].department
  recoded = if follows(was, now, id, department) {
    edited
  } else if undone.has(:recoded(department)) and was.directory.departments.has(department) {
    was
  } else {
    now
  }

  passes(edited.groups[id].rule, clause => match clause.condition {
    :detail(:department, codes) => codes.has(code_of(recoded, department))
    else => meets(if undone.has(reason_in(clause)) { was } else { now }, person, clause)
  })
}

fn reason_in(clause: Clause) -> Reason {
  match clause.condition {
    :detail(:department, _) => :transferred
    :detail(field, _) => :changed(field)
    :under(top) => :crossed(top)
    :member_of(other) => :moved(other)
  }
}

// Tries every subset, and returns all that's in one that works and has nothing to spare.
fn in_least_subsets<T: Key + Copy>(items: [T], works: fn(List<T>) -> Bool) -> Set<T> {
  var least = List<Int>(), found = Set<T>()
  for mask in 0..1 << items.size {
    if least.any(smaller => (smaller & mask) == smaller) { continue }
    var subset = List<T>()
    for at, item in items {
      if (mask >> at) % 2 == 1 { subset.push(item) }
    }

    if works(subset) {
      least.push(mask)
      found.extend(subset)
    }
  }

  found
}

// The reasons for a move in a group that's neither created nor deleted.
pub fn reasons(was: Company, now: Company, person: Int, id: Int) -> Set<Reason> {
  var suspects = Set.of([Reason.edited])
  for company in [was, now] {
    suspects.add(:recoded(company.directory.people[person].department))
    suspects.extend(company.groups[id].rule.clauses.map(reason_in))
  }

  was_in = is_member(was, person, id)
  in_least_subsets(
    suspects.keys(),
    undone => is_member_without(was, now, person, id, undone) == was_in,
  )
}

pub fn stays(was: Company, now: Company, person: Int) -> Bool {
  works_at(was, person) and works_at(now, person)
}

// A line can pass through a hire or a leaver, whichever side they're on.
fn has_crossed(was: Company, now: Company, person: Int, top: Int) -> Bool {
  if not stays(was, now, person) { return person != top }
  is_under(was, person, top) != is_under(now, person, top)
}

// Whether the person would be under `top` if the `undone` had their old managers, or none if that
// makes a loop. Whoever hasn't crossed counts as fixed, like a group that the person didn't move
// in.
fn is_under_without(was: Company, now: Company, person: Int, top: Int, undone: [Int]) -> Bool? {
  var at = person
  for _, _ in now.directory.people {
    at = (if undone.has(at) or not works_at(now, at) {
      was
    } else {
      now
    }).directory.people[at].manager else return false

    if at == top { return true }
    if not has_crossed(was, now, at, top) { return is_under(now, at, top) }
  }

  none
}

// Whose new managers are to blame for the person's crossing into or out of `top`'s line.
pub fn movers(was: Company, now: Company, person: Int, top: Int) -> Set<Int> {
  in_least_subsets(
    was.directory.people.keys().filter(id => stays(was, now, id)),
    undone => is_under_without(was, now, person, top, undone) == is_under(was, person, top),
  )
}

// Old and new managers lead from the person to `who`, and all of them have crossed `top`'s line.
pub fn is_linked(was: Company, now: Company, person: Int, who: Int, top: Int) -> Bool {
  var reached = Set.of([person])
  for _, _ in now.directory.people {
    for id in reached.keys() {
      if not has_crossed(was, now, id, top) { continue }
      reached.extend([was, now].filter_map(it => it.directory.people.get(id)?.manager))
    }
  }

  reached.has(who)
}
