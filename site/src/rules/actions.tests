// What a random test may do to the small company. There are few of each thing, so that steps often
// collide.
import ./change { Change, Reorganization, Transfer }
import ./directory { Department, Person }
import ./groups { Clause, Condition, Group, Mode, Rule }
import ./job { Employment, Family, Job, Level, Office }

// People 6 and 7, department 3 and group 15 don't exist at first.
pub type Who = Int where 0 <= it <= 7
pub type Which = Int where 10 <= it <= 15
pub type Unit = Int where 0 <= it <= 3
pub type Pick = Int where 0 <= it <= 2
pub type Code = Int where 0 <= it <= 4

// Most of the small company has the first of each.
const codes: List<Text> = ["ENG-1", "SAL-1", "HQ-1", "NEW-1", "NEW-2"]
const offices: List<Office> = [:london, :berlin, :toronto]
const families: List<Family> = [:engineering, :sales, :legal]
const levels: List<Level> = [:mid, :senior, :junior]
const terms: List<Employment> = [:employee, :contractor, :intern]

pub type Ask =
  | code(Code)
  | either_code(Code, Code)
  | office(Pick)
  | family(Pick)
  | level(Pick)
  | employment(Pick)
  | under(Who)
  | member_of(Which)

// Each clause is a question, and whether it's negated.
pub type Asks = List<(Ask, Bool)> where 1 <= it.size <= 3

pub data Posting {
  department: Unit? = none,
  manager: Who? = none,
  office: Pick? = none,
  family: Pick? = none,
  level: Pick? = none,
  employment: Pick? = none,
}

pub type Row =
  | transfer(Who, Posting)
  | hire(is_second: Bool, Unit, manager: Who)
  | leave(Who)
  | department(Code)

pub type Rows = List<Row> where 1 <= it.size <= 4

pub type Action =
  | list(Rows)
  | transfer(Who, Posting)
  | report(Who, Who)
  | recode(Unit, Code)
  | merge(Unit, Unit)
  | edit_rule(Which, Mode, Asks)
  | take_name(Which, from: Which, is_disguised: Bool)
  | put_back(Which)
  | delete(Which)
  | unstage(Pick)
  | discard
  | accept
  | accept_only(Pick)

fn clause_for(ask: Ask, is_negated: Bool) -> Clause {
  condition: Condition = match ask {
    :code(code) => :detail(:department, [codes[code]])
    :either_code(first, second) => :detail(:department, [codes[first], codes[second]])
    :office(pick) => :detail(:office, [offices[pick].label])
    :family(pick) => :detail(:family, [families[pick].label])
    :level(pick) => :detail(:level, [levels[pick].label])
    :employment(pick) => :detail(:employment, [terms[pick].label])
    :under(who) => :under(who)
    :member_of(which) => :member_of(which)
  }

  Clause { condition, is_negated }
}

fn transfer_for(person: Who, to: Posting) -> Transfer {
  Transfer {
    person,
    department: to.department.map(id => Int(id)),
    manager: to.manager.map(id => Int(id)),
    office: to.office.map(pick => offices[pick]),
    family: to.family.map(pick => families[pick]),
    level: to.level.map(pick => levels[pick]),
    employment: to.employment.map(pick => terms[pick]),
  }
}

fn list_for(rows: [Row]) -> Reorganization {
  var list = Reorganization {}
  for row in rows {
    match row {
      :transfer(person, to) => list.people[person] = :transfer(transfer_for(person, to))
      :hire(is_second, department, manager) => {
        id = if is_second { 7 } else { 6 }
        job = Job { family: :engineering, level: :mid, office: :berlin, employment: :employee }
        list.people[id] = :hire(Person { number: id + 1, name: "Gus", department, manager, job })
      }
      :leave(person) => list.people[person] = :leave
      :department(code) => list.departments[3] = Department { code: codes[code], name: "New" }
    }
  }

  list
}

// It's none for an action that stages nothing.
pub fn Action.change(self, accepted: groups.Groups) -> Change? {
  match self {
    :list(rows) => :reorganize(list_for(rows))
    :transfer(person, to) => :transfer(transfer_for(person, to))
    :report(person, manager) => :transfer(Transfer { person, manager })
    :recode(unit, code) => :recode(unit, codes[code])
    :merge(from, into) => :merge(from, into)
    :edit_rule(which, mode, asks) => {
      clauses = asks.map(((ask, is_negated)) => clause_for(ask, is_negated))
      :save_group(which, Group { name: "Group {which}", rule: Rule { mode, clauses } })
    }
    :take_name(which, from, is_disguised) => {
      name = (try accepted.get(from)).name.upper_ascii()
        + if is_disguised { "\u{200b}" } else { "" }
      :save_group(which, Group { ..try accepted.get(which), name })
    }
    :put_back(which) => :save_group(which, try accepted.get(which))
    :delete(which) => :delete_group(which)
    :unstage(_) | :discard | :accept | :accept_only(_) => none
  }
}
