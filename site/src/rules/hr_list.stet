// Reads HR's list against a directory. It gives either the whole reorganization, or every bad row.
// Whether the end result makes sense is left to the plan, as for any change.
import text_search
import ./change { Event, Reorganization, Transfer }
import ./codes
import ./directory { Department, DepartmentId, Directory, Person, PersonId, StaffNumber }
import ./job { Employment, Family, Job, Level, Office }
import ./lookalikes
import ./spreadsheet { Column, Row, Spreadsheet }
import ./wording

type Action = transfer | hire | leave | department

pub data Fault { key line: Int, reasons: List<Text> }
pub type Reading = no_rows | faulty(List<Fault>) | ready(Reorganization)

// Its hires and departments get unused ids, counting up from `first_id`.
pub fn read(parsed: Spreadsheet, source: Directory, first_id: Int) -> Reading {
  if not parsed.header_flaws.is_empty() {
    return :faulty([Fault { line: 1, reasons: parsed.header_flaws }])
  }

  if parsed.rows.is_empty() { return :no_rows }
  index = Index.of(parsed.rows, source, first_id)
  var list = Reorganization {}, faults = List<Fault>()
  for row in parsed.rows {
    var check = Check { row, index }
    check.add_to(edit list)
    if not check.reasons.is_empty() {
      faults.push(Fault { line: row.line, reasons: check.reasons })
    }
  }

  if faults.is_empty() { :ready(list) } else { :faulty(faults) }
}

// What each number and code stands for, once the list's own hires and departments are counted. Even
// a bad row's count, so that it doesn't spoil the rows that name it.
data Index {
  source: read Directory,
  people: Map<Int, PersonId>,
  departments: Map<Text, DepartmentId>,
  rows_with_number: Map<Int, Int> = Map(),
  rows_creating_code: Map<Text, Int> = Map(),
}

fn Index.of(rows: [Row], source: Directory, first_id: Int) -> Index {
  var index = Index {
    source,
    people: Map.of_pairs(source.people.map((id, it) => (Int(it.number), id))),
    departments: Map.of_pairs(source.departments.map((id, it) => (it.code, id))),
  }

  var id = first_id
  for row in rows {
    while source.has_person(id) or source.has_department(id) { id += 1 }
    if action_of(row) == :department {
      code = codes.read_code(row.cells.get(:department) else continue) else continue
      index.rows_creating_code.increment(code)
      if not index.departments.has(code) { index.departments[code] = id }
    } else {
      number = read_number(row.cells.get(:number) else continue) else continue
      index.rows_with_number.increment(number)
      if action_of(row) == :hire and not index.people.has(number) { index.people[number] = id }
    }

    id += 1
  }

  index
}

fn action_of(row: Row) -> Action? { Action.from_name((try row.cells.get(:action)).lower_ascii()) }

fn read_number(cell: Str) -> StaffNumber? { StaffNumber.of(try cell.parse_digits(10)) }

// One row as it's being checked. Each method gives none for a cell that's blank, and also for one
// that's wrong, after adding the reason.
data Check { row: read Row, index: read Index, reasons: List<Text> = [] }

fn Check.add_to(edit self, edit list: Reorganization) {
  if @row.flaw is some(flaw) { return @reasons.push(flaw) }
  entry = match action_of(@row) {
    some(:transfer) => @transfer()
    some(:hire) => @hire()
    some(:leave) => @employee().map(id => (id, Event.leave))
    some(:department) => {
      if @new_department() is some((id, department)) { list.departments[id] = department }
      return
    }
    none => return @reasons.push("Its Action must be transfer, hire, leave or department.")
  }

  if entry is some((id, event)) { list.people[id] = event }
}

fn Check.transfer(edit self) -> (PersonId, Event)? {
  (found, department, manager) = (@employee(), @department(), @manager())
  (family, level, office, employment) = @job_details()
  person = try found
  (person, :transfer(Transfer { person, department, manager, family, level, office, employment }))
}

fn Check.hire(edit self) -> (PersonId, Event)? {
  @need(Column.all)
  (found, name, department, manager) = (@unused_number(), @name(), @department(), @manager())
  (family, level, office, employment) = @job_details()
  job = Job { family: try family, level: try level, office: try office, employment: try employment }
  person = Person {
    number: try found,
    name: try name,
    department: try department,
    manager: try manager,
    job,
  }

  (@index.people[person.number], :hire(person))
}

fn Check.new_department(edit self) -> (DepartmentId, Department)? {
  @need([:name, :department])
  name = @name()
  code = codes.read_code(try @row.cells.get(:department))
    else return @refuse("A code has up to {codes.longest_code} letters, digits and hyphens.")

  id = @index.departments[code]
  if @index.source.departments.get(id) is some(other) {
    return @refuse("{other.name} already has the code {code}.")
  }

  if @index.rows_creating_code[code] > 1 { return @refuse("More than one row creates {code}.") }
  (id, Department { code, name: try name })
}

fn Check.refuse<T>(edit self, take reason: Text) -> T? {
  @reasons.push(reason)
  none
}

fn Check.need(edit self, columns: [Column]) {
  blank = columns.filter(column => not @row.cells.has(column)).map(column => Text(column.label))
  if not blank.is_empty() { @reasons.push("It has no {wording.series(blank, "or")}.") }
}

fn Check.number_in(edit self, column: Column) -> StaffNumber? {
  cell = try @row.cells.get(column)
  read_number(cell) else return @refuse("{column.label} {cell} isn't a staff number.")
}

fn Check.own_number(edit self) -> StaffNumber? {
  number = try @number_in(:number)
  if @index.rows_with_number[number] > 1 {
    @reasons.push("Number {number} is on more than one row.")
  }

  number
}

fn Check.unused_number(edit self) -> StaffNumber? {
  number = try @own_number()
  holder = @index.source.people.get(@index.people[number]) else return number
  @refuse(
    "Number {number} is taken by {holder.name}{if holder.has_left { ", who has left" } else { "" }}."
  )
}

// Whom a transfer or a leave is about.
fn Check.employee(edit self) -> PersonId? {
  @need([:number])
  number = try @own_number()
  id = @index.people.get(number) else return @refuse("Nobody has the number {number}.")

  // A hire in this same list has been refused for being on two rows.
  person = try @index.source.people.get(id)
  if @row.cells.get(:name) is some(name)
      and lookalikes.key_of(name) != lookalikes.key_of(person.name) {
    return @refuse("Number {number} is {person.name}, not {name}.")
  }

  if person.has_left { return @refuse("Number {number}, {person.name}, has left.") }
  id
}

fn Check.manager(edit self) -> PersonId? {
  number = try @number_in(:manager)
  id = @index.people.get(number) else return @refuse("No manager has the number {number}.")
  if @index.source.has_leaver(id) {
    return @refuse("Manager {number}, {@index.source.people[id].name}, has left.")
  }

  id
}

fn Check.name(edit self) -> Text? {
  name = lookalikes.tidy_name(try @row.cells.get(:name))
  if name.is_empty() { @refuse("It has no Name.") } else { name }
}

fn Check.department(edit self) -> DepartmentId? {
  cell = try @row.cells.get(:department)
  @index.departments.get(cell.upper_ascii())
    else return @refuse("No department has the code {cell}.")
}

fn Check.job_details(edit self) -> (Family?, Level?, Office?, Employment?) {
  (
    @choice(:family, Family.all.map(it => it.label)).map(at => Family.all[at]),
    @choice(:level, Level.all.map(it => it.label)).map(at => Level.all[at]),
    @choice(:office, Office.all.map(it => it.label)).map(at => Office.all[at]),
    @choice(:employment, Employment.all.map(it => it.label)).map(at => Employment.all[at]),
  )
}

fn Check.choice(edit self, column: Column, labels: [Str]) -> Int? {
  cell = try @row.cells.get(column)
  labels.find_where(label => text_search.equals_no_case(label, cell)) else {
    allowed = wording.series(labels.map(it => Text(it)), "or")
    return @refuse("There's no {column.name} called {cell}. Use {allowed}.")
  }
}
