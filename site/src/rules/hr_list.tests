import random
import ./fixtures { ben, cy, eve, flo, sales, small_company }
import ./model
import ./plan { Plan }

const header = "Action,Number,Name,Department,Manager,Family,Level,Office,Employment"

// Flo, who was number 6, has left.
fn without_flo() -> Directory {
  model.outcome(small_company(), [
    :reorganize(Reorganization { people: Map.of([flo], id => (id, Event.leave)) }),
  ]).directory
}

fn reading(rows: [Text], first_id: Int = 100) -> Reading {
  read(Spreadsheet.of("{header}\n{rows.join("\n")}"), without_flo(), first_id)
}

fn faults(rows: [Text]) -> List<Text> {
  :faulty(found) = reading(rows) else return []
  found.map(it => "{it.line}: {it.reasons.join(" ")}")
}

test "a row may name a manager and a department that later rows bring" {
  job = Job { family: :data_science, level: :mid, office: :new_york, employment: :intern }
  expect reading([
    "TRANSFER,003,cÿ,new-1,0070,,SENIOR,,",
    "Hire,70,Gus  Hill,sal-1,2,data,mid-level,new york,intern",
    "leave,5,,whatever,is,in,the,other,cells",
    "department,,Labs,New-1",
    "transfer,2",
  ])
    == :ready(Reorganization {
      departments: Map.of_pairs([(103, Department { code: "NEW-1", name: "Labs" })]),
      people: Map.of_pairs([
        (
          cy,
          Event.transfer(Transfer { person: cy, department: 103, manager: 101, level: :senior }),
        ),
        (
          101,
          Event.hire(Person { number: 70, name: "Gus Hill", department: sales, manager: ben, job }),
        ),
        (eve, Event.leave),
        (ben, Event.transfer(Transfer { person: ben })),
      ]),
    })
}

const rest_of_hire = "ENG-1,1,Legal,Junior,Berlin,Intern"

test "a hire never gets an id that's in use" {
  expect reading(["hire,7,Gus,{rest_of_hire}"], first_id: 0) is :ready(list)
    and list.people.keys() == [6]
}

test "each kind of bad row has its reason" {
  (row, reason): (Text, Text) = each(
    ("promote,2", "Its Action must be transfer, hire, leave or department."),
    (",2", "Its Action must be transfer, hire, leave or department."),
    ("leave,,Ben", "It has no Number."),
    ("leave,0", "Number 0 isn't a staff number."),
    ("leave,-2", "Number -2 isn't a staff number."),
    ("leave,2.0", "Number 2.0 isn't a staff number."),
    ("leave,99999999999999999999", "Number 99999999999999999999 isn't a staff number."),
    ("leave,7", "Nobody has the number 7."),
    ("leave,6", "Number 6, Flo, has left."),
    ("transfer,6", "Number 6, Flo, has left."),
    ("transfer,2,Cy", "Number 2 is Ben, not Cy."),
    (
      "transfer,2,,ENG-9,Ada",
      "No department has the code ENG-9. Manager Ada isn't a staff number.",
    ),
    ("transfer,2,,,7", "No manager has the number 7."),
    ("transfer,2,,,6", "Manager 6, Flo, has left."),
    (
      "transfer,2,,,,,,,Temp",
      "There's no employment called Temp. Use Employee, Contractor or Intern.",
    ),
    ("transfer,2,,,,,,,,Extra", "It has more cells than the header."),
    ("hire,2,Gus,{rest_of_hire}", "Number 2 is taken by Ben."),
    ("hire,6,Gus,{rest_of_hire}", "Number 6 is taken by Flo, who has left."),
    ("hire,7,\u{200b},{rest_of_hire}", "It has no Name."),
    ("hire,7,Gus,ENG-1,,Legal,,Berlin", "It has no Manager, Level or Employment."),
    ("department", "It has no Name or Department."),
    ("department,,Labs,A B", "A code has up to 12 letters, digits and hyphens."),
    ("department,,Labs,eng-1", "Engineering already has the code ENG-1."),
  )
  expect faults(["transfer,4", row]) == ["3: {reason}"]
}

test "a number or a new code on two rows is bad on both" {
  expect faults(["hire,7,Gus,{rest_of_hire}", "leave,4", "leave,007"])
    == ["2: Number 7 is on more than one row.", "4: Number 7 is on more than one row."]
  expect faults(["department,,Labs,A", "department,,Works,a"])
    == ["2: More than one row creates A.", "3: More than one row creates A."]
}

test "a bad row doesn't spoil those that name what it brings" {
  expect faults(["transfer,4,,NEW-1,7", "hire,7,,{rest_of_hire}", "department,,,NEW-1"])
    == ["3: It has no Name.", "4: It has no Name."]
  expect faults(["transfer,4,,,7", `hire,7,"Gus`]) is [only]
    and only.starts_with("3: A quoted cell")
}

expect reading([]) == :no_rows and reading([",,,", ""]) == :no_rows
expect read(Spreadsheet.of("leave,4"), without_flo(), 100) is :faulty([Fault { line: 1, .. }])

fn draw(edit rng: random.Rng, choices: [Str]) -> Str { choices[rng.below(choices.size)] }

fn draw_row(edit rng: random.Rng) -> Text {
  (known, fresh) = (1 + rng.below(6), 7 + rng.below(2))
  (code, manager) = (draw(edit rng, ["ENG-1", "SAL-1", "ENG-1", "NEW-1"]), 1 + rng.below(7))
  match rng.below(7) {
    0 | 1 => "hire,{fresh},Gus,{code},{manager},Legal,Junior,Berlin,{draw(edit rng, ["Employee", "Contractor", ""])}"
    2 => "leave,{known}"
    3 => "department,,Labs,{draw(edit rng, ["NEW-1", "NEW-2"])}"
    4 => "transfer,{known},,{code}"
    else => "transfer,{known},,,{manager},,,,{draw(edit rng, ["", "Contractor"])}"
  }
}

// Each membership, as a staff number and a group, or none if the list is refused.
fn memberships_after(rows: [Text]) -> List<(Int, Int)>? {
  var current = Plan.of(small_company())
  parsed = Spreadsheet.of("{header}\n{rows.join("\n")}")
  :ready(list) = read(parsed, current.proposed.company.directory, 100) else return none

  // No row is dropped, and only its end result can refuse a list that has been read.
  expect list.people.size + list.departments.size == rows.size
  current.stage([:reorganize(list)]) catch refusal {
    expect refusal.problem is :reporting_loop(_) | :reports_to_leaver(_)
    return none
  }

  var found = List<(Int, Int)>()
  for id, profile in current.proposed.profiles {
    found.extend(profile.groups.map(group => (Int(current.proposed.person(id).number), group)))
  }

  found.sorted()
}

test "the order of the rows changes neither whether a list is refused nor any group" (seed: u64) {
  var rng = random.new(seed)
  for _ in 0..20 {
    var rows = List<Text>()
    for _ in 0..2 + rng.below(4) { rows.push(draw_row(edit rng)) }
    expected = memberships_after(rows)
    rng.shuffle(edit rows)
    expect memberships_after(rows) == expected
  }
}

type Separator = comma | tab

// Reads rows whose cells are given with | between them.
fn read_lines(lines: [Text], separator: Separator, ending: Str = "\n") -> Reading {
  text = lines.join(ending).replace("|", if separator == :comma { "," } else { "\t" })
  read(Spreadsheet.of(text), small_company().directory, 100)
}

const scraps: List<Text> = [`"`, `"`, `""`, "|", " ", "a", `14"`, `"b"`]

fn draw_note(edit rng: random.Rng) -> Text {
  var note = ""
  for _ in 0..rng.below(4) { note += scraps[rng.below(scraps.size)] }
  note
}

test "whatever the notes say, every line is a row, and is bad just if it's bad by itself" (
  seed: u64,
  separator: Separator,
) {
  var rng = random.new(seed)
  heading = Text("Before|Action|Number|After")
  for ending in ["\n", "\r\n", "\r"] {
    var lines: List<Text> = [heading], leavers = List<Int>(), bad_lines = List<Int>()
    for person in 0..1 + rng.below(6) {
      if rng.below(5) == 0 { lines.push(" ") }
      before = if rng.below(5) == 0 { draw_note(edit rng) } else { "" }
      row = "{before}|leave|{person + 1}|{draw_note(edit rng)}"
      lines.push(row)
      leavers.push(person)
      if read_lines([heading, row], separator) is not :ready(_) { bad_lines.push(lines.size) }
    }

    match read_lines(lines, separator, ending: ending) {
      :ready(list) => expect list.people.keys() == leavers and bad_lines.is_empty()
      :faulty(found) => expect found.map(it => it.line) == bad_lines
      :no_rows => panic("it has rows")
    }
  }
}

test "a cell that runs over is refused for that, in any column of the header or of a row" {
  (separator, column, line) = (each(Separator.comma, :tab), each(0..3), each(1, 2))
  opening = each(`"`, ` "a`, `"a""`, `"Name, office, or`, "\"a\tName\tb")
  var cells: List<List<Text>> = [["Action", "Number"], ["leave", "4"]]
  for at, edit row in cells {
    row.insert(column, if at + 1 == line { "{opening}\nc\"" } else { "d" })
  }

  expect read_lines(cells.map(it => it.join("|")), separator) is :faulty([first, ..])
    and first.line == line
    and first.reasons.any(it => it.contains("a cell can't run over several lines"))
}
