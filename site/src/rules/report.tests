import ./change { Transfer }
import ./fixtures { all_of, cy, engineers, has, sales, small_company }

data Line { group: Text, move: Text, person: Text, why: Text, number: Int }

Line is csv.Csv {
  group as "Group"
  move as "Move"
  person as "Person"
  why as "Why"
  number as "Number"
}

test "each move is a row, with its chain" {
  current = Plan.of(small_company(), [:transfer(Transfer { person: cy, employment: :contractor })])
  lines = csv.decode<Line>(as_csv(current), ',')
  expect lines.map(it => "{it.person}, {it.move}, {it.group}")
    == ["Cy, Arrival, Contractors", "Cy, Departure, Deployers", "Cy, Arrival, Visitors"]
  expect lines[1].why
    == "Employment changes from Employee to Contractor → joins Contractors → leaves Deployers"
}

test "a move with two causes has both, and the CSV is safe to open" {
  current = Plan.of(small_company(), [
    :transfer(Transfer { person: cy, department: sales }),
    :save_group(engineers, all_of("=1+1", [has(:detail(:office, ["Berlin"]))])),
  ])
  text = as_csv(current)
  expect text.starts_with("\u{feff}Group,Move,Person,Why,Number\r\n")
  expect csv.decode<Line>(text, ',').filter(it => it.person == "Cy")[0] == Line {
    group: "'=1+1",
    move: "Departure",
    person: "Cy",
    why: "Moves from ENG-1 to SAL-1 → leaves =1+1; The rule is edited → leaves =1+1",
    number: 3,
  }
}
