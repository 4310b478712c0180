import ./change { Transfer }
import ./fixtures { cy, small_company }

data Line { group: Text, move: Text, person: Text, why: Text }

Line is csv.Csv {
  group as "Group"
  move as "Move"
  person as "Person"
  why as "Why"
}

test "each move is a row, with its chain" {
  current = Plan.of(small_company(), [:transfer(Transfer { person: cy, employment: :contractor })])
  lines = csv.decode<Line>(as_csv(current), ',')
  expect lines.map(it => "{it.person}, {it.move}, {it.group}")
    == ["Cy, Arrival, Contractors", "Cy, Departure, Deployers", "Cy, Arrival, Visitors"]
  expect lines[1].why
    == "Employment changes from Employee to Contractor → joins Contractors → leaves Deployers"
}
