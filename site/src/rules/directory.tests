fn reporting_to(managers: [PersonId?]) -> People {
  job = Job { family: :sales, level: :mid, office: :london, employment: :employee }
  Map.of_pairs(
    List.filled_by(
      managers.size,
      id => (
        id,
        Person { number: id + 1, name: "Someone", department: 0, manager: managers[id], job },
      ),
    )
  )
}

test "a reporting line runs from the nearest manager to the top, in any order of people" {
  lines = reporting_lines(reporting_to([2, none, 3, 1, 1]))
  expect lines.keys().sorted().map(id => lines[id]) == [[2, 3, 1], [], [3, 1], [1], [1]]
}

expect reporting_lines(Map()).is_empty()
expect reporting_lines(reporting_to([0])) fails :cycle([0])
expect reporting_lines(reporting_to([none, 9])) fails :missing(1, 9)

// A cycle may begin at any of its people.
expect reporting_lines(reporting_to([none, 2, 3, 1])) fails :cycle([3, 1, 2])
