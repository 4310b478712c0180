import ./fixtures { ben, cy, small_company }

test "a name has its number just when someone else's looks the same" {
  var people = copy small_company().directory.people
  people[cy].name = "ÉVE"
  people[ben].name = "Eve\u{200b}"
  found = Namesakes.of(people)
  expect people.map((_, it) => found.label(it))
    == ["Ada", "Eve\u{200b} #2", "ÉVE #3", "Dee", "Eve #5", "Flo"]
}
