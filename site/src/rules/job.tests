test "a title follows from the level and the family" {
  titles = Level.all.map(
    level => Job { family: :design, level, office: :london, employment: :employee }.title()
  )
  expect titles == [
    "Junior Designer",
    "Designer",
    "Senior Designer",
    "Design Manager",
    "Director of Design",
    "Chief Design Officer",
  ]
}
