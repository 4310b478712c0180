import csv
import test_tabs { css, open_tab, role }
import ./helpers { enter_list, hire_ada, stage_list, totals }

with test_tabs

test "5,000 hires of one name are staged, told apart, and still there after a reload" {
  set_time_limit(120s)

  tab = open_tab("/")
  numbers = List.filled_by(5000, at => 1001 + at)
  enter_list(
    tab,
    numbers.map(it => "hire,{it},Sam Lee,SUP-310,326,Support,Junior,Toronto,Contractor"),
  )
  expect tab.is_visible("This moves 5,000 people, in 4 groups.")
  tab.click("Stage")
  tab.reload()
  expect totals(tab) == ["20,000", "0"] and tab.is_visible("5,000 people in 4 groups")
  expect tab.is_visible("Support Desk 68 → 5,068 +5,000")
  tab.click("See who moves, and why")
  tab.click("Download all as CSV")
  rows = csv.rows(tab.downloads()[0].text(), ',')
  expect rows.size == 1 + 20_000
  expect rows.filter(it => it[0] == "Support Desk").map(it => "{it[2]} {it[4]}")
    == numbers.map(it => "Sam Lee {it}")
  tab.type("Find a person or a group", "Sam Lee #5999")
  expect tab.texts(css(".impact .name")) == List.filled(4, Text("Sam Lee #5999"))
  tab.click("People")
  tab.type(css("input[type=search]"), "4321")
  expect tab.texts(css("tbody .name")) == ["Sam Lee #4321"]
}

test "a group with a cause for each person shows the first fifty, and the rest when asked" {
  tab = open_tab("/")

  // These are all 68 of Customer Support, and number 5 is the Chief Operating Officer.
  stage_list(
    tab,
    List.filled_by(68, at => "transfer,{325 + at},5"),
    header: "Action,Number,Manager",
  )
  tab.click("Support Desk 68 → 0 −68")
  expect tab.count(css(".cohort")) == 50
  tab.click("Show 18 more people, with other causes")
  expect tab.count(css(".cohort .name")) == 68
}

test "a move with a cause for each manager shows the first 25, and the rest when asked" {
  tab = open_tab("/")
  hires = List.filled_by(30, at => hire_ada.replace("601", "{601 + at}"))
  stage_list(tab, hires)
  tab.click("Accept 1 change")

  // Each goes under the next, and the last under the head of Customer Support.
  rows = List.filled_by(30, at => "transfer,{601 + at},{if at < 29 { 602 + at } else { 325 }}")
  stage_list(tab, rows, header: "Action,Number,Manager")
  tab.click("Support Desk 68 → 98 +30")
  first = ".cohort:has([aria-label='Ada Quinn #601'])"
  expect tab.count(css("{first} .chain")) == 25
  tab.click("Show 5 more causes")
  expect tab.count(css("{first} .chain")) == 30 and tab.count(css("{first} .rest")) == 0
}

test "departments past the first page can be reached" {
  tab = open_tab("/")
  stage_list(tab, List.filled_by(10, at => "department,,Zone {at},Z-{at}"))
  tab.click("Departments")
  tab.click("Next page")
  expect tab.texts(css("tbody td:first-child")) == ["Zone 8", "Zone 9"]
}

test "a very long name pushes nothing out sideways" {
  tab = open_tab("/")
  tab.resize(each(1280, 390), 800)
  name = "W".repeat(120)
  enter_list(tab, [hire_ada.replace("Ada Quinn", name), "department,,{name},LONG"])
  expect not tab.overflows_horizontally(css(".change-form"))
  tab.click("Stage")
  tab.click("Show the rows")
  for section in ["Preview 10", "People", "Reporting lines", "Departments"] {
    tab.click(role(:tab, section))
    for part in ["html", "main", "aside .body"] { expect not tab.overflows_horizontally(css(part)) }
  }
}
