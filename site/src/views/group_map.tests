import test_tabs { css, open_tab }
import ./small_page { open_busy }

with test_tabs

test "the map has every group, and a line for each clause that names one" {
  tab = open_tab("/")
  expect tab.count(css(".node")) == 28
  expect tab.count(css("path.link")) == 32 and tab.count(css("path.link.is-absence")) == 5
}

test "pointing at a group picks out what it depends on and what depends on it" {
  tab = open_tab("/")
  tab.hover(css(".node", showing: "CRM Users"))
  expect tab.texts(css(".node.is-lit strong")).sorted()
    == ["CRM Users", "EU Customer Data", "Revenue Org", "Support Desk"]
}

test "the map shows each group's moves, and the lines that carry them" {
  tab = open_tab("/")
  tab.click("Loosen a rule")
  expect tab.texts(css(".node.has-arrivals")) == [
    "Cloud Console 42 → 46 +4",
    "Production Access 35 → 37 +2",
    "On-call Europe 29 → 30 +1",
    "On-call Americas 6 → 7 +1",
    "Incident Pager 35 → 37 +2",
  ]
  expect tab.texts(css(".node.has-departures")) == ["Staging Only 108 → 106 −2"]
  expect tab.count(css("path.is-carrying")) == 6
    and tab.count(css("path.is-carrying.is-absence")) == 1
  expect tab.count(css(".node.is-emptied")) == 0
  tab.click("Try another idea")
  tab.click("Change one department code")
  expect tab.count(css(".node.is-emptied")) == 12
}

test "a line is drawn from the group that's named to the group that names it" {
  tab = open_tab("/")
  tab.hover(css(".node", showing: "Payroll Access"))
  line = tab.bounding_box(css("path.is-lit.is-absence"))
  from = tab.bounding_box(css(".node", showing: "Contingent Workers"))
  to = tab.bounding_box(css(".node", showing: "Payroll Access"))
  (from_y, to_y) = (from.y + from.height / 2.0, to.y + to.height / 2.0)
  expect (line.x - (from.x + from.width)).abs() < 2.0 and (line.x + line.width - to.x).abs() < 2.0
  expect (line.y - min(from_y, to_y)).abs() < 2.0
    and (line.height - (from_y - to_y).abs()).abs() < 2.0
}

test "the map has the staged groups and lines, and stops tracing when the pointer leaves" {
  tab = open_busy()
  expect tab.count(css(".map.has-moves .node")) == 6 and tab.count(css("path.link")) == 4
  expect tab.texts(css("figcaption span:has(.is-absence)")) == ["Asks for absence from"]
  tab.hover(css(".node", showing: "Sellers"))
  expect tab.texts(css(".is-tracing .is-lit strong")).sorted() == ["Guests", "Sellers"]
  tab.hover(css("h1"))
  expect tab.count(css(".is-tracing, .is-lit")) == 0
}

test "tabbing to a group picks out its lines too" {
  tab = open_tab("/")
  tab.focus(css(".node", showing: "CRM Users"))
  tab.press("shift+tab")
  tab.press("tab")
  expect tab.texts(css(".node.is-lit strong")).sorted()
    == ["CRM Users", "EU Customer Data", "Revenue Org", "Support Desk"]
}

test "the keyboard picks out just what the pointer does, for every group, until it moves on" {
  tab = open_busy()
  names = tab.texts(css(".node strong"))
  pointed = names.map(name => {
    tab.hover(css(".node", showing: name))
    tab.texts(css(".node.is-lit strong"))
  })

  tab.hover(css("h1"))
  tab.focus(css(".node", showing: names[0]))
  tab.press("shift+tab")
  for lit in pointed {
    tab.press("tab")
    expect tab.texts(css(".node.is-lit strong")) == lit
  }

  tab.press("tab")
  expect tab.count(css(".is-tracing")) == 0
}

test "on a phone the map keeps its text large enough to read, and scrolls sideways" {
  tab = open_tab("/")
  tab.resize(390, 800)

  // A line is 1.35 times as tall as its text, so this is 12 pixels or more.
  expect tab.bounding_boxes(css(".node strong, .node small")).all(box => box.height >= 16.2)
  expect tab.overflows_horizontally(css(".scroller"))
    and not tab.overflows_horizontally(css("html"))
  tab.click("Break-glass Keys 12 members")
  expect tab.texts(css(".details h2")) == ["Break-glass Keys"]
}
