import test_tabs { css, open_tab }

with test_tabs

test "the map has every group, and a line for each clause that names one" {
  tab = open_tab("/")
  expect tab.count(css(".node")) == 28
  expect tab.count(css("path.link")) == 32 and tab.count(css("path.link.is-absence")) == 5
}

test "pointing at a group picks out what it depends on and what depends on it" {
  tab = open_tab("/")
  tab.hover(css(".node", showing: "CRM Users"))
  expect tab.texts(css(".node.is-lit strong")).sorted()
    == ["CRM Users", "EU Customer Data", "Revenue Org", "Support Desk"]
}
