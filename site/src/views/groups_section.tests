import test_tabs { css, open_tab }
import ./small_page { open_busy }

with test_tabs

test "searching the rules finds the groups that name a code" {
  tab = open_tab("/")
  tab.click("Transfer an engineer")
  tab.type(css("input[type=search]"), "ENG-410")
  expect tab.texts(css("tbody tr")) == [
    "Database Admins In Production Access AND Department code is ENG-410 AND Level is Senior 13 −1",
    "Platform Engineers Department code is ENG-410 45 −1",
  ]
}

test "the table has each group as it would be, and sorts by how many move" {
  tab = open_busy()
  expect tab.texts(css("tbody tr")) == [
    "Ben's team Under Ben 0 −2",
    "Contractors Employment is Contractor 1",
    "Deployers In Engineers AND Not in Contractors 1 −1",
    "Engineers Department code is ENG-1 2 −1",
    "Guests Not in Deployers OR In Sellers 5 +1",
    "Sellers Department code is SAL-2 3 +3",
  ]
  tab.click(css("th button", showing: "Staged"))
  expect tab.texts(css("tbody .group-link"))[4..] == ["Ben's team", "Sellers"]
}
