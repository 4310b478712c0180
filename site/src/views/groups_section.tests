import test_tabs { css, open_tab }

with test_tabs

test "searching the rules finds the groups that name a code" {
  tab = open_tab("/")
  tab.click("Transfer an engineer")
  tab.type(css("input[type=search]"), "ENG-410")
  expect tab.texts(css("tbody tr")) == [
    "Database Admins In Production Access AND Department code is ENG-410 AND Level is Senior 13 −1",
    "Platform Engineers Department code is ENG-410 45 −1",
  ]
}
