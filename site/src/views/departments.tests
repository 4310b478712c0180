import test_tabs { css, open_tab }

with test_tabs

test "a code has to be well formed, new, and not another department's" {
  tab = open_tab("/")
  tab.click("Departments")
  tab.click("Recode Payroll")
  for typed in ["", "FIN 9", "fin-120", "FIN-110"] {
    tab.type("New code", typed)
    expect tab.is_disabled("Stage")
  }

  expect tab.is_visible("Two departments would have the code FIN-110.")
  tab.type("New code", "pay-1")
  expect tab.texts(css(".effects li"))
    == ["Finance Team −9", "Payroll Access −8", "Budget Approvers +2"]
  tab.press_in("New code", "enter")
  expect tab.texts(css("tr", showing: "PAY-1")) == ["Payroll FIN-120 PAY-1 9 Recode Merge"]
}

test "a merge moves a whole department" {
  tab = open_tab("/")
  tab.click("Departments")
  tab.click("Merge Payroll")
  expect tab.is_disabled("Stage")
  tab.type("Move its 9 people into", "FIN-110 Accounting")
  expect tab.texts(css(".effects li")) == ["Payroll Access −8"]
  tab.click("Stage")
  expect tab.texts(css("tr", showing: "FIN-110"))
    == ["Accounting FIN-110 33 Finance Team Recode Merge"]
  expect tab.is_disabled("Merge Payroll")
}

test "updating the rules to a new code leaves nobody moved" {
  tab = open_tab("/")
  tab.click("Change one department code")
  expect tab.is_visible("Platform Engineers and Database Admins still name the old code ENG-410.")
  tab.click("Update 2 rules to PLT-700")
  expect tab.is_visible("Nobody joins or leaves any group.") and tab.count(css(".stale")) == 0
  tab.click("Accept 3 changes")
  expect tab.is_visible("Break-glass Keys 12 members")
}

test "rules can still be updated after the new code has been accepted" {
  tab = open_tab("/")
  tab.click("Change one department code")
  tab.click("Accept 1 change")
  tab.click("Accept anyway")
  tab.click("Update 2 rules to PLT-700")
  expect tab.texts(css(".summary dd")) == ["340", "44"]
}
