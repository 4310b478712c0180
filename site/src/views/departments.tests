import test_tabs { BrowserTab, css, open_tab }
import ./helpers { recode, totals }
import ./small_page { open_busy }

with test_tabs

test "a code has to be well formed, new, and not another department's" {
  tab = open_tab("/")
  tab.click("Departments")
  tab.click("Recode Payroll")
  for typed in ["", "FIN 9", "fin-120", "FIN-110"] {
    tab.type("New code", typed)
    expect tab.is_disabled("Stage")
  }

  expect tab.is_visible("Two departments would have the code FIN-110.")
  tab.type("New code", "pay-1")
  expect tab.texts(css(".effects li"))
    == ["Finance Team −9", "Payroll Access −8", "Budget Approvers +2"]
  tab.press_in("New code", "enter")
  expect tab.texts(css("tr", showing: "PAY-1")) == ["Payroll FIN-120 PAY-1 9 Recode Merge"]
}

test "a merge moves a whole department" {
  tab = open_tab("/")
  tab.click("Departments")
  tab.click("Merge Payroll")
  expect tab.is_disabled("Stage")
  tab.type("Move its 9 people into", "FIN-110 Accounting")
  expect tab.texts(css(".effects li")) == ["Payroll Access −8"]
  tab.click("Stage")
  expect tab.texts(css("tr", showing: "FIN-110"))
    == ["Accounting FIN-110 33 Finance Team Recode Merge"]
  expect tab.is_disabled("Merge Payroll")
}

test "updating the rules to a new code leaves nobody moved" {
  tab = open_tab("/")
  tab.click("Change one department code")
  expect tab.is_visible("Platform Engineers and Database Admins still name the old code ENG-410.")
  tab.click("Update 2 rules to PLT-700")
  expect tab.is_visible("Nobody joins or leaves any group.") and tab.count(css(".stale")) == 0
  tab.click("Accept 3 changes")
  expect tab.is_visible("Break-glass Keys 12 members")
}

test "rules can still be updated after the new code has been accepted" {
  tab = open_tab("/")
  tab.click("Change one department code")
  tab.click("Accept 1 change")
  tab.click("Accept anyway")
  tab.click("Update 2 rules to PLT-700")
  expect totals(tab) == ["340", "44"]
}

test "the departments are listed as they would be, and a form says which one it's about" {
  tab = open_busy()
  tab.click("Departments")
  expect tab.texts(css("tbody tr")) == [
    "Engineering ENG-1 2 Engineers Recode Merge",
    "Head Office HQ-1 1 Recode Merge",
    "Sales SAL-1 SAL-2 3 Sellers Recode Merge",
  ]
  expect tab.is_enabled("Merge Head Office")
  tab.click("Recode Sales")
  expect tab.is_visible("It's SAL-2 now. Rules go on naming that code until they're updated.")
  tab.click("Cancel")
  tab.click("Merge Engineering")
  tab.type("Move its 2 people into", "SAL-2 Sales")
  expect tab.texts(css(".change-form h2")) == ["Merge Engineering"]
}

test "updating a rule to a new code keeps the edit that's staged for it" {
  tab = open_busy()
  tab.click("Departments")
  recode(tab, "Sales", "SAL-3")
  expect tab.is_visible("Sellers still names the old code SAL-2.")
  tab.click("Update 1 rule to SAL-3")
  expect tab.texts(css(".staged .change")).last() == "Create Sellers Department code is SAL-3"
}

test "a merge can empty a dozen groups too, and offers no update of their rules" {
  tab = open_tab("/")
  tab.click("Departments")
  tab.click("Merge Platform Engineering")
  tab.type("Move its 46 people into", "ENG-420 Routing Engineering")
  tab.click("Stage")
  expect tab.is_visible("12 groups would be left empty") and tab.count(css(".stale button")) == 0
  expect tab.texts(css(".stale"))
    == ["Platform Engineers and Database Admins name ENG-410, whose department has nobody."]
  expect tab.texts(css("tr", showing: "ENG-410"))
    == ["Platform Engineering ENG-410 0 Platform Engineers, Database Admins Recode Merge"]
}

// Customs is given Platform Engineering's old code by mistake, and then gets its own back.
fn open_after_a_slip() -> BrowserTab {
  tab = open_tab("/")
  tab.click("Change one department code")
  tab.click("Departments")
  recode(tab, "Customs", "ENG-410")
  recode(tab, "Customs", "OPS-620")
  tab
}

test "rules aren't offered to a department that only had their code for a moment" {
  tab = open_after_a_slip()
  expect tab.count(css(".stale")) == 1 and tab.count(css(".stale button")) == 0
  expect tab.texts(css(".stale p")) == [
    "Platform Engineers and Database Admins still name the old code ENG-410.",
    "No department has it now.",
    "More than one department has had that code, so edit each rule to say which it means.",
  ]
}

test "a code isn't called old once unstaging has given it back to its department" {
  tab = open_after_a_slip()
  tab.click("Unstage: Recode Platform Engineering")
  expect tab.count(css(".stale")) == 0
}

test "a merged department's code has a notice until someone is in it again" {
  tab = open_tab("/")
  tab.click("Departments")
  tab.click("Merge Payroll")
  tab.type("Move its 9 people into", "FIN-110 Accounting")
  tab.click("Stage")
  notice = "Finance Team and Payroll Access name FIN-120, whose department has nobody."
  expect tab.texts(css(".stale")) == [notice]
  tab.click("Accept 1 change")
  expect tab.texts(css(".stale")) == [notice] and tab.count(css(".staged li")) == 0
  tab.click("Groups")
  tab.click("Platform Vendors 4 members")
  tab.click("Layla Costa")
  tab.click("Transfer")
  tab.type("Department", "FIN-120 Payroll")
  tab.click("Stage")
  expect tab.count(css(".stale")) == 0
}

test "unstaging a recode whose rules were updated leaves a notice" {
  tab = open_tab("/")
  tab.click("Change one department code")
  tab.click("Update 2 rules to PLT-700")
  tab.click("Unstage: Recode Platform Engineering")
  expect tab.texts(css(".stale"))
    == ["Platform Engineers and Database Admins name PLT-700, which no department has."]
}
