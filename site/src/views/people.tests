import test_tabs { css, open_tab }
import ./small_page { open_busy }

with test_tabs

const search = css("input[type=search]")

test "a transfer is staged from the table, which then shows its moves" {
  tab = open_tab("/")
  tab.click("People")
  tab.type(search, "Farah Costa")
  tab.click("Transfer Farah Costa")
  expect tab.is_disabled("Stage")
  tab.type("Department", "SAL-210 Sales Europe")
  tab.type("Manager", "Julia Cohen")
  expect tab.texts(css(".effects .delta .gain")).size == 4
    and tab.texts(css(".effects li")).has("EU Customer Data +1")
  tab.click("Stage")
  expect tab.texts(css(".staged .change"))
    == ["Transfer Farah Costa ENG-410 → SAL-210 Manager: Wei Yilmaz → Julia Cohen"]
  expect tab.texts(css("tbody td"))
    == ["FC Farah Costa", "17", "Senior Engineer", "SAL-210", "London", "5", "+4 −9", "Transfer"]
}

test "a half-typed manager can't be staged, and nor can a reporting loop" {
  tab = open_tab("/")
  tab.click("Platform Leads 6 members")
  tab.click("Lucia Tan")
  tab.click("Transfer")
  tab.type("Manager", "Farah")
  expect tab.is_disabled("Stage") and tab.is_visible("Choose a manager from the list.")
  tab.type("Manager", "Farah Costa")
  expect tab.texts(css(".cycle strong")) == ["Lucia Tan", "Farah Costa", "Wei Yilmaz", "Lucia Tan"]
  expect tab.is_visible("Lucia Tan would end up above themselves.")
  expect tab.texts(css(".cycle small")) == ["reports to", "reports to", "reports to"]
  expect tab.is_disabled("Stage")
}

test "each job detail can be changed, even for someone with no manager" {
  tab = open_tab("/")
  tab.click("People")
  tab.type(search, "Priya Cohen")
  tab.click("Transfer Priya Cohen")
  tab.type("Office", "Toronto")
  tab.type("Job family", "Legal")
  tab.type("Level", "Senior")
  tab.type("Employment", "Contractor")
  expect tab.texts(css(".effects li"))
    == ["Contingent Workers +1", "People Managers −1", "European Staff −1", "Budget Approvers −1"]
  tab.click("Stage")
  expect tab.texts(css(".staged small"))
    == ["Management → Legal", "Executive → Senior", "London → Toronto", "Employee → Contractor"]
}

test "a manager can be picked from the list, and the form says which group that empties" {
  tab = open_tab("/")
  tab.click("People")
  tab.type(search, "Freya Mensah")
  tab.click("Transfer Freya Mensah")
  tab.type("Manager", "chief operating")
  tab.press("enter")
  expect tab.value("Manager") == "Malik Kaplan" and tab.count(css(".staged li")) == 0
  expect tab.texts(css(".effects li"))
    == ["Support Desk −68 (emptied)", "CRM Users −68", "EU Customer Data −25"]
  expect tab.texts(css(".effects .is-emptied")) == ["Support Desk −68 (emptied)"]
}

test "everyone is listed as they would be, with those who move most first" {
  tab = open_busy()
  tab.click("People")
  expect tab.texts(css("tbody tr")) == [
    "C Cy 3 Senior Engineer SAL-2 London 2 +2 −3 Transfer",
    "D Dee 4 Engineer ENG-1 London 3 −1 Transfer",
    "E Eve 5 Engineer SAL-2 London 2 +1 Transfer",
    "F Flo 6 Engineer SAL-2 Berlin 2 +1 Transfer",
    "A Ada 1 Engineer HQ-1 London 1 Transfer",
    "B Ben 2 Engineer ENG-1 London 2 Transfer",
  ]
  expect tab.texts(css("tbody .loss")) == ["−3", "−1"]
  tab.type(search, "Dee")
  tab.click("Columns")
  tab.click(css("label, [role=menuitemcheckbox]", text: "Employment"))
  expect tab.texts(css("tbody tr")) == ["D Dee 4 Engineer ENG-1 London Contractor 3 −1 Transfer"]
}

test "a second transfer starts from the first, and stages only what's edited" {
  tab = open_busy()
  tab.click("People")
  tab.click("Transfer Cy")
  expect tab.value("Manager") == "Eve" and tab.is_visible("Nothing has changed yet.")
  expect tab.texts(css(".change-form select option")).has("SAL-2 Sales")
  tab.type("Manager", " ben ")
  tab.type("Level", "Mid-level")
  tab.click("Stage")
  expect tab.texts(css(".staged .change")).last()
    == "Transfer Cy Manager: Eve → Ben Senior → Mid-level"
}

test "a transfer doesn't take back what another tab stages while its form is open" {
  (tab, other) = (open_tab("/"), open_tab("/"))
  tab.click("People")
  tab.type(search, "Farah Costa")
  tab.click("Transfer Farah Costa")
  tab.type("Office", "Toronto")
  other.click("Transfer an engineer")
  tab.click("Stage")
  expect other.texts(css(".staged .change"))[1..] == ["Transfer Farah Costa London → Toronto"]
}

test "the most senior are offered first as managers" {
  tab = open_busy()
  tab.click("People")
  tab.click("Transfer Flo")
  tab.type("Manager", "engineer")
  expect tab.texts(css("[role=option]"))[0] == "Cy Senior Engineer"
}

test "someone can be found by their number" {
  tab = open_tab("/")
  tab.click("People")
  tab.type(search, "566")
  expect tab.texts(css("tbody .name")) == ["Hana Sato"]
}

test "the table fits a laptop's screen, even with the longest titles" {
  tab = open_tab("/")
  tab.resize(1265, 800)
  tab.click("Transfer an engineer")
  tab.click("People")
  (tabs, button) = (tab.bounding_box(css(".sections")), tab.bounding_box("Transfer Farah Costa"))
  expect button.x + button.width <= tabs.x + tabs.width + 1.0
}
