import test_tabs { css, open_tab }
import ./small_page { open_busy }

with test_tabs

test "a group's sheet has its rule, its dependents and its members" {
  tab = open_tab("/")
  tab.click("Platform Leads 6 members")
  expect tab.texts(css(".rule li")) == ["In Platform Engineers", "In People Managers"]
  expect tab.texts(css(".dependents")) == ["Used by Cloud Billing, Release Approvers"]
  expect tab.texts(css(".members h3")) == ["6 members"]
  expect tab.texts(css(".members .name"))
    == ["Clara Müller", "Lucia Tan", "Theo Tan", "Wei Yilmaz", "Yara Moreau", "Yusuf Eriksen"]
  tab.click(css(".rule button", text: "People Managers"))
  expect tab.texts(css(".rule li")) == ["Level is Manager, Director or Executive"]
  tab.press("escape")
  expect tab.count(css(".rule")) == 0
}

test "a group's sheet shows what's staged for it" {
  tab = open_tab("/")
  tab.click("Loosen a rule")
  tab.click("On-call Americas 6 → 7 +1")
  expect tab.texts(css(".equation")) == ["6 before + 1 arriving − 0 leaving = 7 after"]
  expect tab.is_visible("7 members afterward")
  expect tab.texts(css(".cohort .name")) == ["Nadia Chen"] and tab.count(css(".members .name")) == 7
}

test "a person's sheet says which clause keeps them out of a group" {
  tab = open_tab("/")
  tab.click("Platform Vendors 4 members")
  tab.click("Layla Costa")
  expect tab.texts(css(".line .name")) == ["Wei Yilmaz", "Lucia Tan", "Zoë Torres", "Priya Cohen"]
  expect tab.texts(css(".inside summary")).sorted() == [
    "All Engineers", "Contingent Workers", "European Staff", "Platform Engineers",
    "Platform Vendors", "Source Code", "Staging Only",
  ]
  tab.click(css("summary", text: "Cloud Console"))
  expect tab.texts(css("details[open] .rule li"))
    == ["Yes: In Platform Engineers", "No: Not in Contingent Workers"]
}

test "a person's sheet shows their staged details and moves" {
  tab = open_tab("/")
  tab.click("Transfer an engineer")
  tab.click("Break-glass Keys 12 → 11 −1")
  tab.click("Farah Costa")
  expect tab.texts(css(".facts dt"))
    == ["Department code", "Office", "Job family", "Level", "Employment", "Reporting line"]
  expect tab.texts(css(".facts del")) == ["ENG-410", "Engineering"]
  expect tab.texts(css(".facts dd"))[..5]
    == ["ENG-410 SAL-210", "London", "Engineering Sales", "Senior", "Employee"]
  expect tab.texts(css(".move h4.gain")) == ["Joins Locked Laptops"]
    and tab.count(css(".move h4.loss")) == 9
}

test "a rule says whether all of its clauses have to match, or any" {
  tab = open_tab("/")
  tab.click("CRM Users 188 members")
  expect tab.is_visible("Match any of these")
  tab.click(css(".dependents button", text: "EU Customer Data"))
  expect tab.is_visible("Match all of these")
}

test "a group's sheet has its staged name, rule, dependents and members" {
  tab = open_busy()
  tab.click("Sellers 0 → 3 +3")
  expect tab.texts(css(".details hgroup")) == ["Sellers The price book"]
  expect tab.texts(css(".members")) == ["3 members afterward C Cy E Eve F Flo"]
  tab.click(css(".dependents button", text: "Guests"))
  expect tab.texts(css(".details hgroup")) == ["Guests The lobby"]
  expect tab.texts(css(".rule li")) == ["Not in Deployers", "In Sellers"]
  tab.press("escape")
  tab.click("Ben's team 2 → 0 −2")
  expect tab.texts(css(".rule .name")) == ["Ben"]
  expect tab.texts(css(".members")) == ["0 members afterward It admits nobody."]
}

test "a person's sheet has their staged job, line and groups, and the reason for each move" {
  tab = open_busy()
  tab.click("Sellers 0 → 3 +3")
  tab.click(css(".members .person", showing: "Cy"))
  expect tab.texts(css(".details hgroup")) == ["Cy Senior Engineer, Sales · Number 3"]
  expect tab.texts(css(".line .name")) == ["Eve", "Ada"]
  expect tab.texts(css(".inside h3, .outside h3")) == ["In 2 groups", "Not in 4 groups"]
  expect tab.texts(css(".inside summary")).sorted() == ["Guests", "Sellers"]
  expect tab.texts(css(".move", showing: "Leaves Deployers"))
    == ["Leaves Deployers Moves from ENG-1 to SAL-2 leaves Engineers leaves Deployers"]
  tab.click(css("summary", text: "Deployers"))
  expect tab.texts(css("details[open] .rule li")) == ["No: In Engineers", "Yes: Not in Contractors"]
  expect tab.texts(css("details[open] .verdict.gain")) == ["Yes:"]
  expect tab.texts(css("details[open] .verdict.loss")) == ["No:"]
  cross = tab.attribute(css(".close path"), "d")
  expect cross is not none and tab.attribute(css("details[open] .verdict.loss path"), "d") == cross
  tab.click(css(".line .person", showing: "Ada"))
  expect tab.texts(css(".line dd")) == ["Reports to nobody"]
}

test "a sheet says so when another tab deletes its group" {
  (tab, other) = (open_tab("/"), open_tab("/"))
  tab.click("Cloud Billing 6 members")
  other.click("Cloud Billing 6 members")
  other.click("Delete")
  expect tab.is_visible("This group's deletion is staged.")
  other.click("Accept 1 change")
  other.click("Accept anyway")
  expect tab.is_visible("This group no longer exists.")
}
