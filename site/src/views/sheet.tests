import test_tabs { css, open_tab }

with test_tabs

test "a group's sheet has its rule, its dependents and its members" {
  tab = open_tab("/")
  tab.click("Platform Leads 6 members")
  expect tab.texts(css(".rule li")) == ["In Platform Engineers", "In People Managers"]
  expect tab.texts(css(".dependents")) == ["Used by Cloud Billing, Release Approvers"]
  expect tab.texts(css(".members .name"))
    == ["Clara Müller", "Lucia Tan", "Theo Tan", "Wei Yilmaz", "Yara Moreau", "Yusuf Eriksen"]
  tab.click(css(".rule button", text: "People Managers"))
  expect tab.texts(css(".rule li")) == ["Level is Manager, Director or Executive"]
  tab.press("escape")
  expect tab.count(css(".rule")) == 0
}

test "a group's sheet shows what's staged for it" {
  tab = open_tab("/")
  tab.click("Loosen a rule")
  tab.click("On-call Americas 6 → 7 +1")
  expect tab.texts(css(".equation")) == ["6 before + 1 arriving − 0 leaving = 7 after"]
  expect tab.is_visible("7 members afterward")
  expect tab.texts(css(".cohort .name")) == ["Nadia Chen"] and tab.count(css(".members .name")) == 7
}

test "a person's sheet says which clause keeps them out of a group" {
  tab = open_tab("/")
  tab.click("Platform Vendors 4 members")
  tab.click("Layla Costa")
  expect tab.texts(css(".line .name")) == ["Wei Yilmaz", "Lucia Tan", "Zoë Torres", "Priya Cohen"]
  expect tab.texts(css(".inside summary")).sorted() == [
    "All Engineers", "Contingent Workers", "European Staff", "Platform Engineers",
    "Platform Vendors", "Source Code", "Staging Only",
  ]
  tab.click(css("summary", text: "Cloud Console"))
  expect tab.texts(css("details[open] .rule li"))
    == ["Yes: In Platform Engineers", "No: Not in Contingent Workers"]
}

test "a person's sheet shows their staged details and moves" {
  tab = open_tab("/")
  tab.click("Transfer an engineer")
  tab.click("Break-glass Keys 12 → 11 −1")
  tab.click("Farah Costa")
  expect tab.texts(css(".facts del")) == ["ENG-410", "Engineering"]
  expect tab.texts(css(".facts dd"))[..5]
    == ["ENG-410 SAL-210", "London", "Engineering Sales", "Senior", "Employee"]
  expect tab.texts(css(".move h4.gain")) == ["Joins Locked Laptops"]
    and tab.count(css(".move h4.loss")) == 9
}

test "a rule says whether all of its clauses have to match, or any" {
  tab = open_tab("/")
  tab.click("CRM Users 188 members")
  expect tab.is_visible("Match any of these")
  tab.click(css(".dependents button", text: "EU Customer Data"))
  expect tab.is_visible("Match all of these")
}
