// The owner's cases for one change that would make moves which the preview doesn't have.
import test_tabs { BrowserTab, css, open_tab, role }
import ./accepting_one { open_with_three_changes, transfer_hugo }
import ./helpers { accept_button, entries, question, recode, stage_list, totals }

with test_tabs

const title = "Make moves that the preview doesn't have?"

fn open_with_mobile_apps_recoded() -> BrowserTab {
  tab = open_tab("/")
  tab.click("Departments")
  recode(tab, "Mobile Apps", "MOB-430")
  tab.click("Update 1 rule to MOB-430")
  expect tab.is_visible("Nobody joins or leaves any group.")
  tab
}

test "a recode without its updated rule asks first" {
  tab = open_with_mobile_apps_recoded()
  kept = tab.stored(:local, "ripple")
  tab.click(accept_button(1))
  expect question(tab) == [
    title,
    "By itself, this change makes 31 arrivals and 126 departures that the preview doesn't have, in Product Engineers, All Engineers, Source Code, Staging Only and Locked Laptops.",
  ]
  tab.click("Cancel")
  expect entries(tab) == ["1 Recode Mobile Apps", "2 Edit Product Engineers"]
  expect tab.stored(:local, "ripple") == kept
  tab.click(accept_button(1))
  tab.click("Accept anyway")
  expect entries(tab) == ["1 Edit Product Engineers"] and totals(tab) == ["126", "31"]
}

test "a yes to that does nothing once another tab has made a change, even one that it took back" {
  (tab, other) = (open_with_mobile_apps_recoded(), open_tab("/"))
  tab.click(accept_button(1))
  other.click("Try another idea")
  other.click("Loosen a rule")
  if each(false, true) { other.click("Undo") }
  kept = tab.stored(:local, "ripple")
  tab.click("Accept anyway")
  expect tab.is_visible("The staged changes are different now. Please look again.")
  expect tab.stored(:local, "ripple") == kept
}

test "the groups that would be left empty are part of the same question" {
  tab = open_tab("/")
  tab.click("Change one department code")
  tab.click("Update 2 rules to PLT-700")
  tab.click(accept_button(1))
  expect question(tab) is ["Empty 12 groups?", detail]
    and detail.starts_with("By itself, this change makes 44 arrivals and 340 departures that")
    and detail.ends_with(
      "Nobody would be left in Platform Engineers, Cloud Console, Platform Leads, Platform Vendors, Production Access, Cloud Billing, On-call Europe, On-call Americas, Database Admins, Release Approvers, Incident Pager or Break-glass Keys."
    )
  tab.click("Accept anyway")
  expect question(tab).is_empty() and entries(tab).size == 2
}

test "a new group asks before it admits those who still have its code" {
  tab = open_tab("/")
  tab.click("Change one department code")
  stage_list(tab, ["department,New Platform,ENG-410"], header: "Action,Name,Department")
  tab.click("New group")
  tab.type("Name", "Newcomers")
  tab.type("Values of clause 1", "new plat")
  tab.click(role(:option, "ENG-410 New Platform"))
  tab.click("Stage")
  tab.click(accept_button(3))
  expect question(tab) == [
    title,
    "By itself, this change makes 46 arrivals that the preview doesn't have, in Newcomers.",
  ]
}

test "the question counts only the moves that the preview lacks, and the message counts them all" {
  tab = open_tab("/")
  transfer_hugo(tab, "Office", "Singapore")
  transfer_hugo(tab, "Office", "Toronto")
  tab.click(accept_button(1))
  expect question(tab) == [
    title,
    "By itself, this change makes 1 departure that the preview doesn't have, in Incident Pager.",
  ]
  tab.click("Accept anyway")
  expect tab.is_visible("Accepted “Transfer Hugo Berg”, with 0 arrivals and 4 departures.")
}

test "a change whose moves are all in the preview is accepted with no question" {
  tab = open_with_three_changes()
  tab.click(accept_button(each(1, 2, 3)))
  expect question(tab).is_empty() and entries(tab).size == 2
}
