import test_tabs { css, open_tab, wait }
import ../rules/codes
import ../rules/fixtures { bens_team }
import ./helpers { recode, totals }
import ./small_page { open_busy, open_small }

with test_tabs

test "a new department code is summed up, and discarding it puts everything back" {
  tab = open_tab("/")
  tab.click("Change one department code")
  expect tab.texts(css(".staged .change")) == ["Recode Platform Engineering ENG-410 → PLT-700"]
  expect tab.texts(css(".summary dl div")) == ["Arrivals 44", "Departures 340"]
  expect tab.texts(css(".summary .gain")) == ["Arrivals 44"]
  expect tab.texts(css(".summary .loss")) == ["Departures 340"]
  expect tab.texts(css(".summary p")) == ["46 people in 16 groups", "12 groups would be left empty"]
  tab.click("Discard all")
  expect tab.count(css(".staged li")) == 0 and tab.is_visible("Platform Engineers 46 members")
}

test "unstaging one change keeps the effects of the other" {
  tab = open_tab("/")
  tab.click("Transfer an engineer")
  tab.click("Try another idea")
  expect not tab.is_visible("Transfer an engineer")
  tab.click("Loosen a rule")
  expect totals(tab) == ["11", "11"]
  tab.click("Unstage: Transfer Farah Costa")
  expect totals(tab) == ["10", "2"]
}

test "the change that's unstaged is the one that was chosen, and the rest are accepted" {
  tab = open_busy()
  tab.click("Unstage: Edit Guests")
  expect tab.texts(css(".staged strong")) == ["Recode Sales", "Transfer Cy", "Create Sellers"]
  expect tab.texts(css(".summary p")) == ["4 people in 5 groups", "1 group would be left empty"]
  tab.click("Accept 3 changes")
  tab.click("Accept anyway")
  expect tab.is_visible("Accepted 3 changes.") and tab.is_visible("Visitors 5 members")
}

test "accepting asks first only if a group would keep nobody" {
  tab = open_tab("/")
  tab.click("Transfer an engineer")
  tab.click("Accept 1 change")
  expect tab.is_visible("Platform Engineers 45 members")
  tab.click("Move a director")
  tab.click("Accept 1 change")
  expect tab.is_visible("Nobody would be left in Support Desk.")
  tab.click("Cancel")
  expect totals(tab) == ["0", "161"]
  tab.click("Accept 1 change")
  tab.click("Accept anyway")
  expect tab.is_visible("CRM Users 120 members") and tab.count(css(".staged li")) == 0
}

test "a cycle is refused, and shown from the group that was edited" {
  tab = open_tab("/")
  tab.click("Try to make a cycle")
  expect tab.is_visible("Platform Engineers would depend on itself.")
  expect tab.texts(css(".cycle strong")) == [
    "Platform Engineers", "Incident Pager", "On-call Europe", "Production Access", "Cloud Console",
    "Platform Engineers",
  ]
  tab.click("OK")
  expect tab.count(css(".staged li")) == 0
}

test "the cycle isn't offered once it would no longer be one" {
  tab = open_tab("/")
  expect tab.is_visible("Try to make a cycle")
  tab.click("Cloud Console 42 members")
  tab.click("Edit")
  tab.click("Remove clause 1")
  tab.click("Stage")
  tab.click("Try another idea")
  expect tab.is_visible("Move a director") and not tab.is_visible("Try to make a cycle")
}

test "on a phone, asking who moves brings the preview into view" {
  tab = open_tab("/")
  tab.resize(390, 800)
  tab.click("Change one department code")
  tab.click("See who moves, and why")
  wait(1s)
  expect tab.bounding_box("Find a person or a group").y < 200.0
}

test "the question names every group that would be emptied, and Escape declines it" {
  tab = open_tab("/")
  tab.click("Move a director")
  tab.click("Cloud Billing 6 members")
  tab.click("Delete")
  tab.click("Accept 2 changes")
  expect tab.is_visible("Empty 2 groups?")
  expect tab.is_visible("Nobody would be left in Support Desk or Cloud Billing.")
  tab.press("escape")
  tab.reload()
  expect tab.count(css(".staged li")) == 2 and tab.is_visible("Support Desk 68 → 0 −68")
}

test "the longest code doesn't push the buttons for unstaging out of the panel" {
  tab = open_small(staged: [:recode(1, "W".repeat(codes.longest_code))])
  (panel, button) =
    (tab.bounding_box(css("aside")), tab.bounding_box("Unstage: Recode Engineering"))
  expect button.x + button.width <= panel.x + panel.width
}

test "a group whose members are all replaced isn't said to be left empty" {
  tab = open_small(staged: [:recode(1, "ENG-2"), :recode(2, "ENG-1"), :delete_group(bens_team)])
  expect tab.is_visible("Engineers 3 → 2 +2 −3")
  expect tab.texts(css(".summary .emptied")) == ["1 group would be left empty"]
}

// Platform Engineers, and the groups that only its members can be in.
const platform_groups = "Platform Engineers, Cloud Console, Platform Leads, Platform Vendors, Production Access, Cloud Billing, On-call Europe, On-call Americas, Database Admins, Release Approvers, Incident Pager and Break-glass Keys"

test "swapping two codes replaces everyone in a dozen groups, so accepting asks" {
  tab = open_tab("/")
  tab.click("Departments")
  recode(tab, "Platform Engineering", "TMP")
  recode(tab, "Routing Engineering", "ENG-410")
  recode(tab, "Platform Engineering", "ENG-420")
  expect totals(tab) == ["336", "330"]
  expect tab.texts(css(".summary p:not(.reach)"))
    == ["12 groups would have all their members replaced"]
  tab.click("Accept 3 changes")
  expect tab.is_visible("Replace everyone in 12 groups?")
  expect tab.is_visible("Every member would be replaced in {platform_groups}.")
  tab.click("Cancel")
  tab.reload()
  expect tab.count(css(".staged li")) == 3 and tab.is_visible("Product Engineers 86 → 78 +46 −54")
}

test "one question names the emptied groups apart from those whose members are replaced" {
  tab = open_tab("/")
  tab.click("Departments")
  recode(tab, "Platform Engineering", "TMP")
  recode(tab, "Security", "ENG-410")
  expect tab.texts(css(".summary p:not(.reach)"))
    == ["1 group would be left empty", "12 groups would have all their members replaced"]
  tab.click("Accept 2 changes")
  expect tab.is_visible("Empty 1 group, and replace everyone in 12 others?")
  expect tab.is_visible(
    "Nobody would be left in Security Team. Every member would be replaced in {platform_groups}."
  )
  tab.click("Accept anyway")
  expect tab.is_visible("Accepted 2 changes.") and tab.count(css(".staged li")) == 0
}
