// Accepting all that's staged, and the question about groups that would keep nobody.
import test_tabs { css, open_tab, wait }
import ./helpers { entries, recode, totals }

with test_tabs

test "accepting asks first only if a group would keep nobody" {
  tab = open_tab("/")
  tab.click("Transfer an engineer")
  tab.click("Accept 1 change")
  expect tab.is_visible("Platform Engineers 45 members")
  tab.click("Move a director")
  tab.click("Accept 1 change")
  expect tab.is_visible("Nobody would be left in Support Desk.")
  tab.click("Cancel")
  expect totals(tab) == ["0", "161"]
  tab.click("Accept 1 change")
  tab.click("Accept anyway")
  expect tab.is_visible("CRM Users 120 members") and tab.count(css(".staged li")) == 0
}

test "the question names every group that would be emptied, and Escape declines it" {
  tab = open_tab("/")
  tab.click("Move a director")
  tab.click("Cloud Billing 6 members")
  tab.click("Delete")
  tab.click("Accept 2 changes")
  expect tab.is_visible("Empty 2 groups?")
  expect tab.is_visible("Nobody would be left in Support Desk or Cloud Billing.")
  tab.press("escape")
  tab.reload()
  expect tab.count(css(".staged li")) == 2 and tab.is_visible("Support Desk 68 → 0 −68")
}

// Platform Engineers, and the groups that only its members can be in.
const platform_groups = "Platform Engineers, Cloud Console, Platform Leads, Platform Vendors, Production Access, Cloud Billing, On-call Europe, On-call Americas, Database Admins, Release Approvers, Incident Pager and Break-glass Keys"

test "swapping two codes replaces everyone in a dozen groups, so accepting asks" {
  tab = open_tab("/")
  tab.click("Departments")
  recode(tab, "Platform Engineering", "TMP")
  recode(tab, "Routing Engineering", "ENG-410")
  recode(tab, "Platform Engineering", "ENG-420")
  expect totals(tab) == ["336", "330"]
  expect tab.texts(css(".summary p:not(.reach)"))
    == ["12 groups would have all their members replaced"]
  tab.click("Accept 3 changes")
  expect tab.is_visible("Replace everyone in 12 groups?")
  expect tab.is_visible("Every member would be replaced in {platform_groups}.")
  tab.click("Cancel")
  tab.reload()
  expect tab.count(css(".staged li")) == 3 and tab.is_visible("Product Engineers 86 → 78 +46 −54")
}

test "one question names the emptied groups apart from those whose members are replaced" {
  tab = open_tab("/")
  tab.click("Departments")
  recode(tab, "Platform Engineering", "TMP")
  recode(tab, "Security", "ENG-410")
  expect tab.texts(css(".summary p:not(.reach)"))
    == ["1 group would be left empty", "12 groups would have all their members replaced"]
  tab.click("Accept 2 changes")
  expect tab.is_visible("Empty 1 group, and replace everyone in 12 others?")
  expect tab.is_visible(
    "Nobody would be left in Security Team. Every member would be replaced in {platform_groups}."
  )
  tab.click("Accept anyway")
  expect tab.is_visible("Accepted 2 changes.") and tab.count(css(".staged li")) == 0
}

test "a change that another tab stages isn't accepted unseen" {
  (tab, other) = (open_tab("/"), open_tab("/"))
  tab.click("Move a director")
  tab.click("Accept 1 change")
  other.click("Try another idea")
  other.click("Change one department code")
  wait(1s)
  tab.click("Accept anyway")
  expect tab.is_visible("The staged changes are different now. Please look again.")
  expect tab.count(css(".staged li")) == 2 and other.count(css(".staged li")) == 2
}

// Here a yes to accepting one change, or to Undo, would do nothing.
test "a yes goes ahead if another tab has taken its change back, since the same is staged" {
  (tab, other) = (open_tab("/"), open_tab("/"))
  tab.click("Change one department code")
  tab.click("Accept 1 change")
  for label in ["Try another idea", "Loosen a rule", "Undo"] { other.click(label) }
  tab.click("Accept anyway")
  expect tab.is_visible("Accepted 1 change.")
  for it in [tab, other] {
    expect entries(it).is_empty() and it.is_visible("Platform Engineers 0 members")
  }
}
