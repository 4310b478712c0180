import test_tabs { css, open_tab }
import ./helpers { question, unstage_button }
import ./small_page { open_small }

with test_tabs

test "undo takes back an acceptance and then the staging, and redo repeats them" {
  tab = open_tab("/")
  expect tab.is_disabled("Undo") and tab.is_disabled("Redo")
  tab.click("Transfer an engineer")
  tab.click("Accept 1 change")
  expect tab.is_disabled("Redo")
  tab.click("Undo")
  tab.click("Undo anyway")
  expect tab.is_visible("Platform Engineers 46 → 45 −1")
  tab.press("ctrl+z")
  expect tab.is_visible("Platform Engineers 46 members") and tab.is_disabled("Undo")
  tab.press("ctrl+shift+z")
  tab.click("Redo")
  tab.click("Redo anyway")
  tab.reload()
  expect tab.is_visible("Platform Engineers 45 members")
}

test "an undone acceptance stays undone after a reload, and in another tab" {
  (tab, other) = (open_tab("/"), open_tab("/"))
  tab.click("Transfer an engineer")
  tab.click("Accept 1 change")
  tab.click("Undo")
  tab.click("Undo anyway")
  expect other.is_visible("Platform Engineers 46 → 45 −1")
  tab.reload()
  expect tab.is_visible("Platform Engineers 46 → 45 −1")
}

test "undo goes back a hundred steps" {
  set_time_limit(120s)

  tab = open_small(staged: List.filled_by(101, at => :recode(0, "HQ-{at + 2}")))
  for _ in 0..101 { tab.click(unstage_button(1)) }
  for _ in 0..100 { tab.click("Undo") }
  expect tab.is_disabled("Undo") and tab.count(css(".staged li")) == 100
}

test "a refusal isn't a step to undo, and nor is another tab's work" {
  (tab, other) = (open_tab("/"), open_tab("/"))
  tab.click("Try to make a cycle")
  tab.click("OK")
  expect tab.is_disabled("Undo")
  tab.click("Loosen a rule")
  other.click("Accept 1 change")
  expect tab.is_disabled("Undo") and tab.is_visible("Cloud Console 46 members")
}

const emptied = "Nobody would be left in Platform Engineers, Cloud Console, Platform Leads, Platform Vendors, Production Access, Cloud Billing, On-call Europe, On-call Americas, Database Admins, Release Approvers, Incident Pager or Break-glass Keys."

test "Undo and Redo say what they'd do to what's accepted, and wait for a yes" {
  tab = open_tab("/")
  tab.click("Change one department code")
  tab.click("Accept 1 change")
  tab.click("Accept anyway")
  tab.click("Update 2 rules to PLT-700")
  tab.click("Accept 2 changes")
  kept = tab.stored(:local, "ripple")
  tab.press("ctrl+z")
  expect question(tab) == [
    "Undo a change to what's accepted?",
    "There would be 44 arrivals, 340 departures and 12 groups left empty. {emptied}",
  ]
  tab.click("Cancel")
  expect tab.is_visible("Platform Engineers 46 members") and tab.is_disabled("Redo")
  expect tab.stored(:local, "ripple") == kept

  tab.press("ctrl+z")
  tab.click("Undo anyway")
  expect tab.is_visible("Platform Engineers 0 → 46 +46")
  expect tab.texts(css(".staged strong")) == ["Edit Platform Engineers", "Edit Database Admins"]

  tab.click("Redo")
  expect question(tab)
    == ["Redo a change to what's accepted?", "There would be 340 arrivals and 44 departures."]
  tab.press("escape")
  expect tab.is_visible("Platform Engineers 0 → 46 +46")
  tab.press("ctrl+shift+z")
  tab.click("Redo anyway")
  expect tab.is_visible("Platform Engineers 46 members") and tab.is_disabled("Redo")
}

test "a step that only changes what's staged doesn't ask, even if it's a Start over" {
  tab = open_tab("/")
  tab.click("Transfer an engineer")
  tab.press("ctrl+z")
  expect question(tab).is_empty() and tab.count(css(".staged li")) == 0
  tab.click("Redo")
  tab.click("Start over")
  tab.click("Reset")
  tab.click("Undo")
  expect question(tab).is_empty() and tab.count(css(".staged li")) == 1
}

test "the question about a Start over compares what's accepted, and leaves out what's staged" {
  tab = open_tab("/")
  tab.click("Platform Vendors 4 members")
  tab.click("Edit")
  tab.type("Test of clause 2", "not in")
  tab.click("Stage")
  tab.click("Accept 1 change")
  tab.click("Accept anyway")
  tab.click("Move a director")
  tab.click("Start over")
  tab.click("Reset")
  replaced = "Every member would be replaced in Platform Vendors."
  tab.click("Undo")
  expect question(tab).last() == "There would be 42 arrivals and 4 departures. {replaced}"
  tab.click("Undo anyway")
  tab.click("Redo")
  expect question(tab).last() == "There would be 4 arrivals and 42 departures. {replaced}"
}

test "a yes does nothing once another tab has made a change, even one that it has taken back" {
  (tab, other) = (open_tab("/"), open_tab("/"))
  tab.click("Transfer an engineer")
  tab.click("Accept 1 change")
  tab.click("Undo")
  direction = each(Direction.all)
  if direction == :redo {
    tab.click("Undo anyway")
    tab.click("Redo")
    other.click("Try another idea")
  }

  other.click("Loosen a rule")
  if each(false, true) { other.click("Undo") }
  kept = tab.stored(:local, "ripple")
  tab.click("{direction.label} anyway")
  expect tab.is_visible(
    "Another tab has made a change, so {direction.label} did nothing. Please look again."
  )
  expect tab.stored(:local, "ripple") == kept
  expect tab.texts(css(".node")) == other.texts(css(".node"))
}

test "the keys do nothing while the question shows, so one yes is one step" {
  tab = open_tab("/")
  tab.click("Transfer an engineer")
  tab.click("Accept 1 change")
  for keys in ["ctrl+z", "ctrl+z", "ctrl+shift+z", "ctrl+z"] { tab.press(keys) }
  tab.click("Undo anyway")
  expect question(tab).is_empty() and tab.is_visible("Platform Engineers 46 → 45 −1")
}
