// The owner's cases for accepting one change, each on the sample company.
import test_tabs { BrowserTab, css, open_tab }
import ./helpers {
  accept_button, entries, hire_ada, open_transfer, open_with_two_ideas, stage_leaver, stage_list,
  totals, unstage_button,
}

with test_tabs

pub fn open_with_three_changes() -> BrowserTab {
  tab = open_with_two_ideas()
  stage_leaver(tab, 566)
  tab
}

pub fn transfer_hugo(tab: BrowserTab, field: Str, value: Str) {
  open_transfer(tab, "Hugo Berg")
  tab.type(field, value)
  tab.click("Stage")
}

// The refusal says just this, and alters nothing.
pub fn expect_refused(tab: BrowserTab, number: Int, sentences: [Text]) {
  (listed, kept) = (tab.texts(css("aside")), tab.stored(:local, "ripple"))
  tab.click(accept_button(number))
  expect tab.texts(css(".refusal p")) == sentences
  tab.click("OK")
  expect tab.texts(css("aside")) == listed and tab.stored(:local, "ripple") == kept
}

test "the transfer is accepted, and the edit is left as entry 1, in every tab and after a reload" {
  (tab, other) = (open_with_two_ideas(), open_tab("/"))
  expect entries(tab) == ["1 Edit Cloud Console", "2 Transfer Farah Costa"]
  expect tab.texts(css(".staged .accept")) == ["Accept only this", "Accept only this"]
  tab.click("Accept only this: entry 2, Transfer Farah Costa")
  expect tab.is_visible("Accepted “Transfer Farah Costa”, with 1 arrival and 9 departures.")
  if each(false, true) { tab.reload() }
  for it in [tab, other] {
    expect entries(it) == ["1 Edit Cloud Console"] and totals(it) == ["10", "2"]
    expect it.is_visible("Cloud Console 41 → 45 +4") and it.count(css(".staged .accept")) == 0
  }
}

test "one Undo asks, and then stages both again in their first order" {
  tab = open_with_two_ideas()
  tab.click(accept_button(2))
  tab.click("Undo")
  expect tab.is_visible("There would be 9 arrivals and 1 departure.")
  tab.click("Undo anyway")
  expect entries(tab) == ["1 Edit Cloud Console", "2 Transfer Farah Costa"]
  expect totals(tab) == ["11", "11"]
  tab.click("Redo")
  tab.click("Redo anyway")
  expect entries(tab) == ["1 Edit Cloud Console"] and totals(tab) == ["10", "2"]
}

test "a leaver's list is accepted, and the two ideas stay staged" {
  tab = open_with_three_changes()
  tab.click(accept_button(3))
  expect tab.is_visible("Accepted “List of 1 row”, with 0 arrivals and 4 departures.")
  expect tab.has_text(css("header p"), "· 599 people ·")
  expect entries(tab) == ["1 Edit Cloud Console", "2 Transfer Farah Costa"]
  expect totals(tab) == ["11", "11"]
}

test "a second move to another office waits for the first" {
  tab = open_tab("/")
  transfer_hugo(tab, "Office", "Singapore")
  transfer_hugo(tab, "Office", "Toronto")
  expect_refused(tab, 2, [
    "It can't be accepted before entry 1, “Transfer Hugo Berg”. The new order would end at a different company.",
  ])
  tab.click(accept_button(1))
  tab.click("Accept anyway")
  expect tab.is_visible("Accepted “Transfer Hugo Berg”, with 0 arrivals and 4 departures.")
  tab.click("Accept 1 change")
  open_transfer(tab, "Hugo Berg")
  expect tab.value("Office") == "toronto" and entries(tab).is_empty()
}

test "a second transfer of one person goes ahead if it changes something else" {
  tab = open_tab("/")
  transfer_hugo(tab, "Office", "Toronto")
  transfer_hugo(tab, "Employment", "Contractor")
  tab.click(accept_button(2))
  expect tab.is_visible("Accepted “Transfer Hugo Berg”, with 3 arrivals and 6 departures.")
  expect tab.texts(css(".staged small")) == ["London → Toronto"] and totals(tab) == ["0", "1"]
  tab.click("See who moves, and why")
  expect tab.texts(css(".impact h3")) == ["European Staff"]
}

test "a transfer into a merged department waits for the merge" {
  tab = open_tab("/")
  tab.click("Departments")
  tab.click("Merge Mobile Apps")
  tab.type(css("dialog select"), "ENG-420 Routing Engineering")
  tab.click("Stage")
  transfer_hugo(tab, "Department", "ENG-430 Mobile Apps")
  expect_refused(tab, 2, [
    "It can't be accepted before entry 1, “Merge Mobile Apps”. The new order would end at a different company.",
  ])
}

test "a hire's transfer waits for the hire, which can be accepted but not unstaged" {
  tab = open_tab("/")
  stage_list(tab, [hire_ada])
  stage_list(tab, ["transfer,601,Toronto"], header: "Action,Number,Office")
  expect_refused(tab, 2, [
    "It can't be accepted before entry 1, “List of 1 row”. It needs one of that list's hires or departments.",
  ])
  tab.click(unstage_button(1))
  expect tab.has_text(css(".refusal"), "Unstage entry 2, “List of 1 row”, first.")
  tab.click("OK")
  tab.click(accept_button(1))
  expect tab.has_text(css("dialog"), "makes 3 arrivals that the preview doesn't have")
  tab.click("Accept anyway")
  expect tab.is_visible("Accepted “List of 1 row”, with 10 arrivals and 0 departures.")
  expect tab.texts(css(".staged small")) == ["1 transfer"] and totals(tab) == ["1", "3"]
}

test "a double click accepts just one change" {
  tab = open_with_three_changes()
  tab.double_click(accept_button(1))
  expect tab.is_visible("Accepted “Edit Cloud Console”, with 10 arrivals and 2 departures.")
  expect entries(tab) == ["1 Transfer Farah Costa", "2 List of 1 row"]
}
