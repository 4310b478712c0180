// Accepting one change, while the others stay staged.
import test_tabs { BrowserTab, css, open_blank_tab, open_tab, role, wait }
import ../rules/fixtures { all_of, ada, engineering, engineers, has, sales, visitors }
import ./helpers {
  accept_button, entries, hire_ada, open_transfer, open_with_two_ideas, question, recode,
  stage_leaver, stage_list, totals, unstage_button,
}
import ./small_page { open_small }

with test_tabs

fn open_with_three_changes() -> BrowserTab {
  tab = open_with_two_ideas()
  stage_leaver(tab, 566)
  tab
}

fn transfer_hugo(tab: BrowserTab, field: Str, value: Str) {
  open_transfer(tab, "Hugo Berg")
  tab.type(field, value)
  tab.click("Stage")
}

test "the transfer is accepted, and the edit is left as entry 1, in every tab and after a reload" {
  (tab, other) = (open_with_two_ideas(), open_tab("/"))
  expect entries(tab) == ["1 Edit Cloud Console", "2 Transfer Farah Costa"]
  expect tab.texts(css(".staged .accept")) == ["Accept only this", "Accept only this"]
  tab.click("Accept only this: entry 2, Transfer Farah Costa")
  expect tab.is_visible("Accepted “Transfer Farah Costa”, with 1 arrival and 9 departures.")
  if each(false, true) { tab.reload() }
  for it in [tab, other] {
    expect entries(it) == ["1 Edit Cloud Console"] and totals(it) == ["10", "2"]
    expect it.is_visible("Cloud Console 41 → 45 +4") and it.count(css(".staged .accept")) == 0
  }
}

test "one Undo asks, and then stages both again in their first order" {
  tab = open_with_two_ideas()
  tab.click(accept_button(2))
  tab.click("Undo")
  expect tab.is_visible("There would be 9 arrivals and 1 departure.")
  tab.click("Undo anyway")
  expect entries(tab) == ["1 Edit Cloud Console", "2 Transfer Farah Costa"]
  expect totals(tab) == ["11", "11"]
  tab.click("Redo")
  tab.click("Redo anyway")
  expect entries(tab) == ["1 Edit Cloud Console"] and totals(tab) == ["10", "2"]
}

test "a leaver's list is accepted, and the two ideas stay staged" {
  tab = open_with_three_changes()
  tab.click(accept_button(3))
  expect tab.is_visible("Accepted “List of 1 row”, with 0 arrivals and 4 departures.")
  expect tab.has_text(css("header p"), "· 599 people ·")
  expect entries(tab) == ["1 Edit Cloud Console", "2 Transfer Farah Costa"]
  expect totals(tab) == ["11", "11"]
}

test "a second transfer of one person goes ahead if it changes something else" {
  tab = open_tab("/")
  transfer_hugo(tab, "Office", "Toronto")
  transfer_hugo(tab, "Employment", "Contractor")
  tab.click(accept_button(2))
  expect tab.is_visible("Accepted “Transfer Hugo Berg”, with 3 arrivals and 6 departures.")
  expect tab.texts(css(".staged small")) == ["London → Toronto"] and totals(tab) == ["0", "1"]
  tab.click("See who moves, and why")
  expect tab.texts(css(".impact h3")) == ["European Staff"]
}

// One press accepts one change, by any kind of input.

const two_left: List<Text> = ["1 Transfer Farah Costa", "2 List of 1 row"]

test "a double click accepts just one change" {
  tab = open_with_three_changes()
  tab.double_click(accept_button(1))
  expect tab.is_visible("Accepted “Edit Cloud Console”, with 10 arrivals and 2 departures.")
  expect entries(tab) == two_left
}

test "the keyboard accepts one change, and a second press doesn't reach the next" {
  tab = open_with_three_changes()
  tab.focus("Unstage: Edit Cloud Console")
  tab.press("tab")
  expect tab.is_focused(accept_button(1))
  key = each("enter", "space")
  for _ in 0..2 { tab.press(key) }
  expect entries(tab) == two_left and tab.is_focused(css("aside"))
}

test "on a phone, a double tap accepts one change, and a later tap the next" {
  tab = open_blank_tab()
  tab.add_touch_screen()
  tab.resize(320, 800)
  tab.visit("/")
  for number in [566, 17, 340] { stage_leaver(tab, number) }
  wait(1s)
  for _ in 0..2 { tab.tap(accept_button(1)) }
  expect entries(tab).size == 2 and not tab.overflows_horizontally(css("html"))
  wait(1s)
  tab.tap(accept_button(1))
  expect entries(tab).size == 1
}

test "the message about the longest name fits a phone" {
  tab = open_small(staged: [
    :save_group(15, all_of("W".repeat(60), [has(:under(ada))])),
    :recode(sales, "A"),
  ])
  tab.resize(320, 800)
  tab.click(accept_button(1))
  wait(1s)
  box = tab.bounding_box(css("[data-kind=success]"))
  expect box.x >= 0.0 and box.x + box.width <= 320.0
  expect not tab.overflows_horizontally(css("[data-kind=success]"))
}

// A change may have to wait for another.

// The refusal says just this, and alters nothing.
fn expect_refused(tab: BrowserTab, number: Int, sentences: [Text]) {
  (listed, kept) = (tab.texts(css("aside")), tab.stored(:local, "ripple"))
  tab.click(accept_button(number))
  expect tab.texts(css(".refusal p")) == sentences
  tab.click("OK")
  expect tab.texts(css("aside")) == listed and tab.stored(:local, "ripple") == kept
}

test "a second move to another office waits for the first" {
  tab = open_tab("/")
  transfer_hugo(tab, "Office", "Singapore")
  transfer_hugo(tab, "Office", "Toronto")
  expect_refused(tab, 2, [
    "It can't be accepted before entry 1, “Transfer Hugo Berg”. The new order would end at a different company.",
  ])
  tab.click(accept_button(1))
  tab.click("Accept anyway")
  expect tab.is_visible("Accepted “Transfer Hugo Berg”, with 0 arrivals and 4 departures.")
  tab.click("Accept 1 change")
  open_transfer(tab, "Hugo Berg")
  expect tab.value("Office") == "toronto" and entries(tab).is_empty()
}

test "a transfer into a merged department waits for the merge" {
  tab = open_tab("/")
  tab.click("Departments")
  tab.click("Merge Mobile Apps")
  tab.type(css("dialog select"), "ENG-420 Routing Engineering")
  tab.click("Stage")
  transfer_hugo(tab, "Department", "ENG-430 Mobile Apps")
  expect_refused(tab, 2, [
    "It can't be accepted before entry 1, “Merge Mobile Apps”. The new order would end at a different company.",
  ])
}

test "a hire's transfer waits for the hire, which can be accepted but not unstaged" {
  tab = open_tab("/")
  stage_list(tab, [hire_ada])
  stage_list(tab, ["transfer,601,Toronto"], header: "Action,Number,Office")
  expect_refused(tab, 2, [
    "It can't be accepted before entry 1, “List of 1 row”. It needs one of that list's hires or departments.",
  ])
  tab.click(unstage_button(1))
  expect tab.has_text(css(".refusal"), "Unstage entry 2, “List of 1 row”, first.")
  tab.click("OK")
  tab.click(accept_button(1))
  expect tab.has_text(css("dialog"), "makes 3 arrivals that the preview doesn't have")
  tab.click("Accept anyway")
  expect tab.is_visible("Accepted “List of 1 row”, with 10 arrivals and 0 departures.")
  expect tab.texts(css(".staged small")) == ["1 transfer"] and totals(tab) == ["1", "3"]
}

test "a leaver waits for their team's new manager, and for a transfer of their own" {
  tab = open_tab("/")
  tab.click("Move a director")
  stage_list(tab, ["transfer,566,Toronto"], header: "Action,Number,Office")
  for number in [4, 566] { stage_leaver(tab, number) }
  expect_refused(tab, 3, [
    "It can't be accepted before entry 1, “Transfer Freya Mensah”. Accepted by itself, it would leave this problem:",
    "Freya Mensah would report to a leaver, Anika Abara.",
  ])
  expect_refused(tab, 4, [
    "It can't be accepted before entry 2, “List of 1 row”. That entry transfers someone whom this list lets go.",
  ])
}

test "a cycle that one change would make by itself is shown" {
  tab = open_small(staged: [
    :save_group(visitors, all_of("Visitors", [has(:under(ada))])),
    :save_group(engineers, all_of("Engineers", [has(:member_of(visitors))])),
  ])
  tab.click(accept_button(2))
  expect tab.has_text(css("dialog"), "before entry 1, “Edit Visitors”.")
  expect tab.texts(css(".cycle strong")) == ["Engineers", "Visitors", "Deployers", "Engineers"]
}

test "two changes that need each other each name the other, and can be accepted together" {
  tab = open_small(staged: [:recode(engineering, "SAL-1"), :recode(sales, "ENG-1")])
  tab.click(accept_button(1))
  expect tab.has_text(css("dialog"), "before entry 2, “Recode Sales”.")
  tab.click("OK")
  tab.click(accept_button(2))
  expect tab.has_text(css("dialog"), "before entry 1, “Recode Engineering”.")
  tab.click("OK")
  tab.click("Accept 2 changes")
  tab.click("Accept anyway")
  expect entries(tab).is_empty()
}

// It asks first if a group would keep nobody, or if the preview doesn't have a move.

const title = "Make moves that the preview doesn't have?"

// Together, these move nobody.
fn open_with_code_followed() -> BrowserTab {
  tab = open_tab("/")
  tab.click("Change one department code")
  tab.click("Update 2 rules to PLT-700")
  tab
}

fn open_with_mobile_apps_recoded() -> BrowserTab {
  tab = open_tab("/")
  tab.click("Departments")
  recode(tab, "Mobile Apps", "MOB-430")
  tab.click("Update 1 rule to MOB-430")
  expect tab.is_visible("Nobody joins or leaves any group.")
  tab
}

test "it asks first if that change alone would empty a group, though the others would refill it" {
  tab = open_with_code_followed()
  kept = tab.stored(:local, "ripple")
  tab.click(accept_button(1))
  expect tab.is_visible("Empty 12 groups?")
  tab.click("Cancel")
  expect entries(tab).size == 3 and tab.stored(:local, "ripple") == kept
  tab.click(accept_button(1))
  tab.click("Accept anyway")
  expect tab.is_visible(
    "Accepted “Recode Platform Engineering”, with 44 arrivals and 340 departures."
  )
  expect totals(tab) == ["340", "44"]
}

test "it doesn't ask about a group that only the other changes would empty" {
  tab = open_tab("/")
  tab.click("Move a director")
  stage_leaver(tab, 566)
  tab.click(accept_button(2))
  expect entries(tab) == ["1 Transfer Freya Mensah"]
  tab.click("Discard all")
  tab.reload()
  expect tab.has_text(css("header p"), "· 599 people ·")
    and tab.is_visible("Support Desk 68 members")
}

test "a recode without its updated rule asks first" {
  tab = open_with_mobile_apps_recoded()
  kept = tab.stored(:local, "ripple")
  tab.click(accept_button(1))
  expect question(tab) == [
    title,
    "By itself, this change makes 31 arrivals and 126 departures that the preview doesn't have, in Product Engineers, All Engineers, Source Code, Staging Only and Locked Laptops.",
  ]
  tab.click("Cancel")
  expect entries(tab) == ["1 Recode Mobile Apps", "2 Edit Product Engineers"]
  expect tab.stored(:local, "ripple") == kept
  tab.click(accept_button(1))
  tab.click("Accept anyway")
  expect entries(tab) == ["1 Edit Product Engineers"] and totals(tab) == ["126", "31"]
}

test "the groups that would be left empty are part of the same question" {
  tab = open_with_code_followed()
  tab.click(accept_button(1))
  expect question(tab) is ["Empty 12 groups?", detail]
    and detail.starts_with("By itself, this change makes 44 arrivals and 340 departures that")
    and detail.ends_with(
      "Nobody would be left in Platform Engineers, Cloud Console, Platform Leads, Platform Vendors, Production Access, Cloud Billing, On-call Europe, On-call Americas, Database Admins, Release Approvers, Incident Pager or Break-glass Keys."
    )
  tab.click("Accept anyway")
  expect question(tab).is_empty() and entries(tab).size == 2
}

test "so are the groups whose members would all be replaced" {
  tab = open_tab("/")
  tab.click("Platform Vendors 4 members")
  tab.click("Edit")
  tab.type("Test of clause 2", "not in")
  tab.click("Stage")
  stage_leaver(tab, 17)
  expect totals(tab) == ["41", "14"]
  tab.click(accept_button(1))
  expect question(tab) == [
    "Replace everyone in 1 group?",
    "By itself, this change makes 1 arrival that the preview doesn't have, in Platform Vendors. Every member would be replaced in Platform Vendors.",
  ]
  tab.click("Accept anyway")
  expect tab.is_visible("Accepted “Edit Platform Vendors”, with 42 arrivals and 4 departures.")
  expect totals(tab) == ["0", "11"]
}

test "a new group asks before it admits those who still have its code" {
  tab = open_tab("/")
  tab.click("Change one department code")
  stage_list(tab, ["department,New Platform,ENG-410"], header: "Action,Name,Department")
  tab.click("New group")
  tab.type("Name", "Newcomers")
  tab.type("Values of clause 1", "new plat")
  tab.click(role(:option, "ENG-410 New Platform"))
  tab.click("Stage")
  tab.click(accept_button(3))
  expect question(tab) == [
    title,
    "By itself, this change makes 46 arrivals that the preview doesn't have, in Newcomers.",
  ]
}

test "the question counts only the moves that the preview lacks, and the message counts them all" {
  tab = open_tab("/")
  transfer_hugo(tab, "Office", "Singapore")
  transfer_hugo(tab, "Office", "Toronto")
  tab.click(accept_button(1))
  expect question(tab) == [
    title,
    "By itself, this change makes 1 departure that the preview doesn't have, in Incident Pager.",
  ]
  tab.click("Accept anyway")
  expect tab.is_visible("Accepted “Transfer Hugo Berg”, with 0 arrivals and 4 departures.")
}

test "a change whose moves are all in the preview is accepted with no question" {
  tab = open_with_three_changes()
  tab.click(accept_button(each(1, 2, 3)))
  expect question(tab).is_empty() and entries(tab).size == 2
}

test "a yes does nothing once another tab has changed the entries" {
  (tab, other) = (open_with_code_followed(), open_tab("/"))
  tab.click(accept_button(1))
  other.click("Unstage: Edit Database Admins")
  kept = tab.stored(:local, "ripple")
  tab.click("Accept anyway")
  expect tab.is_visible("The staged changes are different now. Please look again.")
  expect tab.stored(:local, "ripple") == kept and entries(tab).size == 2
}

test "a yes does nothing once another tab has made a change, even one that it took back" {
  (tab, other) = (open_with_mobile_apps_recoded(), open_tab("/"))
  tab.click(accept_button(1))
  other.click("Try another idea")
  other.click("Loosen a rule")
  if each(false, true) { other.click("Undo") }
  kept = tab.stored(:local, "ripple")
  tab.click("Accept anyway")
  expect tab.is_visible("The staged changes are different now. Please look again.")
  expect tab.stored(:local, "ripple") == kept
}
