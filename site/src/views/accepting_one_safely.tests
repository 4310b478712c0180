// Accepting one change, by each kind of input, and against the page's other rules.
import test_tabs { BrowserTab, css, open_blank_tab, open_tab, wait }
import ../rules/fixtures { all_of, ada, engineering, engineers, has, sales, visitors }
import ./accepting_one { expect_refused, open_with_three_changes }
import ./helpers { accept_button, entries, stage_leaver, stage_list, totals }
import ./small_page { open_small }

with test_tabs

const two_left: List<Text> = ["1 Transfer Farah Costa", "2 List of 1 row"]

test "the keyboard accepts one change, and a second press doesn't reach the next" {
  tab = open_with_three_changes()
  tab.focus("Unstage: Edit Cloud Console")
  tab.press("tab")
  expect tab.is_focused(accept_button(1))
  key = each("enter", "space")
  for _ in 0..2 { tab.press(key) }
  expect entries(tab) == two_left and tab.is_focused(css("aside"))
}

test "on a phone, a double tap accepts one change, and a later tap the next" {
  tab = open_blank_tab()
  tab.add_touch_screen()
  tab.resize(320, 800)
  tab.visit("/")
  for number in [566, 17, 340] { stage_leaver(tab, number) }
  wait(1s)
  for _ in 0..2 { tab.tap(accept_button(1)) }
  expect entries(tab).size == 2 and not tab.overflows_horizontally(css("html"))
  wait(1s)
  tab.tap(accept_button(1))
  expect entries(tab).size == 1
}

// Together, these move nobody.
fn open_with_code_followed() -> BrowserTab {
  tab = open_tab("/")
  tab.click("Change one department code")
  tab.click("Update 2 rules to PLT-700")
  tab
}

test "it asks first if that change alone would empty a group, though the others would refill it" {
  tab = open_with_code_followed()
  kept = tab.stored(:local, "ripple")
  tab.click(accept_button(1))
  expect tab.is_visible("Empty 12 groups?")
  tab.click("Cancel")
  expect entries(tab).size == 3 and tab.stored(:local, "ripple") == kept
  tab.click(accept_button(1))
  tab.click("Accept anyway")
  expect tab.is_visible(
    "Accepted “Recode Platform Engineering”, with 44 arrivals and 340 departures."
  )
  expect totals(tab) == ["340", "44"]
}

test "it doesn't ask about a group that only the other changes would empty" {
  tab = open_tab("/")
  tab.click("Move a director")
  stage_leaver(tab, 566)
  tab.click(accept_button(2))
  expect entries(tab) == ["1 Transfer Freya Mensah"]
  tab.click("Discard all")
  tab.reload()
  expect tab.has_text(css("header p"), "· 599 people ·")
    and tab.is_visible("Support Desk 68 members")
}

test "a yes does nothing once another tab has changed the entries" {
  (tab, other) = (open_with_code_followed(), open_tab("/"))
  tab.click(accept_button(1))
  other.click("Unstage: Edit Database Admins")
  kept = tab.stored(:local, "ripple")
  tab.click("Accept anyway")
  expect tab.is_visible("The staged changes are different now. Please look again.")
  expect tab.stored(:local, "ripple") == kept and entries(tab).size == 2
}

test "a leaver waits for their team's new manager, and for a transfer of their own" {
  tab = open_tab("/")
  tab.click("Move a director")
  stage_list(tab, ["transfer,566,Toronto"], header: "Action,Number,Office")
  for number in [4, 566] { stage_leaver(tab, number) }
  expect_refused(tab, 3, [
    "It can't be accepted before entry 1, “Transfer Freya Mensah”. Accepted by itself, it would leave this problem:",
    "Freya Mensah would report to a leaver, Anika Abara.",
  ])
  expect_refused(tab, 4, [
    "It can't be accepted before entry 2, “List of 1 row”. That entry transfers someone whom this list lets go.",
  ])
}

test "a cycle that one change would make by itself is shown" {
  tab = open_small(staged: [
    :save_group(visitors, all_of("Visitors", [has(:under(ada))])),
    :save_group(engineers, all_of("Engineers", [has(:member_of(visitors))])),
  ])
  tab.click(accept_button(2))
  expect tab.has_text(css("dialog"), "before entry 1, “Edit Visitors”.")
  expect tab.texts(css(".cycle strong")) == ["Engineers", "Visitors", "Deployers", "Engineers"]
}

test "two changes that need each other each name the other, and can be accepted together" {
  tab = open_small(staged: [:recode(engineering, "SAL-1"), :recode(sales, "ENG-1")])
  tab.click(accept_button(1))
  expect tab.has_text(css("dialog"), "before entry 2, “Recode Sales”.")
  tab.click("OK")
  tab.click(accept_button(2))
  expect tab.has_text(css("dialog"), "before entry 1, “Recode Engineering”.")
  tab.click("OK")
  tab.click("Accept 2 changes")
  tab.click("Accept anyway")
  expect entries(tab).is_empty()
}

test "the message about the longest name fits a phone" {
  tab = open_small(staged: [
    :save_group(15, all_of("W".repeat(60), [has(:under(ada))])),
    :recode(sales, "A"),
  ])
  tab.resize(320, 800)
  tab.click(accept_button(1))
  wait(1s)
  box = tab.bounding_box(css("[data-kind=success]"))
  expect box.x >= 0.0 and box.x + box.width <= 320.0
  expect not tab.overflows_horizontally(css("[data-kind=success]"))
}
