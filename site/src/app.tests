import test_tabs { css, open_tab, role, wait }
import ./rules/actions { Action }
import ./rules/fixtures { all_of, engineering, engineers, has }
import ./views/helpers { totals, unstage_button }
import ./views/small_page { open_busy, open_small }

with test_tabs

test "what's accepted and what's staged both outlast a reload, and stay apart" {
  tab = open_tab("/")
  tab.click("Transfer an engineer")
  tab.click("Accept 1 change")
  tab.click("Change one department code")
  tab.reload()
  expect tab.is_visible("Platform Engineers 45 → 0 −45")
  tab.click("Discard all")
  tab.reload()
  expect tab.is_visible("Platform Engineers 45 members")
}

test "starting over asks first" {
  tab = open_tab("/")
  tab.click("Transfer an engineer")
  tab.click("Accept 1 change")
  tab.click("Start over")
  tab.click("Cancel")
  expect tab.is_visible("Platform Engineers 45 members")
  tab.click("Start over")
  tab.click("Reset")
  tab.reload()
  expect tab.is_visible("Platform Engineers 46 members")
}

test "a change that another tab stages isn't accepted unseen" {
  (tab, other) = (open_tab("/"), open_tab("/"))
  tab.click("Move a director")
  tab.click("Accept 1 change")
  other.click("Try another idea")
  other.click("Change one department code")
  wait(1s)
  tab.click("Accept anyway")
  expect tab.is_visible("The staged changes are different now. Please look again.")
  expect tab.count(css(".staged li")) == 2 and other.count(css(".staged li")) == 2
}

test "undo takes back an acceptance and then the staging, and redo repeats them" {
  tab = open_tab("/")
  expect tab.is_disabled("Undo") and tab.is_disabled("Redo")
  tab.click("Transfer an engineer")
  tab.click("Accept 1 change")
  expect tab.is_disabled("Redo")
  tab.click("Undo")
  tab.click("Undo anyway")
  expect tab.is_visible("Platform Engineers 46 → 45 −1")
  tab.press("ctrl+z")
  expect tab.is_visible("Platform Engineers 46 members") and tab.is_disabled("Undo")
  tab.press("ctrl+shift+z")
  tab.click("Redo")
  tab.click("Redo anyway")
  tab.reload()
  expect tab.is_visible("Platform Engineers 45 members")
}

test "an undone acceptance stays undone after a reload, and in another tab" {
  (tab, other) = (open_tab("/"), open_tab("/"))
  tab.click("Transfer an engineer")
  tab.click("Accept 1 change")
  tab.click("Undo")
  tab.click("Undo anyway")
  expect other.is_visible("Platform Engineers 46 → 45 −1")
  tab.reload()
  expect tab.is_visible("Platform Engineers 46 → 45 −1")
}

test "undo goes back a hundred steps" {
  set_time_limit(120s)

  tab = open_small(staged: List.filled_by(101, at => :recode(0, "HQ-{at + 2}")))
  for _ in 0..101 { tab.click(unstage_button(1)) }
  for _ in 0..100 { tab.click("Undo") }
  expect tab.is_disabled("Undo") and tab.count(css(".staged li")) == 100
}

test "a refusal isn't a step to undo, and nor is another tab's work" {
  (tab, other) = (open_tab("/"), open_tab("/"))
  tab.click("Try to make a cycle")
  tab.click("OK")
  expect tab.is_disabled("Undo")
  tab.click("Loosen a rule")
  other.click("Accept 1 change")
  expect tab.is_disabled("Undo") and tab.is_visible("Cloud Console 46 members")
}

test "a sheet says so when another tab deletes its group" {
  (tab, other) = (open_tab("/"), open_tab("/"))
  tab.click("Cloud Billing 6 members")
  other.click("Cloud Billing 6 members")
  other.click("Delete")
  expect tab.is_visible("This group's deletion is staged.")
  other.click("Accept 1 change")
  other.click("Accept anyway")
  expect tab.is_visible("This group no longer exists.")
}

test "a save that can't be read is reported, and the page still works" {
  tab = open_tab("/")
  tab.store(:local, "ripple", "not JSON")
  tab.reload()
  expect tab.count(css(".alert")) == 1
  tab.click("Loosen a rule")
  expect tab.count(css(".alert")) == 0 and totals(tab) == ["10", "2"]
}

test "staging still works when nothing can be saved" {
  tab = open_tab("/")
  tab.set_storage_full(true)
  tab.click("Loosen a rule")
  expect totals(tab) == ["10", "2"]
}

test "every section fits a phone" {
  tab = open_tab("/")
  tab.resize(390, 800)
  tab.click("Change one department code")
  for section in ["Groups", "Preview 384", "People", "Reporting lines", "Departments"] {
    tab.click(role(:tab, section))
    expect not tab.overflows_horizontally(css("html"))
  }
}

test "every tab is in sight on a phone, with room round its label for the focus ring" {
  tab = open_tab("/")
  width = each(320, 390)
  tab.resize(width, 800)
  tab.click("Change one department code")
  boxes = tab.bounding_boxes(css("[role=tab]"))
  expect boxes.size == 5 and boxes.all(box => box.x >= 0.0 and box.x + box.width <= F64(width))
  badge = tab.bounding_box(css("[role=tab] .badge"))
  expect badge.x + badge.width + 6.0 <= boxes[1].x + boxes[1].width
}

test "no clicking, typing or reloading makes the page panic" {
  set_time_limit(120s)

  open_tab("/").run_random_steps(80)
}

test "nor does it with changes staged in a small company" {
  set_time_limit(120s)

  open_busy().run_random_steps(80)
}

test "nor with a hire, a leaver and a new department staged" {
  set_time_limit(120s)

  list = Action.list([:hire(false, 3, 1), :department(3), :leave(5)]).change(Map())
  open_small(staged: [list else panic("a list is a change")]).run_random_steps(80)
}

test "nothing is pushed out sideways by the longest code, name and description" {
  var group = all_of("W".repeat(60), [has(:detail(:department, ["ENG-1"]))])
  group.grants = "W".repeat(120)
  tab = open_small(staged: [:save_group(engineers, group), :recode(engineering, "W".repeat(12))])
  tab.resize(each(1280, 390), 800)
  for section in ["Groups", "Preview 7", "People", "Reporting lines", "Departments"] {
    tab.click(role(:tab, section))
    for part in ["html", "main", "aside .body"] { expect not tab.overflows_horizontally(css(part)) }
  }

  tab.click(role(:tab, "Groups"))
  tab.click(css("td button", text: group.name))
  expect not tab.overflows_horizontally(css(".details"))
  tab.click("Edit")
  tab.click("Add a clause")
  tab.type("Topic of clause 2", "Group")
  tab.type("Group of clause 2", group.name)
  expect not tab.overflows_horizontally(css(".change-form"))
}
