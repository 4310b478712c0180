// The page as a whole: what it saves, how it fits a screen, and random use.
import test_tabs { css, open_tab, role }
import ./rules/actions { Action }
import ./rules/fixtures { all_of, engineering, engineers, has }
import ./views/helpers { accept_button, entries, stage_leaver, stage_list, totals }
import ./views/small_page { open_busy, open_small }

with test_tabs

test "README.md's example runs as it's shown" {
  tab = open_tab("/")
  tab.click("Change one department code")
  expect totals(tab) == ["44", "340"] and tab.is_visible("12 groups would be left empty")
  tab.click("See who moves, and why")
  tab.type("Find a person or a group", "locked")
  expect tab.texts(css(".equation")) == ["457 before + 44 arriving − 0 leaving = 501 after"]
  expect tab.texts(css(".step")) == [
    "leaves Platform Engineers",
    "leaves All Engineers",
    "leaves Source Code",
    "joins Locked Laptops",
  ]
  tab.click("Update 2 rules to PLT-700")
  expect tab.is_visible("Nobody joins or leaves any group.")
  tab.click("Accept 3 changes")
  stage_list(tab, ["transfer,17,Toronto", "leave,566,"], header: "Action,Number,Office")
  expect entries(tab) == ["1 List of 2 rows"] and totals(tab) == ["1", "7"]
}

test "what's accepted and what's staged both outlast a reload, and stay apart" {
  tab = open_tab("/")
  tab.click("Transfer an engineer")
  tab.click("Accept 1 change")
  tab.click("Change one department code")
  tab.reload()
  expect tab.is_visible("Platform Engineers 45 → 0 −45")
  tab.click("Discard all")
  tab.reload()
  expect tab.is_visible("Platform Engineers 45 members")
}

test "starting over asks first" {
  tab = open_tab("/")
  tab.click("Transfer an engineer")
  tab.click("Accept 1 change")
  tab.click("Start over")
  tab.click("Cancel")
  expect tab.is_visible("Platform Engineers 45 members")
  tab.click("Start over")
  tab.click("Reset")
  tab.reload()
  expect tab.is_visible("Platform Engineers 46 members")
}

test "a save that can't be read is reported, and the page still works" {
  tab = open_tab("/")
  tab.store(:local, "ripple", "not JSON")
  tab.reload()
  expect tab.count(css(".alert")) == 1
  tab.click("Loosen a rule")
  expect tab.count(css(".alert")) == 0 and totals(tab) == ["10", "2"]
}

test "staging still works when nothing can be saved" {
  tab = open_tab("/")
  tab.set_storage_full(true)
  tab.click("Loosen a rule")
  expect totals(tab) == ["10", "2"]
}

test "once the storage is full, changes build on each other until a reload, and a notice says so" {
  tab = open_tab("/")
  tab.click("Loosen a rule")
  tab.set_storage_full(true)
  for number in [566, 567] { stage_leaver(tab, number) }
  expect entries(tab) == ["1 Edit Cloud Console", "2 List of 1 row", "3 List of 1 row"]
  expect totals(tab) == ["10", "10"]
  tab.click(accept_button(2))
  expect tab.has_text(css("header p"), "· 599 people ·")
  expect tab.has_text(role(:alert), "couldn't be saved")
  tab.reload()
  expect tab.has_text(css("header p"), "· 600 people ·")
    and entries(tab) == ["1 Edit Cloud Console"]
}

test "every section fits a phone" {
  tab = open_tab("/")
  tab.resize(390, 800)
  tab.click("Change one department code")
  for section in ["Groups", "Preview 384", "People", "Reporting lines", "Departments"] {
    tab.click(role(:tab, section))
    expect not tab.overflows_horizontally(css("html"))
  }
}

test "every tab is in sight on a phone, with room round its label for the focus ring" {
  tab = open_tab("/")
  width = each(320, 390)
  tab.resize(width, 800)
  tab.click("Change one department code")
  boxes = tab.bounding_boxes(css("[role=tab]"))
  expect boxes.size == 5 and boxes.all(box => box.x >= 0.0 and box.x + box.width <= F64(width))
  badge = tab.bounding_box(css("[role=tab] .badge"))
  expect badge.x + badge.width + 6.0 <= boxes[1].x + boxes[1].width
}

test "no clicking, typing or reloading makes the page panic" {
  set_time_limit(120s)

  open_tab("/").run_random_steps(80)
}

test "nor does it with changes staged in a small company" {
  set_time_limit(120s)

  open_busy().run_random_steps(80)
}

test "nor with a hire, a leaver and a new department staged" {
  set_time_limit(120s)

  list = Action.list([:hire(false, 3, 1), :department(3), :leave(5)]).change(Map())
  open_small(staged: [list else panic("a list is a change")]).run_random_steps(80)
}

test "nothing is pushed out sideways by the longest code, name and description" {
  var group = all_of("W".repeat(60), [has(:detail(:department, ["ENG-1"]))])
  group.grants = "W".repeat(120)
  tab = open_small(staged: [:save_group(engineers, group), :recode(engineering, "W".repeat(12))])
  tab.resize(each(1280, 390), 800)
  for section in ["Groups", "Preview 7", "People", "Reporting lines", "Departments"] {
    tab.click(role(:tab, section))
    for part in ["html", "main", "aside .body"] { expect not tab.overflows_horizontally(css(part)) }
  }

  tab.click(role(:tab, "Groups"))
  tab.click(css("td button", text: group.name))
  expect not tab.overflows_horizontally(css(".details"))
  tab.click("Edit")
  tab.click("Add a clause")
  tab.type("Topic of clause 2", "Group")
  tab.type("Group of clause 2", group.name)
  expect not tab.overflows_horizontally(css(".change-form"))
}
