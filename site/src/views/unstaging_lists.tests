// Later changes that build on a list, and what unstaging it does to them.
import test_tabs { BrowserTab, css, open_tab }
import ./helpers { hire_ada, open_transfer, recode, stage_list, totals, unstage_button }

with test_tabs

fn expect_needed_by(tab: BrowserTab, number: Int, title: Str) {
  before = tab.texts(css(".staged .change"))
  tab.click(unstage_button(1))
  expect tab.texts(css(".refusal")) == [
    "A later change needs one of this list's hires or departments. Unstage entry {number}, “{title}”, first.",
  ]
  tab.click("OK")
  expect tab.texts(css(".staged .change")) == before
}

test "a list can't be unstaged while a transfer needs its new department" {
  tab = open_tab("/")
  rows =
    List.filled_by(9, at => "transfer,{34 + at},,ENG-415") + ["department,,Reliability,ENG-415"]
  stage_list(tab, rows, header: "Action,Number,Name,Department")
  expect totals(tab) == ["8", "60"]
  expect tab.texts(css(".node.has-arrivals")) == ["Locked Laptops 457 → 465 +8"]
  tab.click("Accept 1 change")
  expect tab.is_visible("Nobody would be left in On-call Americas.")
  tab.click("Cancel")
  open_transfer(tab, "Hugo Berg")
  tab.type("Department", "ENG-415 Reliability")
  tab.click("Stage")
  expect_needed_by(tab, 2, "Transfer Hugo Berg")
  tab.click("Unstage: Transfer Hugo Berg")
  tab.click("Unstage: List of 10 rows")
  expect tab.count(css(".staged li")) == 0
}

test "someone who's hired and gone again has no moves, and their hire can't be unstaged" {
  tab = open_tab("/")
  stage_list(tab, [hire_ada])
  stage_list(tab, ["leave,601,,,,,,,"])
  expect tab.count(css(".staged li")) == 2 and tab.is_visible("Nobody joins or leaves any group.")
  expect_needed_by(tab, 2, "List of 1 row")
  tab.click(unstage_button(2))
  expect totals(tab) == ["10", "0"]
  tab.click("See who moves, and why")
  expect tab.texts(css(".impact .name")) == List.filled(10, Text("Ada Quinn"))
}

test "a transfer is still the same hire's once an earlier list is unstaged" {
  tab = open_tab("/")
  stage_list(tab, [hire_ada])
  stage_list(tab, ["hire,602,Ben Ortiz,FIN-110,561,Finance,Junior,London,Employee"])
  open_transfer(tab, "Ben Ortiz")
  tab.type("Office", "Toronto")
  tab.click("Stage")
  tab.click(unstage_button(1))
  expect tab.texts(css(".staged .change"))[1..] == ["Transfer Ben Ortiz London → Toronto"]
  expect totals(tab) == ["2", "0"]
  tab.click("See who moves, and why")
  expect tab.texts(css(".impact h3")) == ["Finance Team", "Locked Laptops"]
  expect tab.texts(css(".impact .name")) == ["Ben Ortiz", "Ben Ortiz"]
}

test "a rule under a hire needs the list, and so does a new code for its department" {
  tab = open_tab("/")
  stage_list(tab, [hire_ada, "department,,Reliability,ENG-415"])
  tab.click("Support Desk 68 members")
  tab.click("Edit")
  tab.type("Manager of clause 1", "Ada Quinn")
  tab.press_in("Stage", "enter")
  expect_needed_by(tab, 2, "Edit Support Desk")
  tab.click("Unstage: Edit Support Desk")
  tab.click("Departments")
  recode(tab, "Reliability", "ENG-416")
  expect_needed_by(tab, 2, "Recode Reliability")
}

test "a transfer can't be unstaged if that would leave someone under a leaver" {
  tab = open_tab("/")
  tab.click("Move a director")
  stage_list(tab, ["leave,4"])
  tab.click("Unstage: Transfer Freya Mensah")
  expect tab.texts(css(".refusal")) == ["Freya Mensah would report to a leaver, Anika Abara."]
}

test "of two entries with one title, the refusal gives the number that the right one has now" {
  tab = open_tab("/")
  stage_list(tab, [hire_ada])
  stage_list(tab, ["leave,566"])
  stage_list(tab, ["leave,601"])
  expect tab.texts(css(".staged .ordinal")) == ["1", "2", "3"]
  expect_needed_by(tab, 3, "List of 1 row")
  tab.click(unstage_button(2))
  expect tab.texts(css(".staged .ordinal")) == ["1", "2"]
  expect_needed_by(tab, 2, "List of 1 row")
}

test "a refusal stops giving a number once another tab has changed the entries" {
  (tab, other) = (open_tab("/"), open_tab("/"))
  stage_list(tab, [hire_ada])
  stage_list(tab, ["leave,601"])
  tab.click(unstage_button(1))
  other.click(unstage_button(2))
  expect tab.texts(css("dialog p")) == ["The staged changes are different now. Please look again."]
}
