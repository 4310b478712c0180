// When a click removes its own button, the second half of a double click lands on something else.
import json
import test_tabs { BrowserTab, css, open_tab }
import ../rules/change { Change }
import ../rules/saved { Saved }
import ../sample/halcyon
import ../sample/staff { Unit }
import ./helpers { accept_button, enter_list, entries, recode, totals, unstage_button }

with test_tabs

fn open_with_three_recodes() -> BrowserTab {
  tab = open_tab("/")
  tab.click("Departments")
  recode(tab, "Legal", "LEG-1")
  recode(tab, "Customs", "OPS-1")
  recode(tab, "Product Design", "DES-1")
  tab
}

test "a double click on Unstage removes only the change that was pointed at" {
  tab = open_with_three_recodes()
  tab.double_click("Unstage: Recode Legal")
  expect tab.texts(css(".staged strong")) == ["Recode Customs", "Recode Product Design"]
}

test "two separate clicks or key presses unstage two changes" {
  tab = open_with_three_recodes()
  how = each("click", "enter", "space")
  tab.focus("Unstage: Recode Legal")
  for _ in 0..2 {
    if how == "click" { tab.click(unstage_button(1)) } else { tab.press(how) }
  }

  expect tab.texts(css(".staged strong")) == ["Recode Product Design"]
}

const recode_legal = Change.recode(Int(Unit.legal), "LEG-1")

// Between them, these bring each kind of button to where another has just been.
const scenes: List<List<Change>> = [
  [],
  [recode_legal],
  [recode_legal, :recode(Int(Unit.platform), "PLT-1"), :recode(Int(Unit.security), "SEC-1")],
]

// It's drawn in Chromium, where a second click goes to whatever is under the pointer.
fn open_scene(staged: List<Change>, browser: Str) -> BrowserTab {
  tab = open_tab("/", browser: browser)
  tab.store(:local, "ripple", json.encode(Saved { company: halcyon.company(), staged }))
  _ = tab.bounding_box(css("aside"))
  if not staged.is_empty() { tab.click("Try another idea") }
  tab
}

test "a double click on any button of the staged panel does just what one click does" {
  set_time_limit(120s)

  staged = each(scenes)
  (once, twice) = (open_scene(staged, "once"), open_scene(staged, "twice"))
  worded =
    once.texts(css("aside button:not(.icon, .accept)")).map(text => css("aside button", text: text))
  accepting = List.filled_by(once.count(css(".accept")), at => accept_button(at + 1))
  button =
    each(worded + accepting + once.texts(css(".staged strong")).map(title => "Unstage: {title}"))
  once.click(button)
  twice.double_click(button)
  expect twice.texts(css("aside")) == once.texts(css("aside"))
  expect twice.stored(:local, "ripple") == once.stored(:local, "ripple")
}

test "a double click removes one clause of a rule" {
  tab = open_scene([], "twice")
  tab.click("All Engineers 146 members")
  tab.click("Edit")
  tab.double_click("Remove clause {each(1, 2, 3)}")
  expect tab.count(css(".clause")) == 2
}

test "a double click on Stage stages a list once, with no warning or refusal" {
  tab = open_scene([], "twice")
  enter_list(tab, ["leave,566"], header: "Action,Number")
  tab.double_click("Stage")
  expect entries(tab) == ["1 List of 1 row"] and totals(tab) == ["0", "4"]
  expect tab.count(css("[data-kind], .refusal, dialog")) == 0
}
