// Staging HR's list, and refusing a bad one, on the sample company.
import test_tabs { BrowserTab, css, open_tab, role, wait }
import ./helpers { enter_list, full_header, hire_ada, stage_list, totals }

with test_tabs

fn faults(tab: BrowserTab) -> List<Text> { tab.texts(css(".faults li")) }

const three_rows: List<Text> = [
  "transfer,17,Farah Costa,SAL-210,205,Sales,,,",
  hire_ada,
  "leave,566,Hana Sato,,,,,,",
]

test "a transfer, a hire and a leaver are one staged change, in any order and by commas or tabs" {
  tab = open_tab("/")
  if each(false, true) {
    enter_list(
      tab,
      three_rows.reversed().map(it => it.replace(",", "\t")),
      header: full_header.replace(",", "\t"),
    )
  } else {
    enter_list(tab, three_rows)
  }

  expect tab.is_visible("The list has 1 transfer, 1 hire and 1 leaver.")
  expect tab.is_visible("This moves 3 people, in 16 groups.")
  tab.click("Stage")
  expect tab.texts(css(".staged .change"))
    == ["List of 3 rows 1 transfer, 1 hire and 1 leaver Show the rows"]
  expect totals(tab) == ["14", "13"] and tab.is_visible("3 people in 16 groups")
  tab.click("See who moves, and why")
  keys = `.impact[aria-label="Break-glass Keys"]`
  expect tab.texts(css("{keys} .equation")) == ["12 before + 1 arriving − 1 leaving = 12 after"]
  expect tab.texts(css("{keys} .name")) == ["Farah Costa", "Ada Quinn"]
  expect tab.texts(css("{keys} .cohort:has(h4.gain) .chain")) == ["Is hired joins Break-glass Keys"]
  laptops = `.impact[aria-label="Locked Laptops"]`
  expect tab.texts(css("{laptops} .equation"))
    == ["457 before + 1 arriving − 1 leaving = 457 after"]
  expect tab.texts(css("{laptops} .name")) == ["Hana Sato", "Farah Costa"]
  expect tab.texts(css("{laptops} .chain"))[0] == "Leaves the company leaves Locked Laptops"
  tab.click(css("{laptops} .person", showing: "Hana Sato"))
  expect tab.is_visible("Their leaving is staged.") and tab.count(css(".move h4.loss")) == 4
}

test "a list opens to show its rows, and is one step of Undo" {
  tab = open_tab("/")
  stage_list(tab, three_rows)
  tab.click("Show the rows")
  expect tab.texts(css(".rows p")) == [
    "Transfer Farah Costa #17: ENG-410 → SAL-210, Manager: Wei Yilmaz → Julia Cohen, Engineering → Sales",
    "Hire Ada Quinn #601: ENG-410, Manager: Wei Yilmaz, Engineering, Senior, London, Employee",
    "Hana Sato #566 leaves",
  ]
  tab.click("Undo")
  expect tab.count(css(".staged li")) == 0 and tab.is_disabled("Undo")
  tab.click("Redo")
  expect totals(tab) == ["14", "13"]
}

test "once a leaver is accepted, their number can't be hired or transferred" {
  tab = open_tab("/")
  stage_list(tab, three_rows)
  tab.click("Accept 1 change")
  tab.reload()
  expect tab.has_text(css("header p"), "· 600 people ·")
  enter_list(tab, [hire_ada.replace("601", "566")])
  expect faults(tab) == ["Line 2: Number 566 is taken by Hana Sato, who has left."]
  expect tab.is_disabled("Stage")
  enter_list(tab, ["transfer,566,,,,,,Berlin,"])
  expect faults(tab) == ["Line 2: Number 566, Hana Sato, has left."]
  expect tab.is_disabled("Stage")
}

test "two people can trade places in a line, though the first row alone is a loop" {
  tab = open_tab("/")
  enter_list(tab, ["transfer,16,17"], header: "Action,Number,Manager")
  expect tab.texts(css(".cycle strong")) == ["Wei Yilmaz", "Farah Costa", "Wei Yilmaz"]
  expect tab.is_disabled("Stage")
  stage_list(tab, ["transfer,16,17", "transfer,17,15"], header: "Action,Number,Manager")
  expect tab.count(css(".staged li")) == 1 and tab.is_visible("Nobody joins or leaves any group.")
}

test "a loop of hires is shown too" {
  tab = open_tab("/")
  enter_list(tab, [
    hire_ada.replace(",16,", ",602,"),
    hire_ada.replace("601", "602").replace(",16,", ",601,"),
  ])
  expect Set.of(tab.texts(css(".cycle strong"))).keys().sorted()
    == ["Ada Quinn #601", "Ada Quinn #602"]
  expect tab.is_disabled("Stage")
}

test "a manager can only leave once nobody reports to them, and a rule may still name them" {
  tab = open_tab("/")
  enter_list(tab, ["leave,4,Anika Abara,,,,,,"])
  expect tab.texts(css(".refusal")) == ["Freya Mensah would report to a leaver, Anika Abara."]
  expect tab.is_disabled("Stage")
  stage_list(tab, [
    "leave,4,Anika Abara,,,,,,",
    "transfer,325,,,700,,,,",
    "hire,700,Noor Vance,HQ-100,1,Support,Executive,London,Employee",
  ])
  expect totals(tab) == ["4", "165"] and tab.is_visible("1 group would be left empty")
  expect tab.texts(css(".stale")) == ["Support Desk names Anika Abara, who has left."]
  tab.click("Support Desk 68 → 0 −68")
  expect tab.texts(css(".cause"))
    == ["Freya Mensah now reports to Noor Vance, which takes them out from under Anika Abara"]
  tab.click("Edit")
  tab.type("Manager of clause 1", "Noor Vance")
  tab.press_in("Stage", "enter")
  expect totals(tab) == ["4", "4"] and tab.count(css(".stale")) == 0
  tab.click("See who moves, and why")
  expect tab.texts(css(".cohort:has(h4.gain) .name")) == List.filled(4, Text("Noor Vance"))
  expect tab.texts(css(".cohort:has(h4.loss) .name")) == List.filled(4, Text("Anika Abara"))
}

test "every bad row is shown at once, the text is kept, and nothing is staged" {
  tab = open_tab("/")
  header = "Action,Number,Name,Department,Office,Cost centre"
  rows: List<Text> = [
    "transfer,19,,,Berlin,A1",
    "transfer,21,,ENG-999,,A1",
    "leave,24,Hugo Berg,,,A1",
    "transfer,26,,,Paris,A2",
    "leave,9999,,,,A2",
  ]
  enter_list(tab, rows, header: header)
  expect faults(tab) == [
    "Line 3: No department has the code ENG-999.",
    "Line 4: Number 24 is Kai Murphy, not Hugo Berg.",
    "Line 5: There's no office called Paris. Use London, Berlin, Rotterdam, New York, Toronto or Singapore.",
    "Line 6: Nobody has the number 9999.",
  ]
  expect tab.is_visible("Cost centre is ignored.") and tab.is_disabled("Stage")
  expect tab.value("HR's list") == "{header}\n{rows.join("\n")}"
  tab.click("Cancel")
  expect tab.count(css(".staged li")) == 0 and tab.is_disabled("Undo")
}

test "a list with no rows is refused, and the example can be staged" {
  tab = open_tab("/")
  enter_list(tab, [])
  expect tab.is_visible("The list has no rows.") and tab.is_disabled("Stage")
  expect tab.is_disabled("Use the example")
  tab.type("HR's list", "")
  tab.click("Use the example")
  tab.click("Stage")
  expect tab.texts(css(".staged small")) == ["1 transfer, 1 hire, 1 leaver and 1 new department"]
}

test "a list can come from a file, and one that isn't UTF-8 leaves the text as it was" {
  tab = open_tab("/")
  tab.add_file("hr.csv", "text/csv", "\u{feff}Action,Number,Name\r\nleave,566,HANA SATO\r\n".bytes)
  tab.add_file("old.csv", "text/csv", [0x5a, 0x6f, 0xeb])
  tab.click("Stage a list")
  tab.type(css("input[type=file]"), "hr.csv")
  wait(1s)
  tab.type(css("input[type=file]"), "old.csv")
  wait(1s)
  expect tab.is_visible("old.csv couldn't be read. Save it as CSV in UTF-8.")
  tab.click("Stage")
  expect tab.texts(css(".staged small")) == ["1 leaver"]
}

test "the keyboard can leave the list's field without losing the text" {
  tab = open_tab("/")
  enter_list(tab, [hire_ada])
  tab.press("escape")
  tab.press("tab")
  expect tab.is_focused("Choose a file") and tab.is_enabled("Stage")
}

test "the largest staff number is kept exactly" {
  tab = open_tab("/")
  stage_list(tab, [hire_ada.replace("601", "000000{Int.max_value()}")])
  tab.reload()
  tab.click(role(:tab, "People"))
  expect tab.texts(css("tbody td"))[..2] == ["AQ Ada Quinn", "9223372036854775807"]
}

fn runs_over(line: Int) -> Text {
  "Line {line}: A quoted cell doesn't close on this line, and a cell can't run over several lines. Remove the quotation mark, or close it and keep the cell on one line."
}

test "two ditto marks don't hide the rows between them, pasted or from a file" {
  tab = open_tab("/")
  header = "Action\tNumber\tNotes"
  rows: List<Text> = [
    "leave\t566\tredundant", "leave\t567\t\"", "leave\t568\t\"", "leave\t569\tresigned",
  ]
  if each(false, true) {
    tab.add_file("hr.tsv", "text/plain", "{header}\r\n{rows.join("\r\n")}\r\n".bytes)
    tab.click("Stage a list")
    tab.type(css("input[type=file]"), "hr.tsv")
    wait(1s)
  } else {
    enter_list(tab, rows, header: header)
  }

  expect faults(tab) == [runs_over(3), runs_over(4)] and tab.is_disabled("Stage")
  enter_list(tab, rows.map(it => it.replace("\"", "")), header: header)
  expect tab.is_visible("The list has 4 leavers.")
  tab.click("Stage")
  expect totals(tab) == ["0", "16"]
}

test "a note that opens a quote is refused, though a later line would close it" {
  tab = open_tab("/")
  header = "Action,Number,Notes"
  rest: List<Text> = ["leave,567,", "leave,568,", `leave,569,return the laptop 14"`]
  enter_list(tab, [Text(`leave,566,"moving abroad`)] + rest, header: header)
  expect faults(tab) == [runs_over(2)] and tab.is_disabled("Stage")
  enter_list(tab, [Text(`leave,566,"moving abroad, in March"`)] + rest, header: header)
  expect tab.is_visible("The list has 4 leavers.") and tab.is_enabled("Stage")
}

test "a heading that runs over is refused for just that, by tabs or by commas" {
  tab = open_tab("/")
  separator = each("\t", ",")
  enter_list(
    tab,
    ["leave|566|Friday".replace("|", separator)],
    header: "Action|Number|\"Last\nday\"".replace("|", separator),
  )
  expect faults(tab) == [runs_over(1)] and tab.is_disabled("Stage")
}

test "semicolons don't separate cells, so such a header is one ignored column" {
  tab = open_tab("/")
  enter_list(tab, ["leave;566"], header: "Action;Number")
  expect tab.is_visible("Action;Number is ignored.")
  expect faults(tab) == ["Line 1: The header has no Action column."] and tab.is_disabled("Stage")
}
