// What the page tests do and read again and again. Their figures were worked out apart from the
// page, from a listing of the sample company.
import test_tabs { BrowserTab, css, open_tab, role }

// The staged panel's arrivals and departures.
pub fn totals(tab: BrowserTab) -> List<Text> { tab.texts(css(".summary dd")) }

// Each staged entry's number and title, as in "1 Edit Cloud Console".
pub fn entries(tab: BrowserTab) -> List<Text> {
  tab.texts(css(".staged :is(.ordinal, strong)")).chunks(2).map(it => it.join(" "))
}

// The open question's title and detail.
pub fn question(tab: BrowserTab) -> List<Text> { tab.texts(css("dialog h2, dialog p")) }

// Two entries can have one title, so these go by number.
pub fn accept_button(number: Int) -> Text { css(".staged li:nth-child({number}) .accept") }

pub fn unstage_button(number: Int) -> Text { css(".staged li:nth-child({number}) button.icon") }

pub const full_header = "Action,Number,Name,Department,Manager,Family,Level,Office,Employment"
pub const hire_ada = "hire,601,Ada Quinn,ENG-410,16,Engineering,Senior,London,Employee"

pub fn enter_list(tab: BrowserTab, rows: [Text], header: Str = full_header) {
  if tab.count(css("textarea")) == 0 { tab.click("Stage a list") }
  tab.type("HR's list", "")
  tab.paste("HR's list", "{header}\n{rows.join("\n")}")
}

pub fn stage_list(tab: BrowserTab, rows: [Text], header: Str = full_header) {
  enter_list(tab, rows, header: header)
  tab.click("Stage")
}

pub fn stage_leaver(tab: BrowserTab, number: Int) {
  stage_list(tab, ["leave,{number}"], header: "Action,Number")
}

pub fn open_transfer(tab: BrowserTab, name: Str) {
  tab.click(role(:tab, "People"))
  tab.type(css("input[type=search]"), name)
  tab.click("Transfer {name}")
}

// Departments has to be showing.
pub fn recode(tab: BrowserTab, department: Str, code: Str) {
  tab.click("Recode {department}")
  tab.type("New code", code)
  tab.click("Stage")
}

pub fn open_with_two_ideas() -> BrowserTab {
  tab = open_tab("/")
  tab.click("Loosen a rule")
  tab.click("Try another idea")
  tab.click("Transfer an engineer")
  expect totals(tab) == ["11", "11"]
  tab
}
