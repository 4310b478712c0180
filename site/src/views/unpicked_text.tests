// Text that has been typed into a field that picks from a list, but not picked.
import test_tabs { BrowserTab, css, open_tab, role }
import ./list_form { totals }

with test_tabs

// Payroll Access gets "Office is not Singapore", with `text` typed after it.
fn open_with_typed(text: Str) -> BrowserTab {
  tab = open_tab("/")
  tab.click(css("td button", text: "Payroll Access"))
  tab.click("Edit")
  tab.click("Add a clause")
  tab.type("Topic of clause 3", "Office")
  tab.type("Test of clause 3", "is not")
  tab.type("Values of clause 3", "Singapore")
  tab.click(role(:option, "Singapore"))
  tab.type("Values of clause 3", text)
  tab
}

fn reminder(number: Int) -> Text { "Pick what you've typed in clause {number}, or clear it." }

test "a rule isn't staged without an office that was typed, until that's picked" {
  text = each("Toronto", "Torronto")
  tab = open_with_typed(text)
  if text == "Torronto" { tab.press("enter") }
  expect tab.is_disabled("Stage") and tab.texts(css(".hint")) == [reminder(3)]
  expect tab.value("Values of clause 3") == text and tab.count(css(".staged li")) == 0
  tab.type("Values of clause 3", "Toronto")
  tab.click(role(:option, "Toronto"))
  tab.click("Stage")
  expect totals(tab) == ["0", "7"]
}

test "once the text is cleared, or is only spaces, the rule is staged with what was picked" {
  tab = open_with_typed("Toronto")
  tab.type("Values of clause 3", each("", "  ", "\u{a0}"))
  tab.press_in("Stage", "enter")
  expect tab.texts(css(".staged .change")) == ["Edit Payroll Access + Office is not Singapore"]
  expect tab.is_visible("Nobody joins or leaves any group.")
}
