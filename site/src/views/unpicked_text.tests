// Text that has been typed into a field that picks from a list, but not picked.
import test_tabs { BrowserTab, css, open_tab, role }
import ../rules/draft { Topic }
import ./list_form { open_transfer, totals }
import ./small_page { open_small }

with test_tabs

// Payroll Access gets "Office is not Singapore", with `text` typed after it.
fn open_with_typed(text: Str) -> BrowserTab {
  tab = open_tab("/")
  tab.click(css("td button", text: "Payroll Access"))
  tab.click("Edit")
  tab.click("Add a clause")
  tab.type("Topic of clause 3", "Office")
  tab.type("Test of clause 3", "is not")
  tab.type("Values of clause 3", "Singapore")
  tab.click(role(:option, "Singapore"))
  tab.type("Values of clause 3", text)
  tab
}

fn reminder(number: Int) -> Text { "Pick what you've typed in clause {number}, or clear it." }

test "a rule isn't staged without an office that was typed, until that's picked" {
  text = each("Toronto", "Torronto")
  tab = open_with_typed(text)
  if text == "Torronto" { tab.press("enter") }
  expect tab.is_disabled("Stage") and tab.texts(css(".hint")) == [reminder(3)]
  expect tab.value("Values of clause 3") == text and tab.count(css(".staged li")) == 0
  tab.type("Values of clause 3", "Toronto")
  tab.click(role(:option, "Toronto"))
  tab.click("Stage")
  expect totals(tab) == ["0", "7"]
}

test "once the text is cleared, or is only spaces, the rule is staged with what was picked" {
  tab = open_with_typed("Toronto")
  tab.type("Values of clause 3", each("", "  ", "\u{a0}"))
  tab.press_in("Stage", "enter")
  expect tab.texts(css(".staged .change")) == ["Edit Payroll Access + Office is not Singapore"]
  expect tab.is_visible("Nobody joins or leaves any group.")
}

// What may happen between typing the text and trying to stage.
type Interlude = nothing | close_list | leave_field | remove_other_clause | remove_chip

test "no kind of clause is staged while it shows unpicked text, whatever happens in between" {
  set_time_limit(120s)

  (topic, interlude) = (each(Topic.all.filter(it => it != :group)), each(Interlude.all))
  kind = if topic == :manager { "Manager" } else { "Values" }
  tab = open_small()
  tab.click("Ben's team 2 members")
  tab.click("Edit")
  tab.click("Add a clause")
  tab.type("Topic of clause 2", topic.label)
  for _ in 0..2 {
    tab.type("{kind} of clause 2", "e")
    tab.press("enter")
  }

  expect tab.is_enabled("Stage")
  tab.type("{kind} of clause 2", " zz ")
  match interlude {
    :nothing => {}
    :close_list => tab.press("escape")
    :leave_field => tab.type("What it grants", "Cake")
    :remove_other_clause => tab.press_in("Remove clause 1", "enter")
    :remove_chip => if topic != :manager {
      tab.press_in(css(".object :first-child > button"), "enter")
    }
  }

  number = tab.count(css(".clause"))
  field = "{kind} of clause {number}"
  for place in [field, "Name"] { tab.press_in(place, "enter") }
  expect tab.is_disabled("Stage") and tab.count(css(".staged li")) == 0
  expect tab.value(field) == " zz " and tab.texts(css(".hint")) == [reminder(number)]

  // The text goes with its topic.
  tab.type("Topic of clause {number}", "Group")
  tab.type("Group of clause {number}", "Contractors")
  expect tab.is_enabled("Stage")
}

test "nor is anyone's transfer, even if they had no manager" {
  tab = open_small()
  open_transfer(tab, each("Ada", "Ben"))
  tab.type("Office", "Toronto")
  tab.type("Manager", "zz")
  tab.press("enter")
  expect tab.is_disabled("Stage") and tab.is_visible("Choose a manager from the list.")
}
