// Text that has been typed into a field that picks from a list, but not picked.
import test_tabs { BrowserTab, css, open_tab, role }
import ../rules/draft { Topic }
import ../rules/fixtures { small_company }
import ./helpers { open_transfer, totals }
import ./small_page { open_small }

with test_tabs

// Payroll Access gets "Office is not Singapore", with `text` typed after it.
fn open_with_typed(text: Str) -> BrowserTab {
  tab = open_tab("/")
  tab.click(css("td button", text: "Payroll Access"))
  tab.click("Edit")
  tab.click("Add a clause")
  tab.type("Topic of clause 3", "Office")
  tab.type("Test of clause 3", "is not")
  tab.type("Values of clause 3", "Singapore")
  tab.click(role(:option, "Singapore"))
  tab.type("Values of clause 3", text)
  tab
}

fn reminder(number: Int) -> Text { "Pick what you've typed in clause {number}, or clear it." }

test "a rule isn't staged without an office that was typed, until that's picked" {
  text = each("Toronto", "Torronto")
  tab = open_with_typed(text)
  if text == "Torronto" { tab.press("enter") }
  expect tab.is_disabled("Stage") and tab.texts(css(".hint")) == [reminder(3)]
  expect tab.value("Values of clause 3") == text and tab.count(css(".staged li")) == 0
  tab.type("Values of clause 3", "Toronto")
  tab.click(role(:option, "Toronto"))
  tab.click("Stage")
  expect totals(tab) == ["0", "7"]
}

test "once the text is cleared, or is only spaces, the rule is staged with what was picked" {
  tab = open_with_typed("Toronto")
  tab.type("Values of clause 3", each("", "  ", "\u{a0}"))
  tab.press_in("Stage", "enter")
  expect tab.texts(css(".staged .change")) == ["Edit Payroll Access + Office is not Singapore"]
  expect tab.is_visible("Nobody joins or leaves any group.")
}

// What may happen between typing the text and trying to stage.
type Interlude = close_list | leave_field | remove_other_clause | remove_chip

test "no kind of clause is staged while it shows unpicked text, whatever happens in between" {
  set_time_limit(120s)

  topic = each(Topic.all.filter(it => it != :group))
  (kind, picks): (Str, List<Text>) = match topic.field {
    some(field) => ("Values", draft.choices(field, small_company().directory)[..2].map(it => it.1))
    none => ("Manager", ["Eve"])
  }

  tab = open_small()
  for label in ["Ben's team 2 members", "Edit", "Add a clause"] { tab.click(label) }
  tab.type("Topic of clause 2", topic.label)
  for label in picks {
    tab.type("{kind} of clause 2", label)
    tab.press("enter")
  }

  expect tab.is_enabled("Stage")
  tab.type("{kind} of clause 2", " zz ")
  for interlude in Interlude.all {
    match interlude {
      :close_list => tab.press("escape")
      :leave_field => tab.type("What it grants", "Tea")
      :remove_other_clause => tab.press_in("Remove clause 1", "enter")
      :remove_chip => if topic != :manager { tab.press_in("Remove: {picks[0]}", "enter") }
    }

    number = tab.count(css(".clause"))
    for place in ["{kind} of clause {number}", "Name"] { tab.press_in(place, "enter") }
    expect tab.is_disabled("Stage") and tab.texts(css(".hint")) == [reminder(number)]
    expect tab.value("{kind} of clause {number}") == " zz "
  }

  // The text goes with its topic.
  tab.type("Topic of clause 1", "Group")
  tab.type("Group of clause 1", "Contractors")
  expect tab.is_enabled("Stage")
}

test "nor is anyone's transfer, even if they had no manager" {
  tab = open_small()
  open_transfer(tab, each("Ada", "Ben"))
  tab.type("Office", "Toronto")
  tab.type("Manager", "zz")
  tab.press("enter")
  expect tab.is_disabled("Stage") and tab.is_visible("Choose a manager from the list.")
}
