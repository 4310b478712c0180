// A form is open on a staged hire or department, and another tab takes that list away.
import test_tabs { BrowserTab, css, open_tab }
import ./helpers { hire_ada, open_transfer, stage_list }

with test_tabs

const rows: List<Text> = [hire_ada, "department,,Reliability,ENG-415", "transfer,34,,ENG-415"]

type Pick = hire | manager | clause | department | recode | merge_from | merge_into

// Fills in a form, and returns what it should say once the list has gone.
fn fill_in(tab: BrowserTab, pick: Pick) -> Text {
  match pick {
    :hire => {
      open_transfer(tab, "Ada Quinn")
      tab.type("Office", "Toronto")
      "Ada Quinn is no longer in the directory."
    }
    :manager => {
      open_transfer(tab, "Hugo Berg")
      tab.type("Manager", "Ada Quinn")
      tab.focus("Office")
      "The person that this named is gone."
    }
    :clause => {
      tab.click("Support Desk 68 members")
      tab.click("Edit")
      tab.type("Manager of clause 1", "Ada Quinn")
      tab.focus("Name")
      "The person that this named is gone."
    }
    :department => {
      open_transfer(tab, "Hugo Berg")
      tab.type("Department", "ENG-415 Reliability")
      "It names a person or a department that isn't in the directory."
    }
    :recode => {
      tab.click("Departments")
      tab.click("Recode Reliability")
      tab.type("New code", "ENG-416")
      "This department is gone."
    }
    :merge_from => {
      tab.click("Departments")
      tab.click("Merge Reliability")
      tab.type("Move its 1 person into", "ENG-450 Security")
      "This department is gone."
    }
    :merge_into => {
      tab.click("Departments")
      tab.click("Merge Security")
      tab.type("Move its 14 people into", "ENG-415 Reliability")
      "It names a person or a department that isn't in the directory."
    }
  }
}

test "no later hire or department takes a picked one's place, even with its number or code" {
  set_time_limit(120s)

  (tab, other) = (open_tab("/"), open_tab("/"))
  stage_list(other, rows)
  complaint = fill_in(tab, each(Pick.all))
  expect tab.is_enabled("Stage") and not tab.is_visible(complaint)
  other.click("Discard all")
  expect tab.is_disabled("Stage") and tab.is_visible(complaint)
  stage_list(other, rows)
  expect tab.is_disabled("Stage") and tab.is_visible(complaint)

  // Undo brings back the very same ones.
  other.click("Undo")
  other.click("Undo")
  tab.press_in("Stage", "enter")
  expect other.count(css(".staged li")) == 2
}

test "someone who leaves in another tab can't be transferred, or made a manager" {
  (tab, other) = (open_tab("/"), open_tab("/"))
  open_transfer(tab, "Hugo Berg")
  tab.type("Manager", "Hana Sato")
  stage_list(other, ["leave,566"])
  expect tab.is_disabled("Stage")
    and tab.is_visible("Hugo Berg would report to a leaver, Hana Sato.")
  stage_list(other, ["leave,{hugo_berg}"])
  expect tab.is_disabled("Stage") and tab.is_visible("Hugo Berg has left.")
}

const hugo_berg = 19

test "every section lets go of a hire and a department that another tab takes away" {
  (tab, other) = (open_tab("/"), open_tab("/"))
  stage_list(other, [hire_ada.replace(",16,", ",1,"), "department,,Reliability,ENG-415"])
  (section, name) = each(
    ("See who moves, and why", "Ada Quinn"),
    ("People", "Ada Quinn"),
    ("Reporting lines", "Ada Quinn"),
    ("Departments", "Reliability"),
  )
  tab.click(section)
  if section == "Reporting lines" { tab.scroll_by(css(".org"), 0.0, 5000.0) }
  expect tab.has_text(css("main"), name)
  other.click("Discard all")
  expect not tab.has_text(css("main"), name)
}

test "so does a sheet" {
  (tab, other) = (open_tab("/"), open_tab("/"))
  stage_list(other, [hire_ada])
  tab.click("Break-glass Keys 12 → 13 +1")
  is_person = each(false, true)
  if is_person {
    tab.click(css(".members .person", showing: "Ada Quinn"))
    expect tab.count(css(".move h4.gain")) == 10 and tab.count(css(".facts del")) == 0
  }

  other.click("Discard all")
  expect not tab.has_text(css(".details"), "Ada Quinn")
  expect tab.is_visible("This person is no longer in the directory.") == is_person
}
