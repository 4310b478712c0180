import test_tabs { css, open_tab }
import ./helpers { totals }
import ./small_page { open_busy }

with test_tabs

test "dragging a director onto another executive moves her whole team" {
  tab = open_tab("/")
  tab.resize(1280, 1200)
  tab.click("Reporting lines")
  expect tab.texts(css(".entry", showing: "Malik Kaplan"))
    == ["Malik Kaplan Chief Operating Officer · HQ-100 144 under"]
  tab.drag(css(".entry b", text: "Freya Mensah"), css(".entry b", text: "Malik Kaplan"))
  expect tab.texts(css(".staged .change"))
    == ["Transfer Freya Mensah Manager: Anika Abara → Malik Kaplan"]
  expect totals(tab) == ["0", "161"]
  expect tab.texts(css(".entry", showing: "Malik Kaplan"))
    == ["Malik Kaplan Chief Operating Officer · HQ-100 212 under"]
  expect tab.texts(css(".entry", showing: "Moved"))
    == ["Freya Mensah Director of Support · SUP-310 67 under Moved"]
}

test "dragging someone onto their own manager or their own report stages nothing" {
  tab = open_tab("/")
  tab.click("Reporting lines")
  tab.drag(css(".entry b", text: "Lucia Tan"), css(".entry b", text: "Zoë Torres"))
  tab.drag(css(".entry b", text: "Zoë Torres"), css(".entry b", text: "Lucia Tan"))
  expect tab.count(css(".staged li")) == 0
}

test "the tree shows the staged lines, and someone can be dragged back" {
  tab = open_busy()
  tab.click("Reporting lines")
  for name in ["Ada", "Eve"] {
    tab.click(css(".entry b", text: name))
    tab.press("right")
  }

  expect tab.texts(css(".entry")) == [
    "Ada Engineer · HQ-1 5 under",
    "Ben Engineer · ENG-1",
    "Eve Engineer · SAL-2 3 under",
    "Cy Senior Engineer · SAL-2 1 under Moved",
    "Flo Engineer · SAL-2",
  ]
  tab.drag(css(".entry b", text: "Cy"), css(".entry b", text: "Ben"))
  expect tab.texts(css(".staged .change")).last() == "Transfer Cy Manager: Eve → Ben"
}

test "a row's buttons open that person" {
  tab = open_tab("/")
  tab.click("Reporting lines")
  tab.hover(css(".entry b", text: "Lucia Tan"))
  tab.click("Details of Lucia Tan")
  expect tab.texts(css(".details h2")) == ["Lucia Tan"]
  tab.press("escape")
  tab.hover(css(".entry b", text: "Lucia Tan"))
  tab.click("Transfer Lucia Tan")
  expect tab.texts(css(".change-form h2")) == ["Transfer Lucia Tan"]
}

test "moving someone to the top, where they'd have no manager, stages nothing" {
  tab = open_tab("/")
  tab.click("Reporting lines")
  tab.click(css(".entry b", text: "Malik Kaplan"))
  tab.press("alt+shift+left")
  expect tab.is_visible("Drop them onto a manager.") and tab.count(css(".staged li")) == 0
}
