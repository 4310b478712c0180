import test_tabs { css, open_tab }

with test_tabs

test "dragging a director onto another executive moves her whole team" {
  tab = open_tab("/")
  tab.resize(1280, 1200)
  tab.click("Reporting lines")
  expect tab.texts(css(".entry", showing: "Malik Kaplan"))
    == ["Malik Kaplan Chief Operating Officer · HQ-100 144 under"]
  tab.drag(css(".entry b", text: "Freya Mensah"), css(".entry b", text: "Malik Kaplan"))
  expect tab.texts(css(".staged li"))
    == ["Transfer Freya Mensah Manager: Anika Abara → Malik Kaplan"]
  expect tab.texts(css(".summary dd")) == ["0", "161"]
  expect tab.texts(css(".entry", showing: "Malik Kaplan"))
    == ["Malik Kaplan Chief Operating Officer · HQ-100 212 under"]
  expect tab.texts(css(".entry", showing: "Moved"))
    == ["Freya Mensah Director of Support · SUP-310 67 under Moved"]
}

test "dragging someone onto their own manager or their own report stages nothing" {
  tab = open_tab("/")
  tab.click("Reporting lines")
  tab.drag(css(".entry b", text: "Lucia Tan"), css(".entry b", text: "Zoë Torres"))
  tab.drag(css(".entry b", text: "Zoë Torres"), css(".entry b", text: "Lucia Tan"))
  expect tab.count(css(".staged li")) == 0
}
