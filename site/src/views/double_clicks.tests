// When a click removes its own button, the second half of a double click lands on something else.
import test_tabs { BrowserTab, css, open_tab }
import ./departments { recode }

with test_tabs

fn open_with_three_recodes() -> BrowserTab {
  tab = open_tab("/")
  tab.click("Departments")
  recode(tab, "Legal", "LEG-1")
  recode(tab, "Customs", "OPS-1")
  recode(tab, "Product Design", "DES-1")
  tab
}

test "a double click on Unstage removes only the change that was pointed at" {
  tab = open_with_three_recodes()
  tab.double_click("Unstage: Recode Legal")
  expect tab.texts(css(".staged strong")) == ["Recode Customs", "Recode Product Design"]
}

test "two separate clicks or key presses unstage two changes" {
  tab = open_with_three_recodes()
  how = each("click", "enter", "space")
  tab.focus("Unstage: Recode Legal")
  for _ in 0..2 {
    if how == "click" { tab.click(css(".staged li:first-child button")) } else { tab.press(how) }
  }

  expect tab.texts(css(".staged strong")) == ["Recode Product Design"]
}
