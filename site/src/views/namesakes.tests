// Ben is renamed Eve here, so that two people share a name.
import test_tabs { BrowserTab, css, role }
import ../rules/change { Change, Transfer }
import ../rules/fixtures { ben, cy, eve, small_company }
import ./small_page { open_small }

with test_tabs

fn open_with_two_eves(staged: List<Change> = []) -> BrowserTab {
  var company = small_company()
  company.directory.people[ben].name = "Eve"
  open_small(staged: staged, company: company)
}

test "a shared name picks nobody, until one of its people is chosen" {
  tab = open_with_two_eves()
  tab.click("People")
  tab.click("Transfer Dee")
  tab.type("Manager", "eve")
  expect tab.is_disabled("Stage")
  expect tab.texts(css("[role=option]")) == ["Eve #2 Engineer", "Eve #5 Engineer"]
  match each("click", "name", "number") {
    "click" => tab.click(role(:option, "Eve #5 Engineer"))
    "name" => tab.type("Manager", "Eve #5")
    else => {
      tab.type("Manager", "5")
      tab.press("enter")
    }
  }

  expect tab.value("Manager") == "Eve #5"
  tab.press_in("Stage", "enter")
  expect tab.texts(css(".staged .change")) == ["Transfer Dee Manager: Cy → Eve #5"]
}

test "namesakes are told apart in rules, changes, causes, members and the tree" {
  tab = open_with_two_eves(staged: [
    :transfer(Transfer { person: cy, manager: eve }),
    :transfer(Transfer { person: eve, office: :toronto }),
  ])
  expect tab.texts(css(".staged .change"))
    == ["Transfer Cy Manager: Eve #2 → Eve #5", "Transfer Eve #5 London → Toronto"]
  expect tab.is_visible("Under Eve #2")
  tab.click("Visitors 4 members")
  expect tab.texts(css(".members .name")) == ["Ada", "Dee", "Eve #5", "Flo"]
  tab.click("Eve #5")
  expect tab.texts(css(".details h2")) == ["Eve #5"]
  tab.press("escape")
  tab.click("See who moves, and why")
  expect tab.texts(css(".cause"))
    == ["Cy now reports to Eve #5, which takes them out from under Eve #2"]
  tab.click("Reporting lines")
  tab.click(css(".entry b", text: "Ada"))
  tab.press("right")
  expect tab.texts(css(".entry b")) == ["Ada", "Eve #2", "Eve #5"]
}

test "so they are in a reporting loop" {
  tab = open_with_two_eves(staged: [:transfer(Transfer { person: eve, manager: ben })])
  tab.click("People")
  tab.click("Transfer Eve #2")
  expect tab.texts(css(".change-form h2")) == ["Transfer Eve #2"]
  tab.type("Manager", "Eve #5")
  expect tab.texts(css(".cycle strong")) == ["Eve #2", "Eve #5", "Eve #2"]
}
