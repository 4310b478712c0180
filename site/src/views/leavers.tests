// Eve and Flo, who were all of Sales, have left the small company.
import test_tabs { BrowserTab, css }
import ../rules/fixtures { all_of, ben, bens_team, eve, flo, has, lacks, small_company }
import ./small_page { open_small }

with test_tabs

fn open_without_sales() -> BrowserTab {
  var company = small_company()
  for id in [eve, flo] {
    company.directory.people[id].has_left = true
    company.directory.people[id].manager = none
  }

  company.groups[15] = all_of("Sellers", [has(:detail(:department, ["SAL-1"])), has(:under(eve))])
  company.groups[bens_team] = all_of("Ben's team", [has(:under(ben)), lacks(:under(eve))])
  open_small(company: company)
}

test "leavers aren't counted or listed among the staff" {
  tab = open_without_sales()
  expect tab.has_text(css("header p"), "· 4 people ·") and tab.is_visible("Visitors 2 members")
  tab.click("People")
  expect tab.texts(css("tbody .name")) == ["Ada", "Ben", "Cy", "Dee"]
  tab.click("Departments")
  expect tab.texts(css("tbody tr", showing: "SAL-1")) == ["Sales SAL-1 0 Sellers Recode Merge"]
  tab.click("Reporting lines")
  expect tab.texts(css(".entry")) == ["Ada Engineer · HQ-1 3 under"]
}

test "a notice names each rule that names a leaver, or a department of only leavers" {
  expect open_without_sales().texts(css(".stale")) == [
    "Sellers names SAL-1, whose department has nobody.",
    "Ben's team and Sellers name Eve, who has left.",
  ]
}

test "a leaver can't be transferred or picked as a manager" {
  tab = open_without_sales()
  tab.click("Sellers 0 members")
  tab.click("Eve")
  expect tab.is_visible("They have left.") and not tab.is_visible("Transfer")
  tab.press("escape")
  tab.click("People")
  tab.click("Transfer Dee")
  tab.type("Manager", "Eve")
  expect tab.count(css("[role=option]")) == 0 and tab.is_disabled("Stage")
}

test "a rule that names a leaver can still be edited" {
  tab = open_without_sales()
  tab.click("Sellers 0 members")
  tab.click("Edit")
  expect tab.value("Manager of clause 2") == "Eve"
  tab.type("What it grants", "Nothing")
  tab.click("Stage")
  expect tab.texts(css(".staged .change")) == ["Edit Sellers Grants: Nothing"]
}
