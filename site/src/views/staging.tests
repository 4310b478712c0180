import test_tabs { css, open_tab, wait }
import ../rules/codes
import ../rules/fixtures { bens_team }
import ./helpers { totals }
import ./small_page { open_busy, open_small }

with test_tabs

test "a new department code is summed up, and discarding it puts everything back" {
  tab = open_tab("/")
  tab.click("Change one department code")
  expect tab.texts(css(".staged .change")) == ["Recode Platform Engineering ENG-410 → PLT-700"]
  expect tab.texts(css(".summary dl div")) == ["Arrivals 44", "Departures 340"]
  expect tab.texts(css(".summary .gain")) == ["Arrivals 44"]
  expect tab.texts(css(".summary .loss")) == ["Departures 340"]
  expect tab.texts(css(".summary p")) == ["46 people in 16 groups", "12 groups would be left empty"]
  tab.click("Discard all")
  expect tab.count(css(".staged li")) == 0 and tab.is_visible("Platform Engineers 46 members")
}

test "unstaging one change keeps the effects of the other" {
  tab = open_tab("/")
  tab.click("Transfer an engineer")
  tab.click("Try another idea")
  expect not tab.is_visible("Transfer an engineer")
  tab.click("Loosen a rule")
  expect totals(tab) == ["11", "11"]
  tab.click("Unstage: Transfer Farah Costa")
  expect totals(tab) == ["10", "2"]
}

test "the change that's unstaged is the one that was chosen, and the rest are accepted" {
  tab = open_busy()
  tab.click("Unstage: Edit Guests")
  expect tab.texts(css(".staged strong")) == ["Recode Sales", "Transfer Cy", "Create Sellers"]
  expect tab.texts(css(".summary p")) == ["4 people in 5 groups", "1 group would be left empty"]
  tab.click("Accept 3 changes")
  tab.click("Accept anyway")
  expect tab.is_visible("Accepted 3 changes.") and tab.is_visible("Visitors 5 members")
}

test "a cycle is refused, and shown from the group that was edited" {
  tab = open_tab("/")
  tab.click("Try to make a cycle")
  expect tab.is_visible("Platform Engineers would depend on itself.")
  expect tab.texts(css(".cycle strong")) == [
    "Platform Engineers", "Incident Pager", "On-call Europe", "Production Access", "Cloud Console",
    "Platform Engineers",
  ]
  tab.click("OK")
  expect tab.count(css(".staged li")) == 0
}

test "the cycle isn't offered once it would no longer be one" {
  tab = open_tab("/")
  expect tab.is_visible("Try to make a cycle")
  tab.click("Cloud Console 42 members")
  tab.click("Edit")
  tab.click("Remove clause 1")
  tab.click("Stage")
  tab.click("Try another idea")
  expect tab.is_visible("Move a director") and not tab.is_visible("Try to make a cycle")
}

test "on a phone, asking who moves brings the preview into view" {
  tab = open_tab("/")
  tab.resize(390, 800)
  tab.click("Change one department code")
  tab.click("See who moves, and why")
  wait(1s)
  expect tab.bounding_box("Find a person or a group").y < 200.0
}

test "the longest code doesn't push the buttons for unstaging out of the panel" {
  tab = open_small(staged: [:recode(1, "W".repeat(codes.longest_code))])
  (panel, button) =
    (tab.bounding_box(css("aside")), tab.bounding_box("Unstage: Recode Engineering"))
  expect button.x + button.width <= panel.x + panel.width
}

test "a group whose members are all replaced isn't said to be left empty" {
  tab = open_small(staged: [:recode(1, "ENG-2"), :recode(2, "ENG-1"), :delete_group(bens_team)])
  expect tab.is_visible("Engineers 3 → 2 +2 −3")
  expect tab.texts(css(".summary .emptied")) == ["1 group would be left empty"]
}
