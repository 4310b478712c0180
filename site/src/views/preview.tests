import test_tabs { css, open_tab, role }
import ./helpers { totals }
import ./small_page { open_busy, open_small }

with test_tabs

test "each group's old members, arrivals and departures add up to its new members" {
  tab = open_tab("/")
  tab.click("Transfer an engineer")
  tab.click("Try another idea")
  tab.click("Loosen a rule")
  tab.click("See who moves, and why")
  expect tab.count(css(".impact")) == 12
  console = `.impact[aria-label="Cloud Console"]`
  expect tab.texts(css("{console} .equation")) == ["42 before + 4 arriving − 1 leaving = 45 after"]
  expect tab.texts(css("{console} h4")) == ["1 leaving", "4 arriving"]
  expect tab.texts(css("{console} .name"))
    == ["Farah Costa", "Ines Dubois", "Jamal Jansen", "Layla Costa", "Nadia Chen"]
}

test "a move is shown with the chain of groups that caused it" {
  tab = open_tab("/")
  tab.click("Change one department code")
  tab.click("Preview 384")
  expect tab.count(css(".impact")) == 16 and tab.count(css(".badge", text: "Emptied")) == 12
  tab.type("Find a person or a group", "locked")
  expect tab.texts(css(".chain li")) == [
    "ENG-410 is recoded as PLT-700",
    "leaves Platform Engineers",
    "leaves All Engineers",
    "leaves Source Code",
    "joins Locked Laptops",
  ]
  expect tab.count(css(".name")) == 5
  tab.click("and 39 more")
  expect tab.count(css(".name")) == 44
  tab.click("Show fewer")
  expect tab.count(css(".name")) == 5
}

test "a transfer and an edit that would each take someone out are both shown" {
  tab = open_tab("/")
  tab.click("Transfer an engineer")
  tab.click("Production Access 35 → 34 −1")
  tab.click("Edit")
  tab.click("Add a clause")
  tab.type("Topic of clause 3", "Office")
  tab.type("Test of clause 3", "is not")
  tab.type("Values of clause 3", "lon")
  tab.click(role(:option, "London"))
  tab.click("Stage")
  tab.click("See who moves, and why")
  tab.type("Find a person or a group", "Farah Costa")
  chains = css(`.impact[aria-label="Production Access"] .chain`)
  expect tab.texts(chains) == [
    "The rule is edited leaves Production Access",
    "Moves from ENG-410 to SAL-210 leaves Platform Engineers leaves Cloud Console leaves Production Access",
  ]
  tab.click("Unstage: Transfer Farah Costa")
  expect tab.texts(chains) == ["The rule is edited leaves Production Access"]
}

test "searching for a person finds just their moves" {
  tab = open_tab("/")
  tab.click("Change one department code")
  tab.click("See who moves, and why")
  tab.type("Find a person or a group", "layla costa")
  expect tab.texts(css(".impact h3")).sorted() == [
    "All Engineers", "Locked Laptops", "Platform Engineers", "Platform Vendors", "Source Code",
    "Staging Only",
  ]
  expect tab.texts(css(".name")).all(name => name == "Layla Costa")
  tab.type("Find a person or a group", "Priya Cohen")
  expect tab.is_visible("No person or group with that name is affected.")
}

test "a director's move is named in the chain of everyone below her" {
  tab = open_tab("/")
  tab.click("Preview")
  expect tab.is_visible("Nothing is staged")
  tab.click("Move a director")
  expect tab.texts(css(".impact h4")) == ["68 leaving", "68 leaving", "25 leaving"]
  expect tab.texts(css(".cause")).all(
    cause => cause
      == "Freya Mensah now reports to Malik Kaplan, which takes them out from under Anika Abara"
  )
}

test "the download has every move, whatever is being searched for" {
  tab = open_tab("/")
  tab.click("Change one department code")
  tab.click("See who moves, and why")
  tab.type("Find a person or a group", "locked")
  tab.click("Download all as CSV")
  expect tab.downloads()[0].text().lines().size == 1 + 384
}

test "a new group and a deleted one are marked, and only counted once they're accepted" {
  tab = open_tab("/")
  tab.click("Cloud Billing 6 members")
  tab.click("Delete")
  expect tab.has_text(css("header p"), "· 28 groups")
  tab.click("New group")
  tab.type("Name", "Auditors")
  tab.type("Topic of clause 1", "Group")
  tab.type("Group of clause 1", "Security Team")
  tab.click("Stage")
  tab.click("See who moves, and why")
  expect tab.texts(css(".impact h3")) == ["Auditors", "Cloud Billing"]
  expect tab.texts(css(".impact .badge")) == ["New", "Deleted"]
  expect tab.texts(css(".cause")) == ["The group is created", "The group is deleted"]
  tab.click("Unstage: Create Auditors")
  tab.click("Accept 1 change")
  tab.click("Accept anyway")
  expect tab.has_text(css("header p"), "· 27 groups")
}

test "a group that's deleted and made again has two cards, and the CSV's Why tells them apart" {
  tab = open_tab("/")
  tab.click("Payroll Access 24 members")
  tab.click("Delete")
  tab.click("New group")
  tab.type("Name", "Payroll Access")
  tab.type("Values of clause 1", "FIN-120")
  tab.click(role(:option, "FIN-120 Payroll"))
  tab.click("Stage")
  expect totals(tab) == ["9", "24"] and tab.is_visible("1 group would be left empty")
  tab.click("See who moves, and why")
  expect tab.texts(css(".impact h3")) == ["Payroll Access", "Payroll Access"]
  expect tab.texts(css(".impact .badge")) == ["New", "Deleted"]
  expect tab.texts(css(".equation")) == [
    "0 before + 9 arriving − 0 leaving = 9 after",
    "24 before + 0 arriving − 24 leaving = 0 after",
  ]
  tab.click("Download all as CSV")
  expect tab.downloads()[0].text().lines().filter(it => it.contains("Wei Kowalski")) == [
    "Payroll Access,Arrival,Wei Kowalski,The group is created → joins Payroll Access,568",
    "Payroll Access,Departure,Wei Kowalski,The group is deleted → leaves Payroll Access,568",
  ]
}

test "a card says what its group grants, and colors each move by its direction" {
  tab = open_busy()
  tab.click("See who moves, and why")
  expect not tab.is_visible("See who moves, and why")
  tab.type("Find a person or a group", " guests ")
  expect tab.texts(css(".impact header div")) == ["Guests The lobby"]
    and tab.count(css(".empty")) == 0
  expect tab.texts(css(".equation .gain, h4.gain")) == ["1 arriving", "1 arriving"]
  expect tab.texts(css(".step.gain"))
    == ["joins Guests", "joins Sellers", "joins Guests", "joins Guests"]
  expect tab.texts(css(".impact .loss")) == ["leaves Engineers", "leaves Deployers"]
  tab.click("Download all as CSV")
  expect tab.downloads()[0].name == "group-moves.csv"
}

test "changes that move nobody aren't taken for none" {
  tab = open_small(staged: [:recode(0, "HQ-2")])
  tab.click("Preview")
  expect tab.texts(css(".empty h2")) == ["Nobody moves"]
}

test "six names are all shown, since there's no point in hiding one" {
  tab = open_tab("/")
  tab.click("Cloud Billing 6 members")
  tab.click("Delete")
  tab.click("See who moves, and why")
  expect tab.count(css(".impact .name")) == 6 and tab.count(css(".more")) == 0
}
