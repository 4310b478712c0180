import test_tabs { css, open_tab, role }
import ./small_page { open_busy, open_small }

with test_tabs

test "a new group is built from details, a reporting line and another group" {
  tab = open_tab("/")
  tab.click("New group")
  expect tab.is_disabled("Stage") and tab.is_visible("Finish clause 1, or remove it.")
  tab.type("Topic of clause 1", "Level")
  tab.type("Values of clause 1", "man")
  tab.click(role(:option, "Manager"))
  tab.click("Add a clause")
  tab.type("Topic of clause 2", "Reporting line")
  tab.type("Manager of clause 2", "lucia tan")
  tab.click("Add a clause")
  tab.type("Topic of clause 3", "Group")
  tab.type("Test of clause 3", "not in")
  tab.type("Group of clause 3", "On-call Americas")
  expect tab.texts(css(".effects li")) == ["This group +4"]
  expect tab.is_disabled("Stage") and tab.is_visible("Give the group a name.")
  tab.type("Name", " Day Leads ")
  expect tab.texts(css(".effects li")) == ["Day Leads +4"]
  tab.click("Stage")
  expect tab.texts(css(".staged .change"))
    == ["Create Day Leads Level is Manager AND Under Lucia Tan AND Not in On-call Americas"]
  tab.click("Day Leads 0 → 4 +4")
  expect tab.texts(css(".members .name"))
    == ["Clara Müller", "Theo Tan", "Wei Yilmaz", "Yusuf Eriksen"]
}

test "removing a clause previews the groups downstream, and canceling stages nothing" {
  tab = open_tab("/")
  tab.click("Cloud Console 42 members")
  tab.click("Edit")
  expect tab.is_disabled("Stage") and tab.is_visible("Nothing has changed yet.")
  tab.click("Remove clause 2")
  expect tab.texts(css(".effects p")) == ["This moves 4 people, in 6 groups."]
  expect tab.texts(css(".effects li")).has("Staging Only −2")
  tab.click("Remove clause 1")
  expect tab.is_disabled("Stage") and tab.is_visible("A rule needs at least one clause.")
  tab.click("Cancel")
  expect tab.count(css(".staged li")) == 0
  tab.click("Edit")
  expect tab.count(css(".clause")) == 2
}

test "removing the first clause leaves the second as it was" {
  tab = open_tab("/")
  tab.click("Production Access 35 members")
  tab.click("Edit")
  tab.click("Remove clause 1")
  expect tab.is_visible("Remove clause 1") and not tab.is_visible("Remove clause 2")
  tab.click("Stage")
  expect tab.texts(css(".staged .change")) == ["Edit Production Access − In Cloud Console"]
}

test "matching any clause in place of all widens a group" {
  tab = open_tab("/")
  tab.click("Platform Vendors 4 members")
  tab.click("Edit")
  tab.type("How many clauses must match", "any")
  expect tab.texts(css(".effects li")) == ["Platform Vendors +123"]
}

test "a cycle is shown as soon as it's chosen, and can't be staged" {
  tab = open_tab("/")
  tab.click("Source Code 143 members")
  tab.click("Edit")
  tab.type("Group of clause 1", "Source Code")
  expect tab.texts(css(".cycle li")) == ["Source Code asks for members of", "Source Code"]
  tab.type("Group of clause 1", "Locked Laptops")
  expect tab.texts(css(".cycle li"))
    == ["Source Code asks for members of", "Locked Laptops asks for absence from", "Source Code"]
  expect tab.is_disabled("Stage")
  tab.press_in("Name", "enter")
  expect tab.count(css(".staged li")) == 0
}

test "a name can't be used twice" {
  tab = open_tab("/")
  tab.click("Security Team 14 members")
  tab.click("Edit")
  tab.type("Name", "finance team")
  expect tab.texts(css(".refusal")) == ["Two groups would be called Finance Team."]
  expect tab.is_disabled("Stage")
}

test "a group can be deleted only when no rule uses it" {
  tab = open_tab("/")
  tab.click("On-call Americas 6 members")
  expect tab.is_disabled("Delete")
  tab.click(css(".dependents button", text: "Incident Pager"))
  tab.click("Delete")
  expect tab.texts(css(".node.is-deleted")) == ["Incident Pager 35 → 0 −35"]
  tab.click("On-call Americas 6 members")
  tab.click("Delete")
  tab.click("Unstage: Delete Incident Pager")
  expect tab.is_visible("The rule of Incident Pager would name a group that doesn't exist.")
  tab.click("OK")
  tab.click("Accept 2 changes")
  tab.click("Accept anyway")
  expect tab.count(css(".node")) == 26
}

test "a second edit starts from the first, and can put the group back" {
  tab = open_small()
  tab.click("Ben's team 2 members")
  tab.click("Edit")
  expect tab.texts(css(".change-form h2")) == ["Edit group"]
  expect tab.value("Manager of clause 1") == "Ben"
  tab.type("What it grants", "Cake")
  expect tab.texts(css(".effects")) == ["This moves nobody."]
  tab.click("Stage")
  expect tab.texts(css(".staged .change")) == ["Edit Ben's team Grants: Cake"]
  tab.click("Ben's team 2 members")
  tab.click("Edit")
  expect tab.value("What it grants") == "Cake" and tab.is_disabled("Stage")
  tab.type("What it grants", "")
  tab.click("Stage")
  expect tab.count(css(".staged li")) == 0
}

test "a rule can name a code and a group that are only staged" {
  tab = open_busy()
  tab.click("New group")
  tab.type("Name", "Both")
  tab.type("Values of clause 1", "sales")
  tab.click(role(:option, "SAL-2 Sales"))
  tab.click("Add a clause")
  tab.type("Topic of clause 2", "Group")
  tab.type("Group of clause 2", "Sellers")
  expect tab.texts(css(".effects li")) == ["Both +3"]
  tab.click("Stage")
  expect tab.texts(css(".staged .change")).last()
    == "Create Both Department code is SAL-2 AND In Sellers"
}

test "a code that no department has is marked in the editor" {
  tab = open_small(staged: [:recode(1, "ENG-2")])
  tab.click("Engineers 3 → 0 −3")
  tab.click("Edit")
  expect tab.has_text(css(".clause"), "ENG-1 (not in use)")
}

test "each link of a longer cycle says what it asks of the next" {
  tab = open_small()
  tab.click("Engineers 3 members")
  tab.click("Edit")
  tab.type("Topic of clause 1", "Group")
  tab.type("Group of clause 1", "Visitors")
  expect tab.texts(css(".cycle li")) == [
    "Engineers asks for members of",
    "Visitors asks for absence from",
    "Deployers asks for members of",
    "Engineers",
  ]
}

test "a swap that leaves a group the same size is previewed" {
  tab = open_small()
  tab.click("Contractors 1 member")
  tab.click("Edit")
  tab.type("Topic of clause 1", "Office")
  tab.type("Values of clause 1", "ber")
  tab.click(role(:option, "Berlin"))
  expect tab.texts(css(".effects li")) == ["Contractors +1 −1", "Deployers +1", "Visitors −1"]
}

test "an open form doesn't take back a clause that another tab has removed" {
  (tab, other) = (open_tab("/"), open_tab("/"))
  for it in [tab, other] {
    it.click("Cloud Billing 6 members")
    it.click("Edit")
  }

  other.click("Remove clause 2")
  other.click("Stage")
  tab.type("What it grants", "Invoices")
  tab.press_in("What it grants", "enter")
  expect other.texts(css(".staged .change")) == ["Edit Cloud Billing − In Platform Leads"]
}

test "a form that's open on a deleted group doesn't replace a group that's made afterwards" {
  (tab, other) = (open_tab("/"), open_tab("/"))
  for it in [tab, other] { it.click("Cloud Billing 6 members") }
  tab.click("Edit")
  other.click("Delete")
  other.click("Accept 1 change")
  other.click("Accept anyway")
  other.click("New group")
  other.type("Name", "Lawyers")
  other.type("Values of clause 1", "legal")
  other.click(role(:option, "LEG-140 Legal"))
  other.click("Stage")
  tab.type("What it grants", "Invoices")
  tab.press_in("What it grants", "enter")
  expect other.texts(css(".staged .change")) == ["Create Lawyers Department code is LEG-140"]
}

test "a form shows what another tab has made of its group, and can replace that on request" {
  (tab, other) = (open_small(), open_tab("/"))
  for it in [tab, other] {
    it.click("Ben's team 2 members")
    it.click("Edit")
  }

  tab.type("What it grants", "Cake")
  other.type("What it grants", "Tea")
  other.type("Manager of clause 1", "Eve")
  other.click("Stage")
  expect tab.texts(css(".outdated p")) == [
    "Another tab has changed this group since you opened it. It's now:",
    "Ben's team Tea",
    "Under Eve",
  ]
  tab.click("Keep my version")
  expect tab.is_enabled("Stage") and tab.count(css(".outdated")) == 0

  // What was said of one version doesn't go for the next.
  other.click("Ben's team 2 → 1 +1 −2")
  other.click("Delete")
  expect tab.is_visible("Another tab has deleted this group since you opened it.")
  expect tab.is_disabled("Stage")
  tab.click("Keep my version")
  tab.click("Stage")
  expect other.texts(css(".staged .change")) == ["Edit Ben's team Grants: Cake"]
}

test "a name is taken if it only differs by its spaces, since it would look the same" {
  tab = open_small()
  tab.click("Engineers 3 members")
  tab.click("Edit")
  for name in ["Ben's  team", "Ben's \u{a0}team", "Ben's\u{2003}team "] {
    tab.type("Name", name)
    expect tab.texts(css(".refusal")) == ["Two groups would be called Ben's team."]
  }
}

test "a zero-width space doesn't make a name new, and isn't a name" {
  tab = open_tab("/")
  tab.click("New group")
  tab.type("Topic of clause 1", "Group")
  tab.type("Group of clause 1", "Security Team")
  tab.type("Name", "Finance\u{200b} Team")
  expect tab.texts(css(".refusal")) == ["Two groups would be called Finance Team."]
  expect tab.is_disabled("Stage")
  tab.type("Name", "\u{200b}")
  expect tab.is_disabled("Stage") and tab.is_visible("Give the group a name.")
}
