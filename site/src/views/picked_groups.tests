// A clause goes on meaning the group that was picked, whatever another tab does to that group.
import json
import test_tabs { BrowserTab, css, open_tab }
import ../rules/fixtures { all_of }
import ../rules/saved { Saved }
import ../sample/halcyon { Sample }

with test_tabs

fn draft_group(tab: BrowserTab, name: Str, inside: Str) {
  tab.click("New group")
  tab.type("Name", name)
  tab.type("Topic of clause 1", "Group")
  tab.type("Group of clause 1", inside)
}

fn stage_group(tab: BrowserTab, name: Str, inside: Str) {
  draft_group(tab, name, inside)
  tab.click("Stage")
}

test "a clause doesn't switch to a group that another tab makes in place of its own" {
  (tab, other) = (open_tab("/"), open_tab("/"))
  stage_group(tab, "Auditors", "Security Team")
  draft_group(tab, "Vault Readers", "Auditors")
  other.click("Discard all")
  stage_group(other, "Visitors", "Contingent Workers")
  expect tab.is_disabled("Stage") and tab.value("Name") == "Vault Readers"
  expect tab.texts(css(".gone")) == ["The group that this clause named is gone."]
  expect tab.is_visible("Pick another group for clause 1, or remove it.")
  tab.type("Group of clause 1", "Security Team")
  expect tab.count(css(".gone")) == 0
  tab.click("Stage")
  expect tab.is_visible("Vault Readers 0 → 14 +14")
}

test "a clause follows its group when another tab renames it" {
  (tab, other) = (open_tab("/"), open_tab("/"))
  stage_group(tab, "Auditors", "Security Team")
  draft_group(tab, "Vault Readers", "Auditors")
  other.click("Auditors 0 → 14 +14")
  other.click("Edit")

  // The second name moves the group to the other end of the list.
  name = each("Audit Team", "Watchdogs")
  other.type("Name", name)
  other.click("Stage")
  expect tab.value("Group of clause 1") == tab.attribute(css("option", text: name), "value")
  tab.click("Stage")
  expect tab.texts(css(".staged .change")).last() == "Create Vault Readers In {name}"
}

test "a clause whose group is gone can be removed, or has it back if the other tab undoes that" {
  (tab, other) = (open_tab("/"), open_tab("/"))
  draft_group(tab, "Vault Readers", "Cloud Billing")
  tab.click("Add a clause")
  tab.type("Topic of clause 2", "Group")
  tab.type("Group of clause 2", "Cloud Console")
  other.click("Cloud Billing 6 members")
  other.click("Delete")
  expect tab.count(css(".gone")) == 1 and tab.is_disabled("Stage")
  if each(false, true) {
    other.click("Undo")
    expect tab.value("Group of clause 1") == "{Int(Sample.billing)}"
    tab.click("Stage")
    expect tab.texts(css(".staged small")) == ["In Cloud Billing AND In Cloud Console"]
  } else {
    tab.click("Remove clause 1")
    tab.click("Stage")
    expect tab.texts(css(".staged small")) == ["In Cloud Console"]
  }
}

type Removal = discard | unstage | undo | delete | delete_once_accepted | start_over | clear_storage

fn remove_auditors(tab: BrowserTab, removal: Removal) {
  match removal {
    :discard => tab.click("Discard all")
    :unstage => tab.click("Unstage: Create Auditors")
    :undo => tab.click("Undo")
    :delete => {
      tab.click("Auditors 0 → 14 +14")
      tab.click("Delete")
    }
    :delete_once_accepted => {
      tab.click("Accept 1 change")
      tab.click("Auditors 14 members")
      tab.click("Delete")
      tab.click("Accept 1 change")
      tab.click("Accept anyway")
    }
    :start_over => {
      tab.click("Start over")
      tab.click("Reset")
    }
    :clear_storage => tab.store(:local, "ripple", none)
  }
}

test "however a picked group goes, no later group takes its place, even one of the same name" {
  set_time_limit(120s)

  (tab, other) = (open_tab("/"), open_tab("/"))
  stage_group(other, "Auditors", "Security Team")
  draft_group(tab, "Vault Readers", "Auditors")
  remove_auditors(other, each(Removal.all))
  if each(false, true) { other.reload() }
  stage_group(other, "Auditors", "Contingent Workers")
  tab.press_in("Name", "enter")
  expect other.texts(css(".staged .change")) == ["Create Auditors In Contingent Workers"]
  expect tab.count(css(".gone")) == 1
}

// Ids were once reused, so here Lawyers has the one that the sample gives to another group.
test "Start over, and undoing it, don't swap an old save's group with one of the sample's" {
  (tab, other) = (open_tab("/"), open_tab("/"))
  replaced: Sample = each(:billing, :break_glass)
  var company = halcyon.company()
  company.groups[Int(replaced)] = all_of("Lawyers", [halcyon.inside(:security)])
  tab.store(:local, "ripple", json.encode(Saved { company }))
  draft_group(tab, "Vault Readers", "Lawyers")
  other.click("Start over")
  other.click("Reset")
  expect tab.is_disabled("Stage") and tab.count(css(".gone")) == 1
  tab.type("Group of clause 1", replaced.title)
  expect tab.is_enabled("Stage")
  other.click("Undo")
  other.click("Undo anyway")
  expect tab.is_disabled("Stage") and tab.count(css(".gone")) == 1
}
