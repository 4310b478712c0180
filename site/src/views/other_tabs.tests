// Each way of saving, in a tab that hasn't heard of another's save. test/unseen_changes.mjs has the
// tabs that are too busy to hear of one, or to show it.
import json
import test_tabs { BrowserTab, css, wait }
import ../rules/change { Change, Transfer }
import ../rules/fixtures { cy, dee, engineering, flo, small_company }
import ../rules/model
import ../rules/saved { Saved }
import ./helpers { accept_button, entries, open_with_two_ideas, totals }
import ./small_page { open_small }

with test_tabs

type Saving = stage | delete | unstage | discard | accept | accept_only | undo | redo | start_over

const mine: List<Change> = [
  :transfer(Transfer { person: cy, office: :toronto }),
  :transfer(Transfer { person: dee, office: :toronto }),
]

// Takes all the steps but the last, and gives the control that would save.
fn prepare(tab: BrowserTab, saving: Saving) -> Text {
  match saving {
    :stage => {
      for label in ["Departments", "Recode Engineering"] { tab.click(label) }
      tab.type("New code", "ENG-2")
      "Stage"
    }
    :delete => {
      tab.click("Ben's team 2 members")
      "Delete"
    }
    :unstage => "Unstage: Transfer Cy"
    :discard => "Discard all"
    :accept => "Accept 2 changes"
    :accept_only => accept_button(1)
    :undo => {
      tab.click("Unstage: Transfer Cy")
      "Undo"
    }
    :redo => {
      for label in ["Unstage: Transfer Cy", "Undo"] { tab.click(label) }
      "Redo"
    }
    :start_over => {
      tab.click("Start over")
      "Reset"
    }
  }
}

// The other tab has staged a change, accepted one, or unstaged one.
fn theirs() -> List<Saved> {
  (company, next) = (small_company(), Change.transfer(Transfer { person: flo, level: :senior }))
  [
    Saved { company, staged: [next] + mine, may_reuse_ids: false },
    Saved { company: model.outcome(company, [next]), staged: mine, may_reuse_ids: false },
    Saved { company, staged: mine[..1], may_reuse_ids: false },
  ]
}

test "no control saves over a change that its tab hasn't heard of" {
  set_time_limit(120s)

  (saving, written) = (each(Saving.all), each(theirs()))
  tab = open_small(staged: mine)
  control = prepare(tab, saving)
  tab.store(:local, "ripple", json.encode(written), is_heard: false)
  tab.click(control)
  expect tab.stored(:local, "ripple") == json.encode(written)
  expect tab.has_text(css("[data-kind=warning]"), "Please look again.")
  expect tab.count(css(".staged li")) == written.staged.size
}

test "a form that's told to look again keeps what was typed, and can then be staged" {
  tab = open_small(staged: mine)
  control = prepare(tab, :stage)
  written = theirs()[1]
  tab.store(:local, "ripple", json.encode(written), is_heard: false)
  tab.click(control)
  expect tab.value("New code") == "ENG-2"
  tab.press_in(control, "enter")
  expect json.decode<Saved>(tab.stored(:local, "ripple") else "")
    == Saved { ..written, staged: mine + [Change.recode(engineering, "ENG-2")] }
}

test "a tab that crashed while it was saving only holds the others up for ten seconds" {
  tab = open_small(staged: mine)
  tab.store(:local, "ripple.saving", "{Clock.now().ms()}")
  wait(9s)
  tab.click("Discard all")
  expect tab.count(css(".staged li")) == 2
  wait(2s)
  tab.click("Discard all")
  expect tab.count(css(".staged li")) == 0 and tab.stored_keys(:local) == ["ripple"]
}

const just_changed = "Something has just changed, so nothing was done. Please look again."
const different_now = "The staged changes are different now. Please look again."

test "while another tab is in the middle of a save, each control does nothing and says why" {
  set_time_limit(120s)

  (clicks, warning): (List<Text>, Str) = each(
    (["Discard all"], just_changed),
    (["Unstage: Edit Cloud Console"], just_changed),
    (["Move a director"], just_changed),
    (["Start over", "Reset"], just_changed),
    (["Accept 2 changes"], different_now),
    (["Accept only this: entry 2, Transfer Farah Costa"], different_now),
    (["Undo"], "Another tab has made a change, so Undo did nothing. Please look again."),
  )
  tab = open_with_two_ideas()
  kept = tab.stored(:local, "ripple")
  tab.store(:local, "ripple.saving", "{Clock.now().ms()}")
  for label in clicks { tab.click(label) }
  expect tab.is_visible(warning) and tab.count(css("[data-kind]")) == 1
  expect entries(tab) == ["1 Edit Cloud Console", "2 Transfer Farah Costa"]
  expect totals(tab) == ["11", "11"] and tab.stored(:local, "ripple") == kept
}
