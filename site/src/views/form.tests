// Every form is filled in, and then another tab changes the plan before it's staged.
import json
import test_tabs { BrowserTab }
import ../rules/actions { Action }
import ../rules/change { Change, Transfer }
import ../rules/fixtures {
  all_of, ben, bens_team, cy, engineering, eve, flo, has, sales, small_company,
}
import ../rules/model
import ../rules/roster { Company }
import ../rules/saved { Saved }
import ./small_page { open_small }

with test_tabs

type Errand = describe_group | create_group | transfer | recode | merge

fn fill_in(tab: BrowserTab, errand: Errand) {
  match errand {
    :describe_group => {
      tab.click("Ben's team 2 members")
      tab.click("Edit")
      tab.type("What it grants", "Cake")
    }
    :create_group => {
      tab.click("New group")
      tab.type("Name", "Cy's team")
      tab.type("Topic of clause 1", "Reporting line")
      tab.type("Manager of clause 1", "Cy")
    }
    :transfer => {
      tab.click("Ben's team 2 members")
      tab.click("Cy")
      tab.click("Transfer")
      tab.type("Office", "Singapore")
    }
    :recode => {
      tab.click("Departments")
      tab.click("Recode Sales")
      tab.type("New code", "SAL-9")
    }
    :merge => {
      tab.click("Departments")
      tab.click("Merge Sales")
      tab.type("Move its 2 people into", "ENG-1 Engineering")
    }
  }
}

// The company with just what was typed into the form.
fn with_errand(take company: Company, errand: Errand, new_id: Int) -> Company {
  match errand {
    :describe_group => if edit company.groups.get(bens_team) is some(it) { it.grants = "Cake" }
    :create_group => {
      expect not company.groups.has(new_id) and not small_company().groups.has(new_id)
      company.groups[new_id] = all_of("Cy's team", [has(:under(cy))])
    }
    :transfer => company.directory.people[cy].job.office = :singapore
    :recode => return model.outcome(company, [:recode(sales, "SAL-9")])
    :merge => return model.outcome(company, [:merge(sales, engineering)])
  }

  company
}

// Each kind of change, aimed at what the forms are about.
const meddlings: List<Change> = [
  :save_group(bens_team, all_of("Ben's team", [has(:under(eve))])),
  :save_group(bens_team, all_of("Crew", [has(:under(ben))])),
  :delete_group(bens_team),
  :save_group(1, all_of("Berliners", [has(:detail(:office, ["Berlin"]))])),
  :transfer(Transfer { person: cy, department: sales, manager: eve, level: :senior }),
  :recode(sales, "SAL-2"),
  :merge(engineering, sales),
  Action.list([:hire(false, sales, eve), :department(3), :leave(flo)]).change(Map())
    else panic("a list is a change"),
]

test "a form changes just what was typed into it, whatever another tab has done meanwhile" {
  set_time_limit(120s)

  (errand, is_accepted) = (each(Errand.all), each(false, true))
  meddling = each(meddlings)
  tab = open_small()
  fill_in(tab, errand)
  theirs = model.outcome(small_company(), [meddling])
  written = if is_accepted {
    Saved { company: theirs }
  } else {
    Saved { company: small_company(), staged: [meddling] }
  }

  tab.store(:local, "ripple", json.encode(Saved { ..written, may_reuse_ids: false }))
  if tab.is_disabled("Stage") {
    expect errand == :describe_group and meddling.group() == bens_team
    return
  }

  tab.press_in("Stage", "enter")
  kept = json.decode<Saved>(tab.stored(:local, "ripple") else "")
  outcome = model.outcome(kept.company, kept.staged)
  newest = outcome.groups.keys().last() else panic("no meddling deletes every group")
  expect outcome == with_errand(theirs, errand, newest)
}
