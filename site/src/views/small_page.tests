// Opens the page on the small company, whose screens can be worked out by hand.
import json
import test_tabs { BrowserTab, open_tab }
import ../rules/change { Change, Transfer }
import ../rules/fixtures { cy, deployers, eve, has, lacks, sales, small_company, visitors }
import ../rules/groups { Group, Rule }
import ../rules/roster { Company }
import ../rules/saved { Saved }

const sellers = 15

pub fn open_small(staged: List<Change> = [], company: Company = small_company()) -> BrowserTab {
  tab = open_tab("/")
  tab.store(:local, "ripple", json.encode(Saved { company, staged, may_reuse_ids: false }))

  tab.reload()
  tab
}

// Nearly everything differs here between what's accepted and what's staged, so a view that reads
// the wrong one shows it.
//
//   Sales is recoded as SAL-2. Cy moves there under Eve, as a senior, and Dee still reports to Cy.
//   Engineers: Ben, Dee (Cy leaves)       Deployers: Ben (Cy leaves)
//   Ben's team: nobody (Cy, Dee leave)    Sellers, which is new: Cy, Eve, Flo
//   Contractors: Dee                      Guests, which was Visitors: all but Ben (Cy joins)
pub fn open_busy() -> BrowserTab {
  open_small(staged: [
    :recode(sales, "SAL-2"),
    :transfer(Transfer { person: cy, department: sales, manager: eve, level: :senior }),
    :save_group(sellers, Group {
      name: "Sellers",
      grants: "The price book",
      rule: Rule { mode: :all, clauses: [has(:detail(:department, ["SAL-2"]))] },
    }),
    :save_group(visitors, Group {
      name: "Guests",
      grants: "The lobby",
      rule: Rule { mode: :any, clauses: [lacks(:member_of(deployers)), has(:member_of(sellers))] },
    }),
  ])
}
