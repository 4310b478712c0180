// Ready-made changes for a first-time visitor to try.
import ../rules/ahead
import ../rules/change { Change, Transfer }
import ../rules/directory { Directory }
import ../rules/groups { Clause, Group }
import ../rules/roster { Company }
import ./halcyon { Sample }
import ./staff { Chief, Unit }

const farah_costa = 16
const freya_mensah = 324

pub table Idea | title: Str                   | hint: Str {
  recode       | "Change one department code" | "ENG-410 becomes PLT-700"
  transfer     | "Transfer an engineer"       | "Farah Costa joins Sales Europe"
  reorganize   | "Move a director"            | "Support now reports to the COO"
  loosen       | "Loosen a rule"              | "Open Cloud Console to vendors"
  circle       | "Try to make a cycle"        | "Build a group on its own dependent"
}

// It's none once the company has changed so much that the idea wouldn't do what it says.
pub fn Idea.change(self, company: Company) -> Change? {
  next: Change = match self {
    :recode => :recode(Int(Unit.platform), "PLT-700")
    :transfer =>
      :transfer(Transfer { person: farah_costa, department: Int(Unit.europe), family: :sales })
    :reorganize => :transfer(Transfer { person: freya_mensah, manager: Int(Chief.operating) })
    :loosen => try edited(
      company,
      :console,
      clauses => clauses.retain(it => it != halcyon.outside(:contingent)),
    )
    :circle => try edited(company, :platform, clauses => clauses.push(halcyon.inside(:pager)))
  }

  changed = try change.applied(company, [next])
  if not @starts_as_described(company.directory) { return none }
  if ahead.is_same_company(changed, company) { return none }
  if has_cycle(changed) == (self == :circle) { next } else { none }
}

fn Idea.starts_as_described(self, source: Directory) -> Bool {
  match self {
    :recode => source.departments[Int(Unit.platform)].code == Unit.platform.code
    :transfer => source.people[farah_costa].department != Int(Unit.europe)
    :reorganize => source.is_on_staff(Int(Chief.operating))
    else => true
  }
}

fn has_cycle(company: Company) -> Bool {
  _ = groups.evaluation_order(company.groups) catch tangle { return tangle is :cycle(_) }
  false
}

fn edited(company: Company, sample: Sample, edit_clauses: fn(edit List<Clause>)) -> Change? {
  var group = copy try company.groups.get(Int(sample))
  edit_clauses(edit group.rule.clauses)
  if group.name != sample.title or group.rule.clauses.is_empty() { return none }
  :save_group(Int(sample), group)
}
