// Draws companies and changes at random, of the kinds that generated actions seldom reach.
import random
import ./actions { Action, Ask, Posting }
import ./change { Change }
import ./directory
import ./fixtures { all_of, bens_team, has, small_company }
import ./roster { Company }

// Each person reports to one who's earlier in a shuffled list, so there's no loop.
pub fn with_random_managers(take company: Company, edit rng: random.Rng) -> Company {
  var order = List.filled_by(6, id => id)
  rng.shuffle(edit order)
  for at, id in order {
    company.directory.people[id].manager = if at == 0 { none } else { order[rng.below(at)] }
  }

  company
}

// Those who aren't on the `staff` have left, or if they're not among the `known`, aren't hired yet.
pub fn with_random_staff(known: [Int], staff: [Int], top: Int, edit rng: random.Rng) -> Company {
  var company = small_company(), order = staff.map(id => id)
  company.groups[bens_team] = all_of("Team", [has(:under(if known.has(top) { top } else { 0 }))])
  for id in known {
    company.directory.people[id] = directory.Person {
      ..company.directory.people[0],
      number: id + 1,
      manager: none,
      has_left: not staff.has(id),
    }
  }

  rng.shuffle(edit order)
  for at in 1..order.size {
    company.directory.people[order[at]].manager = order[rng.below(at)]
  }

  company
}

fn draw_ask(edit rng: random.Rng, group: Int) -> Ask {
  match rng.below(10) {
    0 => :code(rng.below(5))
    1 => :either_code(rng.below(5), rng.below(5))
    2 => :office(rng.below(2))
    3 => :family(rng.below(2))
    4 => :level(rng.below(2))
    5 => :employment(rng.below(2))
    6 => :under(rng.below(6))
    else => if group == 10 { :code(rng.below(5)) } else { :member_of(10 + rng.below(group - 10)) }
  }
}

// A rule only names earlier groups, so there's no cycle.
pub fn draw_edit(edit rng: random.Rng, group: Int) -> Action {
  var asks = List<(Ask, Bool)>()
  for _ in 0..1 + rng.below(3) { asks.push((draw_ask(edit rng, group), rng.below(3) == 0)) }
  :edit_rule(group, if rng.below(2) == 0 { :all } else { :any }, asks)
}

pub fn draw_change(edit rng: random.Rng) -> Action {
  (person, unit) = (rng.below(6), rng.below(3))
  match rng.below(6) {
    0 | 1 => draw_edit(edit rng, 10 + rng.below(6))
    2 => :recode(unit, rng.below(5))
    3 => :report(person, rng.below(6))
    else => :transfer(person, Posting {
      department: unit,
      office: rng.below(2),
      family: rng.below(2),
      level: rng.below(2),
      employment: rng.below(2),
    })
  }
}

fn draw_list(edit rng: random.Rng) -> Action {
  var rows = List<actions.Row>()
  for _ in 0..1 + rng.below(3) {
    rows.push(match rng.below(6) {
      0 | 1 => :hire(rng.below(2) == 0, rng.below(4), rng.below(7))
      2 => :leave(rng.below(8))
      3 => :department(rng.below(5))
      else => :transfer(rng.below(8), Posting { department: rng.below(4), manager: rng.below(8) })
    })
  }

  :list(rows)
}

pub fn draw_among_lists(edit rng: random.Rng) -> Change {
  action: Action = match rng.below(8) {
    0 => :edit_rule(10 + rng.below(6), :all, [(:under(rng.below(8)), rng.below(2) == 0)])
    1 => :recode(rng.below(4), rng.below(5))
    2 => :merge(rng.below(4), rng.below(4))
    3 => draw_change(edit rng)
    else => draw_list(edit rng)
  }

  action.change(Map()) else panic("only changes are drawn")
}
