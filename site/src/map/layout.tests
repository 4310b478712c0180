import random
import ../rules/fixtures {
  all_of, bens_team, contractors, deployers, engineers, has, small_company, visitors,
}
import ../rules/groups { Clause }
import ../sample/halcyon

fn node_for(layout: Layout, group: GroupId) -> Node {
  layout.nodes.first_where(node => node.group == group) else panic("every group is drawn")
}

test "a group is to the right of what it depends on, and each clause is a link" {
  layout = lay_out(Roster.of(small_company()), [99])
  expect [engineers, contractors, bens_team, 99, deployers, visitors].map(
    id => node_for(layout, id).column
  ) == [0, 0, 0, 0, 1, 2]
  expect layout.links.map(link => (link.from, link.to, link.is_negated))
    == [(deployers, visitors, true), (engineers, deployers, false), (contractors, deployers, true)]
  expect layout.lineage(engineers) == Set.of([engineers, deployers, visitors])
  expect layout.lineage(deployers) == Set.of([engineers, contractors, deployers, visitors])
}

// Groups don't overlap, and links join theirs without crossing others.
fn check_layout(layout: Layout) {
  for node in layout.nodes {
    (x, y) = (node.corner.x, node.corner.y)
    expect 0 <= x <= layout.width - node_width and 0 <= y <= layout.height - node_height
    expect layout.nodes.count(
      other => other.column == node.column and (other.corner.y - y).abs() < node_height
    ) == 1
    for link in layout.links {
      if link.from == node.group {
        expect link.points.first() == Point { x: x + node_width, y: y + node_height / 2 }
      } else if link.to == node.group {
        expect link.points.last() == Point { x, y: y + node_height / 2 }
      } else {
        expect not link.points.any(point => point.x == x and y <= point.y <= y + node_height)
      }
    }
  }
}

test "the sample is laid out cleanly" { check_layout(lay_out(Roster.of(halcyon.company()), [])) }

test "any groups are laid out cleanly" (seed: u64) {
  var rng = random.new(seed), company = small_company()
  company.groups.clear()
  for id in 0..1 + rng.below(12) {
    var clauses: List<Clause> = [has(:under(0))]
    for earlier in 0..id {
      if rng.below(2) == 0 { clauses.push(has(:member_of(earlier))) }
    }

    company.groups[id] = all_of("Group {id}", clauses)
  }

  check_layout(lay_out(Roster.of(company), [99]))
}

test "links are untangled, and a group is level with the middle of those that it leads to" {
  var company = small_company()
  company.groups.clear()
  for id in 0..3 { company.groups[id] = all_of("Group {id}", [has(:under(0))]) }
  for (id, need) in [(3, 2), (4, 1), (5, 1), (6, 0)] {
    company.groups[id] = all_of("Group {id}", [has(:member_of(need))])
  }

  layout = lay_out(Roster.of(company), [])
  y = List.filled_by(7, id => node_for(layout, id).corner.y)
  expect (y[0] < y[1] < y[2]) == (y[6] < y[4] < y[3])
  expect y[1] == (y[4] + y[5]) / 2
}

test "a company can have no groups" {
  var company = small_company()
  company.groups.clear()
  expect lay_out(Roster.of(company), []).nodes.is_empty()
}

test "a link curves between columns, and runs straight along its lane" {
  points = [(0, 10), (40, 30), (100, 30), (140, 5)].map(((x, y)) => Point { x, y })
  expect Link { from: 1, to: 2, is_negated: false, points }.path()
    == "M0 10 C20 10 20 30 40 30 L100 30 C120 30 120 5 140 5"
}
