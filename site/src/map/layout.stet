// Places the groups in columns, each to the right of all that it depends on. A link that skips a
// column runs along a thin lane of its own there, so that it never passes behind a group.
import graph
import ../rules/groups { GroupId }
import ../rules/roster { Roster }

pub const node_width = 172
pub const node_height = 56

const column_pitch = 220
const lane_height = 4
const gap = 14
const margin = 16
const least_columns = 5
const sweeps = 4

pub data Point { x: Int, y: Int }
pub data Node { key group: GroupId, column: Int, corner: Point }

// The points are in pairs, and the link curves from the first of each pair to the second.
pub data Link { from: GroupId, to: GroupId, is_negated: Bool, points: List<Point> }
pub data Layout { nodes: List<Node>, links: List<Link>, width: Int, height: Int }

// A group's own box, or its lane through a later column.
data Slot { group: GroupId, column: Int, is_lane: Bool }

// The height of each slot's middle.
type Middles = Map<Slot, Int>

// A hop joins slots in neighboring columns.
type Hop = (Slot, Slot)

// The `deleted` groups are drawn in the first column, with no links.
pub fn lay_out(roster: Roster, deleted: [GroupId]) -> Layout {
  boxes = assign_columns(roster, deleted)
  var hops = Set<Hop>()
  for id, group in roster.company.groups {
    for need in group.rule.dependencies() { hops.extend(route(boxes[need], boxes[id])) }
  }

  columns = gather_columns(boxes.values() + hops.map(hop => hop.1))
  height = columns.map(column => column.sum(room)).max() else 0
  middles = arrange(columns, hops.keys(), height)
  Layout {
    nodes: boxes.map((group, slot) => Node {
      group,
      column: slot.column,
      corner: Point { x: left(slot), y: middles[slot] + margin - node_height / 2 },
    }),
    links: draw_links(roster, boxes, middles),
    width: (max(columns.size, least_columns) - 1) * column_pitch + node_width + 2 * margin,
    height: height + 2 * margin,
  }
}

fn assign_columns(roster: Roster, deleted: [GroupId]) -> Map<GroupId, Slot> {
  var boxes = Map<GroupId, Slot>()
  for group in roster.order {
    needs = roster.company.groups[group].rule.dependencies()
    column = needs.map(need => boxes[need].column + 1).max() else 0
    boxes[group] = Slot { group, column, is_lane: false }
  }

  for group in deleted { boxes[group] = Slot { group, column: 0, is_lane: false } }
  boxes
}

fn route(from: Slot, to: Slot) -> List<Hop> {
  var hops = List<Hop>(), last = from
  for column in from.column + 1..=to.column {
    next = if column == to.column { to } else { Slot { group: from.group, column, is_lane: true } }
    hops.push((last, next))
    last = next
  }

  hops
}

fn gather_columns(slots: [Slot]) -> List<List<Slot>> {
  count = slots.map(slot => slot.column + 1).max() else 0
  distinct = Set.of(slots).keys()
  List.filled_by(count, column => distinct.filter(slot => slot.column == column))
}

fn room(slot: Slot) -> Int {
  gap + if slot.is_lane { lane_height } else { node_height }
}

fn left(slot: Slot) -> Int { margin + slot.column * column_pitch }

// Sweeps back and forth, moving each slot toward those that it's linked to, which untangles links.
fn arrange(columns: [List<Slot>], hops: [Hop], height: Int) -> Middles {
  var middles = Map<Slot, Int>()
  for column in columns {
    stack(edit middles, column.map(slot => (slot, height / 2)), height)
  }

  for _ in 0..sweeps {
    for column in columns.reversed() + columns {
      stack(edit middles, column.map(slot => (slot, pull(slot, hops, middles))), height)
    }
  }

  middles
}

fn pull(slot: Slot, hops: [Hop], middles: Middles) -> Int {
  linked = hops.filter_map(((from, to)) => if from == slot {
    to
  } else if to == slot {
    from
  } else {
    none
  })

  if linked.is_empty() { middles[slot] } else { linked.sum(other => middles[other]) / linked.size }
}

// Puts one column's slots near the heights that they want, without letting them overlap. Crowded
// slots could be pushed down or up, and going halfway between the two keeps them centered.
fn stack(edit middles: Middles, wishes: [(Slot, Int)], height: Int) {
  sorted = wishes.sorted_by(wish => wish.1)
  down = push_apart(sorted, height)
  up = push_apart(sorted.reversed().map(((slot, y)) => (slot, height - y)), height).reversed()
  for at, (slot, _) in sorted { middles[slot] = (down[at] + height - up[at]) / 2 }
}

fn push_apart(wishes: [(Slot, Int)], height: Int) -> List<Int> {
  var placed = List<Int>(), top = 0, remaining = wishes.sum(wish => room(wish.0))
  for (slot, y) in wishes {
    top = (y - room(slot) / 2).clamp(top, height - remaining)
    placed.push(top + room(slot) / 2)
    top += room(slot)
    remaining -= room(slot)
  }

  placed
}

fn draw_links(roster: Roster, boxes: Map<GroupId, Slot>, middles: Middles) -> List<Link> {
  var links = List<Link>()
  for to, group in roster.company.groups {
    for clause in group.rule.clauses {
      :member_of(from) = clause.condition else continue
      var points = List<Point>()
      for (start, end) in route(boxes[from], boxes[to]) {
        points.push(Point { x: left(start) + node_width, y: middles[start] + margin })
        points.push(Point { x: left(end), y: middles[end] + margin })
      }

      links.push(Link { from, to, is_negated: clause.is_negated, points })
    }
  }

  links
}

// The link as an SVG path.
pub fn Link.path(self) -> Text {
  var path = ""
  for pair in @points.chunks(2) {
    (start, end) = (pair[0], pair[1])
    bend = (start.x + end.x) / 2
    command = if path.is_empty() { "M" } else { " L" }
    path += "{command}{start.x} {start.y} C{bend} {start.y} {bend} {end.y} {end.x} {end.y}"
  }

  path
}

// A group, all that it depends on, and all that depend on it.
pub fn Layout.lineage(self, group: GroupId) -> Set<GroupId> {
  upstream =
    graph.reachable([group], id => @links.filter(link => link.to == id).map(link => link.from))
  downstream =
    graph.reachable([group], id => @links.filter(link => link.from == id).map(link => link.to))
  upstream.union(downstream)
}
