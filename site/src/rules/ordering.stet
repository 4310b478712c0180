// Puts things after whatever they need, or shows why that can't be done. Groups need the groups
// that their rules name, and people need their managers.

// What each node needs to come after.
pub type Needs = Map<Int, List<Int>>

pub type Tangle =
  // Each node needs the next, and the last needs the first.
  | cycle(List<Int>)
  | missing(node: Int, need: Int)

pub spec fn is_need(needs: Needs, node: Int, need: Int) -> Bool {
  needs.get(node) is some(listed) and listed.has(need)
}

pub spec fn is_path(needs: Needs, path: [Int]) -> Bool {
  every i in 1..path.size { is_need(needs, path[i - 1], path[i]) }
}

pub spec fn is_cycle(needs: Needs, path: [Int]) -> Bool {
  path.size > 0 and is_path(needs, path) and is_need(needs, path[path.size - 1], path[0])
}

pub spec fn is_real(needs: Needs, tangle: Tangle) -> Bool {
  match tangle {
    :cycle(path) => is_cycle(needs, path)
    :missing(node, need) => is_need(needs, node, need) and not needs.has(need)
  }
}

// No node is listed twice, and each comes after all that it needs.
pub spec fn is_in_order(needs: Needs, order: [Int]) -> Bool {
  every at, node in order {
    needs.has(node)
      and not order[..at].has(node)
      and every need in needs[node] { order[..at].has(need) }
  }
}

pub spec fn is_full_order(needs: Needs, order: [Int]) -> Bool {
  is_in_order(needs, order) and every node, _ in needs { order.has(node) }
}

pub fn dependency_order(needs: Needs) -> List<Int> fails Tangle {
  claim if succeeds { is_full_order(needs, result) }
  claim if fails tangle { is_real(needs, tangle) }
  claim terminates

  var order = List<Int>(), waiting = Set.of(needs.keys())
  while not waiting.is_empty() {
    // What's placed is in order, and every other node is still waiting.
    invariant is_under_way(needs, order, waiting)
    decreases waiting.size

    if waiting.all(node => first_unmet(needs, waiting, node) is not none) {
      fail find_tangle(needs, waiting)
    }

    place_ready(needs, edit order, edit waiting)
  }

  order
}

spec fn is_under_way(needs: Needs, order: [Int], waiting: Set<Int>) -> Bool {
  is_in_order(needs, order) and every node: Int {
    waiting.has(node) == (needs.has(node) and not order.has(node))
  }
}

// Makes one pass over the waiting nodes, and places each whose needs have been met.
fn place_ready(needs: Needs, edit order: List<Int>, edit waiting: Set<Int>) {
  proved require is_under_way(needs, order, waiting)
  proved require any node in waiting { first_unmet(needs, waiting, node) is none }
  claim is_under_way(needs, order, waiting) and waiting.size < old waiting.size

  nodes = waiting.keys()
  for at, node in nodes {
    invariant is_under_way(needs, order, waiting)
    invariant waiting.size < old waiting.size
      or (identical(waiting, old waiting)
        and every skipped in nodes[..at] { first_unmet(needs, old waiting, skipped) is not none })

    if first_unmet(needs, waiting, node) is none and waiting.swap_remove(node) { order.push(node) }
  }
}

fn first_unmet(needs: Needs, waiting: Set<Int>, node: Int) -> Int? {
  needs[node].first_where(need => waiting.has(need) or not needs.has(need))
}

// Every node that's still waiting has an unmet need, so following those has to lead round in a
// circle, or to a node that doesn't exist.
fn find_tangle(needs: Needs, waiting: Set<Int>) -> Tangle {
  proved require not waiting.is_empty()
  proved require every node in waiting {
    needs.has(node) and first_unmet(needs, waiting, node) is not none
  }

  claim is_real(needs, result)
  claim terminates

  var node = waiting.key_at(0), path = List<Int>(), unvisited = copy waiting
  loop {
    invariant waiting.has(node) and is_path(needs, path)
    invariant path.size == 0 or is_need(needs, path[path.size - 1], node)
    invariant every other in waiting { unvisited.has(other) or path.has(other) }
    decreases unvisited.size

    if path.find(node) is some(start) { return :cycle(path[start..]) }
    need = first_unmet(needs, waiting, node) else panic("a waiting node has an unmet need")
    if not needs.has(need) { return :missing(node, need) }
    path.push(node)
    unvisited.swap_remove(node)
    node = need
  }
}

// Whatever can be put in order has no cycle of any length, so every cycle is refused.
pub proof fn order_rules_out_cycles(needs: Needs, order: [Int], path: [Int]) {
  require is_full_order(needs, order)
  claim not is_cycle(needs, path)

  if is_cycle(needs, path) {
    prove every at in 0..=order.size {
      every node in path { not order[..at].has(node) }
    }
  }
}
