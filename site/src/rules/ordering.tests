fn needs_of(pairs: [(Int, List<Int>)]) -> Needs { Map.of(pairs, pair => pair) }

expect dependency_order(Map()) == []
expect dependency_order(needs_of([(1, [2, 3]), (2, [3]), (3, [])])) == [3, 2, 1]
expect dependency_order(needs_of([(1, [1])])) fails :cycle([1])
expect dependency_order(needs_of([(1, [7])])) fails :missing(1, 7)

test "two routes to the same node aren't a cycle" {
  diamond = needs_of([(1, [2, 3]), (2, [4]), (3, [4]), (4, [])])
  expect dependency_order(diamond) == [4, 2, 3, 1]
}

test "a cycle leaves out the nodes that only lead into it" {
  needs = needs_of([(1, [2]), (2, [5, 3]), (3, [4]), (4, [2]), (5, [])])
  expect dependency_order(needs) fails :cycle([2, 3, 4])
}
