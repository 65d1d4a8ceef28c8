const pair = [Node { value: 2 }, Node { value: 1 }]

test "an empty graph, a loop and a repeated edge are accepted" {
  expect validate([], []) succeeds
  expect validate(pair, [Edge { from: 1, to: 1 }]) succeeds
  expect validate(pair, [Edge { from: 0, to: 1 }, Edge { from: 0, to: 1 }]) succeeds
}

test "a weight below 1 is refused" {
  nodes = [Node { value: 2 }, Node { value: 1, weight: each(0, -1, Int.min_value()) }]
  expect validate(nodes, []) fails :weight_not_positive(1)
}

test "an edge has to name two nodes" {
  missing = each(-1, 2, Int.max_value())
  edge = each(Edge { from: missing, to: 0 }, Edge { from: 0, to: missing })
  expect validate(pair, [Edge { from: 0, to: 1 }, edge]) fails :edge_out_of_range(1)
}

test "a refusal names the first bad weight, or else the first bad edge" {
  edges = [0, 9, 1, -1].map(to => Edge { from: 0, to })
  nodes = [1, 0, 1, -1].map(weight => Node { value: 0, weight })
  expect validate(nodes, edges) fails :weight_not_positive(1)
  expect validate(pair, edges) fails :edge_out_of_range(1)

  // The weight is named even if the edge has the lower index.
  expect validate(nodes, edges[1..]) fails :weight_not_positive(1)
}

test "a refusal says what's wrong" {
  expect "{Problem.weight_not_positive(3)}" == "the weight of node 3 isn't positive"
  expect "{Problem.edge_out_of_range(4)}" == "edge 4 names a node that doesn't exist"
  expect "{Problem.too_large}" == "there are more than 1073741824 nodes or edges"

  clash = Clash { floor_node: 1, floor: 9, ceiling_node: 3, ceiling: -5, path: [3] }
  expect "{Problem.limits_clash(clash)}" == "node 1's floor of 9 is above node 3's ceiling of -5"
}
