// Why values that flows hold in place have the least squared error.
//
// Give each node a height. Then the sum of each node's height times its outflow is also the sum of
// each edge's flow times its drop in height. Let the height be how far a rival moves the node. Flow
// only runs along level edges, where a rival can't make a drop, so the sum is at most 0. And a
// rival's error is at least the fit's error less twice that sum.
//
// The moves up and the moves down are summed separately, each with its own flows. A node that's at
// a limit needs no flow to keep it from going past, since no rival moves it that way.

part of checks

spec fn exact_pull(node: Node, level: Fraction) -> Int {
  node.weight * (node.value * level.bottom.exact() - level.top.exact())
}

// What a node sends out less what it takes in, along the first `count` edges.
spec fn outflow(edges: [Edge], flows: [Whole], node: Int, count: Int) -> Int {
  require count <= edges.size, count <= flows.size

  if count <= 0 { return 0 }
  (edge, flow) = (edges[count - 1], flows[count - 1].exact())
  outflow(edges, flows, node, count - 1)
    + (if edge.from == node { flow } else { 0 })
    - (if edge.to == node { flow } else { 0 })
}

spec fn is_allowed_flow(flow: Whole, from: Fraction, to: Fraction) -> Bool {
  flow.exact() == 0 or (flow.exact() > 0 and from == to)
}

// Whether the first `count` flows are allowed, and these are the pulls that they leave.
spec fn are_net_pulls(
  net_pulls: [Whole],
  nodes: [Node],
  edges: [Edge],
  values: [Fraction],
  flows: [Whole],
  count: Int,
) -> Bool {
  net_pulls.size == values.size == nodes.size
    and 0 <= count <= flows.size == edges.size
    and are_in_range(edges, nodes.size)
    and (every at in 0..count {
      is_allowed_flow(flows[at], values[edges[at].from], values[edges[at].to])
    })
    and every at in 0..nodes.size {
      net_pulls[at].exact() == exact_pull(nodes[at], values[at]) - outflow(edges, flows, at, count)
    }
}

// A change to one edge's flow only changes the outflows at its ends.
proof fn one_flow_changes(
  edges: [Edge],
  before: [Whole],
  after: [Whole],
  at: Int,
  node_count: Int,
  count: Int,
) {
  require before.size == after.size == edges.size, 0 <= at < edges.size, count <= edges.size
  require every other in 0..edges.size { other == at or after[other] == before[other] }

  spec extra = if at < count { after[at].exact() - before[at].exact() } else { 0 }

  claim every node in 0..node_count {
    outflow(edges, after, node, count)
      == outflow(edges, before, node, count)
        + (if edges[at].from == node { extra } else { 0 })
        - (if edges[at].to == node { extra } else { 0 })
  }

  if count > 0 {
    one_flow_changes(edges, before, after, at, node_count, count - 1)
  }
}

spec fn stays(node: Node, value: Fraction, net_pull: Int, direction: Int) -> Bool {
  if direction < 0 {
    net_pull >= 0 or rules.is_at(value, node.floor)
  } else {
    net_pull <= 0 or rules.is_at(value, node.ceiling)
  }
}

spec fn holds_in_place(
  nodes: [Node],
  edges: [Edge],
  values: [Fraction],
  supports: [Whole],
  restraints: [Whole],
) -> Bool {
  holds_back(nodes, edges, values, supports, -1) and holds_back(nodes, edges, values, restraints, 1)
}

spec fn holds_back(
  nodes: [Node],
  edges: [Edge],
  values: [Fraction],
  flows: [Whole],
  direction: Int,
) -> Bool {
  is_valid(nodes, edges)
    and values.size == nodes.size
    and flows.size == edges.size
    and (every at, edge in edges {
      is_allowed_flow(flows[at], values[edge.from], values[edge.to])
    })
    and every index, node in nodes {
      stays(
        node,
        values[index],
        exact_pull(node, values[index]) - outflow(edges, flows, index, edges.size),
        direction,
      )
    }
}

// The sum of height times outflow over the first `node_count` nodes and the first `count` edges.
spec fn work(edges: [Edge], flows: [Whole], heights: [Int], node_count: Int, count: Int) -> Int {
  require count <= edges.size, count <= flows.size, node_count <= heights.size

  if node_count <= 0 { return 0 }
  work(edges, flows, heights, node_count - 1, count)
    + heights[node_count - 1] * outflow(edges, flows, node_count - 1, count)
}

proof fn work_of_one_edge(edges: [Edge], flows: [Whole], heights: [Int], node_count: Int, at: Int) {
  require 0 <= at < edges.size, at < flows.size, node_count <= heights.size
  require 0 <= edges[at].from < heights.size, 0 <= edges[at].to < heights.size

  claim work(edges, flows, heights, node_count, at + 1)
    == work(edges, flows, heights, node_count, at)
      + (if edges[at].from < node_count { heights[edges[at].from] * flows[at].exact() } else { 0 })
      - (if edges[at].to < node_count { heights[edges[at].to] * flows[at].exact() } else { 0 })

  if node_count > 0 { work_of_one_edge(edges, flows, heights, node_count - 1, at) }
}

spec fn never_drops(edges: [Edge], flows: [Whole], heights: [Int]) -> Bool {
  flows.size == edges.size and are_in_range(edges, heights.size) and every at, edge in edges {
    heights[edge.from] * flows[at].exact() <= heights[edge.to] * flows[at].exact()
  }
}

proof fn no_drop_does_no_work(edges: [Edge], flows: [Whole], heights: [Int], count: Int) {
  require never_drops(edges, flows, heights), 0 <= count <= edges.size

  claim work(edges, flows, heights, heights.size, count) <= 0

  if count > 0 {
    no_drop_does_no_work(edges, flows, heights, count - 1)
    work_of_one_edge(edges, flows, heights, heights.size, count - 1)
  }
}

// How far the rival moves a node. A flow is scaled by its own value's denominator, so this has the
// factor that brings it to the rival's.
spec fn height(value: Fraction, unit: Int, scale: Int) -> Int {
  factor = scale / value.bottom.exact()
  factor * (unit - value.top.exact() * factor)
}

proof fn error_of_one_node(node: Node, value: Fraction, unit: Int, scale: Int) {
  require node.weight > 0, scale % value.bottom.exact() == 0

  claim rules.squared_change(node, value.top.exact() * (scale / value.bottom.exact()), scale)
    <= rules.squared_change(node, unit, scale)
      + 2 * (height(value, unit, scale) * exact_pull(node, value))

  factor = scale / value.bottom.exact()
  (moved, miss) =
    (unit - value.top.exact() * factor, value.top.exact() * factor - node.value * scale)
  prove height(value, unit, scale) * exact_pull(node, value) == -(node.weight * miss * moved)

  // This is all that the two sides of the claim differ by.
  prove node.weight * (moved * moved) >= 0
}

spec fn falls(heights: [Int]) -> [Int] { heights.map(each => min(each, 0)) }

spec fn rises(heights: [Int]) -> [Int] { heights.map(each => max(each, 0)) }

proof fn flows_outdo_pull(
  node: Node,
  value: Fraction,
  unit: Int,
  scale: Int,
  support: Int,
  restraint: Int,
) {
  require scale > 0, scale % value.bottom.exact() == 0, rules.allows(node, unit, scale)
  require stays(node, value, exact_pull(node, value) - support, -1)
  require stays(node, value, exact_pull(node, value) - restraint, 1)

  spec moved = height(value, unit, scale)

  claim moved * exact_pull(node, value) <= min(moved, 0) * support + max(moved, 0) * restraint

  // A rival can't take a node past a limit that it's at.
  prove (moved >= 0 or not rules.is_at(value, node.floor))
    and (moved <= 0 or not rules.is_at(value, node.ceiling))
}

proof fn error_of_first_nodes(
  nodes: [Node],
  edges: [Edge],
  values: [Fraction],
  supports: [Whole],
  restraints: [Whole],
  rival: Rival,
  heights: [Int],
  count: Int,
) {
  require holds_in_place(nodes, edges, values, supports, restraints), rival.meets_limits(nodes)
  require rules.is_common_denominator(rival.scale, values), 0 <= count <= nodes.size
  require heights.size == nodes.size
  require every at, value in values { heights[at] == height(value, rival.units[at], rival.scale) }

  claim rules.squared_error(
    nodes[..count],
    rules.numerators(values, rival.scale)[..count],
    rival.scale,
  )
    <= rules.squared_error(nodes[..count], rival.units[..count], rival.scale)
      + 2 * work(edges, supports, falls(heights), count, edges.size)
      + 2 * work(edges, restraints, rises(heights), count, edges.size)

  if count > 0 {
    error_of_first_nodes(nodes, edges, values, supports, restraints, rival, heights, count - 1)
    error_of_one_node(nodes[count - 1], values[count - 1], rival.units[count - 1], rival.scale)
    flows_outdo_pull(
      nodes[count - 1],
      values[count - 1],
      rival.units[count - 1],
      rival.scale,
      outflow(edges, supports, count - 1, edges.size),
      outflow(edges, restraints, count - 1, edges.size),
    )
    error_grows(nodes, rival.units, rival.scale, count)
  }
}

proof fn error_grows(nodes: [Node], units: [Int], scale: Int, count: Int) {
  require 0 < count <= nodes.size, units.size == nodes.size

  claim rules.squared_error(nodes[..count], units[..count], scale)
    == rules.squared_error(nodes[..count - 1], units[..count - 1], scale)
      + rules.squared_change(nodes[count - 1], units[count - 1], scale)
}

proof fn rival_is_no_closer(
  nodes: [Node],
  edges: [Edge],
  values: [Fraction],
  supports: [Whole],
  restraints: [Whole],
  rival: Rival,
) {
  require holds_in_place(nodes, edges, values, supports, restraints),
    rival.is_feasible(nodes, edges)
  require rules.is_common_denominator(rival.scale, values)

  claim rules.squared_error(nodes, rules.numerators(values, rival.scale), rival.scale)
    <= rules.squared_error(nodes, rival.units, rival.scale)

  heights = range_list(0, nodes.size).map(at => height(values[at], rival.units[at], rival.scale))

  no_drop_does_no_work(edges, supports, falls(heights), edges.size)
  no_drop_does_no_work(edges, restraints, rises(heights), edges.size)
  error_of_first_nodes(nodes, edges, values, supports, restraints, rival, heights, nodes.size)
}

proof fn balanced_is_closest(
  nodes: [Node],
  edges: [Edge],
  values: [Fraction],
  supports: [Whole],
  restraints: [Whole],
) {
  claim if holds_in_place(nodes, edges, values, supports, restraints) {
    rules.is_closest(values, nodes, edges)
  }

  if not holds_in_place(nodes, edges, values, supports, restraints) { return }

  prove every rival: Rival {
    if rival.is_feasible(nodes, edges) and rules.is_common_denominator(rival.scale, values) {
      rules.squared_error(nodes, rules.numerators(values, rival.scale), rival.scale)
        <= rules.squared_error(nodes, rival.units, rival.scale)
    }
  } by {
    rival_is_no_closer(nodes, edges, values, supports, restraints, rival)
  }
}
