// Why one conflict, or one limit, shows that a worst change can't be avoided.

part of checks

proof fn conflict_is_unavoidable(
  worst: Fraction,
  nodes: [Node],
  edges: [Edge],
  path: [Int],
  from: Int,
  to: Int,
) {
  require is_valid(nodes, edges), 0 <= from < nodes.size, 0 <= to < nodes.size
  require rules.is_path(path, edges, from, to), costs_at_least(worst, nodes[from], nodes[to])

  claim rules.is_unavoidable(worst, nodes, edges)

  prove every rival: Rival {
    if rival.is_allowed(nodes.size, edges) { not rival.changes_less_than(worst, nodes) }
  } by {
    rules.rival_follows_path(rival, edges, path, from, to)
    one_must_move(worst, nodes[from], nodes[to], rival.units[from], rival.units[to], rival.scale)
  }
}

spec fn costs_at_least(worst: Fraction, first: Node, second: Node) -> Bool {
  (first.value - second.value) * first.weight * second.weight * worst.bottom.exact()
    >= worst.top.exact() * (first.weight + second.weight)
}

// If the first node ends up at low / scale and the second at high / scale, then between them they
// have moved the whole gap.
proof fn one_must_move(
  worst: Fraction,
  first: Node,
  second: Node,
  low: Int,
  high: Int,
  scale: Int,
) {
  require first.weight > 0, second.weight > 0, scale > 0, low <= high
  require costs_at_least(worst, first, second)

  claim rules.change(first, low, scale) * worst.bottom.exact() >= worst.top.exact() * scale
    or rules.change(second, high, scale) * worst.bottom.exact() >= worst.top.exact() * scale

  (p, q) = (worst.top.exact(), worst.bottom.exact())
  (a, b) = (first.weight, second.weight)
  fall = max(low - first.value * scale, first.value * scale - low)
  rise = max(high - second.value * scale, second.value * scale - high)

  // The two moves cover the gap, and the rest is scaling that by the weights.
  prove fall + rise >= (first.value - second.value) * scale
  prove (fall + rise) * (a * b * q) >= (first.value - second.value) * scale * (a * b * q)
  prove (a * fall * q) * b + (b * rise * q) * a >= (p * scale) * b + (p * scale) * a
}

spec fn is_outside_by(node: Node, distance: Int) -> Bool {
  distance == 0
    or (node.floor is some(floor) and floor == node.value + distance)
    or (node.ceiling is some(ceiling) and ceiling == node.value - distance)
}

proof fn limit_is_unavoidable(worst: Fraction, nodes: [Node], at: Int, distance: Int) {
  require 0 <= at < nodes.size, nodes[at].weight > 0, is_outside_by(nodes[at], distance)
  require distance * nodes[at].weight * worst.bottom.exact() >= worst.top.exact()

  claim every rival: Rival {
    if rival.scale > 0 and rival.meets_limits(nodes) { not rival.changes_less_than(worst, nodes) }
  } by {
    it_must_move(worst, nodes[at], distance, rival.units[at], rival.scale)
  }
}

proof fn it_must_move(worst: Fraction, node: Node, distance: Int, unit: Int, scale: Int) {
  require node.weight > 0, scale > 0, is_outside_by(node, distance), rules.allows(node, unit, scale)
  require distance * node.weight * worst.bottom.exact() >= worst.top.exact()

  claim rules.change(node, unit, scale) * worst.bottom.exact() >= worst.top.exact() * scale

  moved = max(unit - node.value * scale, node.value * scale - unit)
  prove moved >= distance * scale
}
