// Why a clash rules out every fit, and why a fit that's best for tightened limits is best for the
// caller's own.

part of rules

pub proof fn rival_follows_path(rival: Rival, edges: [Edge], path: [Int], from: Int, to: Int) {
  require rival.is_allowed(rival.units.size, edges), is_path(path, edges, from, to)
  require 0 <= from < rival.units.size, 0 <= to < rival.units.size

  claim rival.units[from] <= rival.units[to]

  if path.last() is some(last) {
    rival_follows_path(rival, edges, path[..path.size - 1], from, edges[last].from)
  }
}

pub proof fn a_clash_rules_out_every_fit(clash: Clash, nodes: [Node], edges: [Edge]) {
  require is_real_clash(clash, nodes, edges)

  claim not can_be_met(nodes, edges)

  prove every rival: Rival {
    if rival.is_allowed(nodes.size, edges) { not rival.meets_limits(nodes) }
  } by {
    rival_follows_path(rival, edges, clash.path, clash.floor_node, clash.ceiling_node)
  }
}

pub proof fn a_fit_shows_limits_can_be_met(values: [Fraction], nodes: [Node], edges: [Edge]) {
  require satisfies(values, edges), meets_limits(values, nodes)

  claim can_be_met(nodes, edges)

  scale = product_of_denominators(values)
  product_is_common(values)
  rival = Rival { units: numerators(values, scale), scale }
  prove every edge in edges { rival.units[edge.from] <= rival.units[edge.to] } by {
    scaling_keeps_order(values[edge.from], values[edge.to], scale)
  }

  prove every at, node in nodes { allows(node, rival.units[at], scale) } by {
    scaling_keeps_limits(node, values[at], scale)
  }
}

proof fn scaling_keeps_order(low: Fraction, high: Fraction, scale: Int) {
  require low.is_at_most(high),
    scale > 0,
    scale % low.bottom.exact() == 0,
    scale % high.bottom.exact() == 0

  claim low.top.exact() * (scale / low.bottom.exact())
    <= high.top.exact() * (scale / high.bottom.exact())
}

proof fn scaling_keeps_limits(node: Node, value: Fraction, scale: Int) {
  require allows(node, value.top.exact(), value.bottom.exact()),
    scale > 0,
    scale % value.bottom.exact() == 0

  claim allows(node, value.top.exact() * (scale / value.bottom.exact()), scale)
}

pub proof fn tightening_keeps_closest(
  values: [Fraction],
  tight: [Node],
  nodes: [Node],
  edges: [Edge],
) {
  require is_tightening(tight, nodes, edges), is_closest(values, tight, edges)

  claim is_closest(values, nodes, edges)

  prove every rival: Rival {
    if rival.is_feasible(nodes, edges) and is_common_denominator(rival.scale, values) {
      squared_error(nodes, numerators(values, rival.scale), rival.scale)
        <= squared_error(nodes, rival.units, rival.scale)
    }
  } by {
    error_ignores_limits(tight, nodes, numerators(values, rival.scale), rival.scale)
    error_ignores_limits(tight, nodes, rival.units, rival.scale)
  }
}

proof fn error_ignores_limits(tight: [Node], nodes: [Node], units: [Int], scale: Int) {
  require tight.size == nodes.size, units.size == nodes.size
  require every at, node in nodes {
    tight[at].value == node.value and tight[at].weight == node.weight
  }

  claim squared_error(tight, units, scale) == squared_error(nodes, units, scale)
}

pub proof fn tightening_keeps_unavoidable(
  worst: Fraction,
  tight: [Node],
  nodes: [Node],
  edges: [Edge],
) {
  require is_tightening(tight, nodes, edges)

  claim if is_unavoidable(worst, tight, edges) { is_unavoidable(worst, nodes, edges) }
}
