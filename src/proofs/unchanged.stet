// Why values that are already in order come back unchanged: they're a rival that costs nothing.

part of rules

pub proof fn least_change_leaves_order_alone(
  worst: Fraction,
  values: [Fraction],
  nodes: [Node],
  edges: [Edge],
) {
  require every node in nodes { node.weight > 0 }
  require no_change_exceeds(worst, nodes, values), is_unavoidable(worst, nodes, edges)

  claim if is_in_order(nodes, edges) { is_unchanged(values, nodes) }

  if is_in_order(nodes, edges) {
    rival = Rival { units: nodes.map(node => node.value), scale: 1 }
    prove rival.is_feasible(nodes, edges)

    // That rival would beat any worst change above 0.
    prove worst.top.exact() <= 0
  }
}

pub proof fn closest_leaves_order_alone(values: [Fraction], nodes: [Node], edges: [Edge]) {
  require every node in nodes { node.weight > 0 }
  require is_closest(values, nodes, edges)

  claim if is_in_order(nodes, edges) { is_unchanged(values, nodes) }

  if is_in_order(nodes, edges) {
    scale = product_of_denominators(values)
    product_is_common(values)
    rival = Rival { units: nodes.map(node => node.value * scale), scale }
    prove rival.is_feasible(nodes, edges)
    units = numerators(values, scale)
    prove squared_error(nodes, rival.units, scale) == 0

    // The fit is no worse than that, so none of its nodes has any error.
    prove squared_error(nodes, units, scale) <= 0
    prove every index, value in values {
      value.top.exact() == nodes[index].value * value.bottom.exact()
    } by {
      error_covers_each_node(nodes, units, scale, index)
      no_error_is_no_move(nodes[index], value, scale)
    }
  }
}

spec fn product_of_denominators(values: [Fraction]) -> Int {
  last = values.last() else return 1
  product_of_denominators(values[..values.size - 1]) * last.bottom.exact()
}

proof fn product_is_common(values: [Fraction]) {
  claim is_common_denominator(product_of_denominators(values), values)

  if values.size > 0 { product_is_common(values[..values.size - 1]) }
}

proof fn error_covers_each_node(nodes: [Node], units: [Int], scale: Int, at: Int) {
  require units.size == nodes.size, 0 <= at < nodes.size, every node in nodes { node.weight > 0 }

  claim squared_change(nodes[at], units[at], scale) <= squared_error(nodes, units, scale)

  prove every index in 0..nodes.size { squared_change(nodes[index], units[index], scale) >= 0 }
}

proof fn no_error_is_no_move(node: Node, value: Fraction, scale: Int) {
  require node.weight > 0, scale > 0, scale % value.bottom.exact() == 0
  require squared_change(node, value.top.exact() * (scale / value.bottom.exact()), scale) <= 0

  claim value.top.exact() == node.value * value.bottom.exact()

  factor = scale / value.bottom.exact()
  prove value.top.exact() * factor == node.value * scale
}
