// Why values that are already in order come back unchanged: they're a rival that costs nothing.

part of rules

pub proof fn least_change_leaves_order_alone(
  worst: Fraction,
  values: [Fraction],
  nodes: [Node],
  edges: [Edge],
) {
  require every node in nodes { node.weight > 0 }
  require no_change_exceeds(worst, nodes, values), is_unavoidable(worst, nodes, edges)

  claim if is_in_order(nodes, edges) { is_unchanged(values, nodes) }

  if is_in_order(nodes, edges) {
    rival = Rival { units: nodes.map(node => node.value), scale: 1 }
    prove rival.is_allowed(nodes.size, edges)
    prove not rival.changes_less_than(worst, nodes)
    prove worst.top.exact() <= 0
    prove every index, value in values {
      value.top.exact() == nodes[index].value * value.bottom.exact()
    } by {
      no_change_is_no_move(nodes[index], value, worst)
    }
  }
}

proof fn no_change_is_no_move(node: Node, value: Fraction, worst: Fraction) {
  require node.weight > 0, worst.top.exact() <= 0
  require change(node, value.top.exact(), value.bottom.exact()) * worst.bottom.exact()
    <= worst.top.exact() * value.bottom.exact()

  claim value.top.exact() == node.value * value.bottom.exact()
}

pub proof fn closest_leaves_order_alone(values: [Fraction], nodes: [Node], edges: [Edge]) {
  require every node in nodes { node.weight > 0 }
  require is_closest(values, nodes, edges)

  claim if is_in_order(nodes, edges) { is_unchanged(values, nodes) }

  if is_in_order(nodes, edges) {
    scale = product_of_denominators(values)
    product_is_common(values)
    rival = Rival { units: nodes.map(node => node.value * scale), scale }
    units = numerators(values, scale)
    prove rival.is_allowed(nodes.size, edges)
    sum_bounds(
      range_list(0, nodes.size),
      index => squared_change(nodes[index], rival.units[index], scale),
      0,
      0,
    )
    prove squared_error(nodes, rival.units, scale) == 0
    prove squared_error(nodes, units, scale) <= 0
    prove every index, value in values {
      value.top.exact() == nodes[index].value * value.bottom.exact()
    } by {
      error_covers_each_node(nodes, units, scale, index)
      no_error_is_no_move(nodes[index], value, scale)
    }
  }
}

spec fn product_of_denominators(values: [Fraction]) -> Int {
  last = values.last() else return 1
  product_of_denominators(values[..values.size - 1]) * last.bottom.exact()
}

proof fn product_is_common(values: [Fraction]) {
  claim is_common_denominator(product_of_denominators(values), values)

  if values.last() is some(last) {
    rest = values[..values.size - 1]
    product_is_common(rest)
    product = product_of_denominators(rest)
    prove every value in rest { (product * last.bottom.exact()) % value.bottom.exact() == 0 } by {
      multiple_stays_divisible(product, last.bottom.exact(), value.bottom.exact())
    }

    prove (product * last.bottom.exact()) % last.bottom.exact() == 0
  }
}

proof fn multiple_stays_divisible(n: Int, factor: Int, divisor: Int) {
  require n > 0, factor > 0, divisor > 0, n % divisor == 0

  claim (n * factor) % divisor == 0

  prove n * factor == (n / divisor * factor) * divisor
}

proof fn error_covers_each_node(nodes: [Node], units: [Int], scale: Int, at: Int) {
  require units.size == nodes.size, 0 <= at < nodes.size, every node in nodes { node.weight > 0 }

  claim squared_change(nodes[at], units[at], scale) <= squared_error(nodes, units, scale)

  prove every index in 0..nodes.size { squared_change(nodes[index], units[index], scale) >= 0 }
}

proof fn no_error_is_no_move(node: Node, value: Fraction, scale: Int) {
  require node.weight > 0, scale > 0, scale % value.bottom.exact() == 0
  require squared_change(node, value.top.exact() * (scale / value.bottom.exact()), scale) <= 0

  claim value.top.exact() == node.value * value.bottom.exact()

  factor = scale / value.bottom.exact()
  prove factor > 0 and scale == factor * value.bottom.exact()
  prove value.top.exact() * factor == node.value * scale
}
