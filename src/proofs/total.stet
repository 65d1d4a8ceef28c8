// Why values that flows hold in place keep the weighted total: what one node sends, another takes.

part of checks

// The heights that bring each node's flows to the common denominator. They're level wherever there
// is flow, so they do no work whether `sign` is 1 or -1.
spec fn level_heights(values: [Fraction], scale: Int, sign: Int) -> [Int] {
  values.map(value => sign * (scale / value.bottom.exact()))
}

// How much the weighted total of the first nodes has fallen, times scale.
spec fn loss(nodes: [Node], values: [Fraction], scale: Int, count: Int) -> Int {
  require 0 <= count <= nodes.size, values.size == nodes.size

  nodes[..count].sum(node => node.weight * node.value) * scale
    - rules.total(nodes[..count], rules.numerators(values, scale)[..count])
}

proof fn total_grows(nodes: [Node], units: [Int], count: Int) {
  require 0 < count <= nodes.size, units.size == nodes.size

  claim rules.total(nodes[..count], units[..count])
    == rules.total(nodes[..count - 1], units[..count - 1])
      + nodes[count - 1].weight * units[count - 1]
}

proof fn loss_grows(nodes: [Node], values: [Fraction], scale: Int, count: Int) {
  require 0 < count <= nodes.size, values.size == nodes.size
  require rules.is_common_denominator(scale, values)

  claim loss(nodes, values, scale, count)
    == loss(nodes, values, scale, count - 1)
      + scale / values[count - 1].bottom.exact() * exact_pull(nodes[count - 1], values[count - 1])

  total_grows(nodes, rules.numerators(values, scale), count)
}

proof fn loss_is_work(
  nodes: [Node],
  edges: [Edge],
  values: [Fraction],
  flows: [Whole],
  scale: Int,
  sign: Int,
  count: Int,
) {
  require holds_in_place(nodes, edges, values, flows), rules.is_common_denominator(scale, values)
  require 0 <= count <= nodes.size

  claim sign * loss(nodes, values, scale, count)
    == work(edges, flows, level_heights(values, scale, sign), count, edges.size)

  if count > 0 {
    loss_is_work(nodes, edges, values, flows, scale, sign, count - 1)
    loss_grows(nodes, values, scale, count)
  }
}

proof fn loses_nothing(
  nodes: [Node],
  edges: [Edge],
  values: [Fraction],
  flows: [Whole],
  scale: Int,
  sign: Int,
) {
  require holds_in_place(nodes, edges, values, flows), rules.is_common_denominator(scale, values)

  claim sign * loss(nodes, values, scale, nodes.size) <= 0

  loss_is_work(nodes, edges, values, flows, scale, sign, nodes.size)
  no_drop_does_no_work(edges, flows, level_heights(values, scale, sign), edges.size)
}

proof fn balanced_keeps_total(nodes: [Node], edges: [Edge], values: [Fraction], flows: [Whole]) {
  require holds_in_place(nodes, edges, values, flows)

  claim rules.keeps_total(values, nodes)

  prove every common: rules.Denominator {
    if rules.is_common_denominator(common.scale, values) {
      rules.total(nodes, rules.numerators(values, common.scale))
        == nodes.sum(node => node.weight * node.value) * common.scale
    }
  } by {
    loses_nothing(nodes, edges, values, flows, common.scale, 1)
    loses_nothing(nodes, edges, values, flows, common.scale, -1)
  }
}
