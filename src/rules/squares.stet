// The rules for the fit by squared error.

part of rules

// The squared error of the values units[node] / scale, times the square of scale.
pub spec fn squared_error(nodes: [Node], units: [Int], scale: Int) -> Int {
  require units.size == nodes.size

  range_list(0, nodes.size).sum(index => squared_change(nodes[index], units[index], scale))
}

pub spec fn squared_change(node: Node, top: Int, bottom: Int) -> Int {
  node.weight * (top - node.value * bottom) * (top - node.value * bottom)
}

// Whether no values that satisfy the edges and limits have a smaller squared error. Asking for a
// common denominator leaves no rival out, since any rival can be rewritten over one.
pub spec fn is_closest(values: [Fraction], nodes: [Node], edges: [Edge]) -> Bool {
  values.size == nodes.size and every rival: Rival {
    if rival.is_feasible(nodes, edges) and is_common_denominator(rival.scale, values) {
      squared_error(nodes, numerators(values, rival.scale), rival.scale)
        <= squared_error(nodes, rival.units, rival.scale)
    }
  }
}

// Whether a block's nodes all have its value, and that's the weighted mean of their old ones.
pub spec fn takes_its_mean(block: Block, values: [Fraction], nodes: [Node]) -> Bool {
  values.size == nodes.size
    and block.nodes.size > 0
    and (every id in block.nodes { 0 <= id < nodes.size and values[id] == block.value })
    and gain(block.value, block.nodes, nodes) == 0
}

pub spec fn all_take_their_means(fit: Fit, nodes: [Node]) -> Bool {
  every block in fit.blocks { takes_its_mean(block, fit.values, nodes) }
}

// Whether a block's nodes all have its value, and that's either above their weighted mean and at
// one of their floors, or below it and at one of their ceilings.
pub spec fn is_kept_from_its_mean(block: Block, values: [Fraction], nodes: [Node]) -> Bool {
  if values.size != nodes.size
      or not (every id in block.nodes { 0 <= id < nodes.size and values[id] == block.value }) {
    return false
  }

  excess = gain(block.value, block.nodes, nodes)
  (excess > 0 and (any id in block.nodes { is_at(block.value, nodes[id].floor) }))
    or (excess < 0 and any id in block.nodes { is_at(block.value, nodes[id].ceiling) })
}

pub spec fn is_nearest_its_mean(block: Block, values: [Fraction], nodes: [Node]) -> Bool {
  takes_its_mean(block, values, nodes) or is_kept_from_its_mean(block, values, nodes)
}

// The sum of each node's weight times its entry in `units`.
pub spec fn total(nodes: [Node], units: [Int]) -> Int {
  require units.size == nodes.size

  range_list(0, nodes.size).sum(index => nodes[index].weight * units[index])
}

// This is a spec type so that `every` isn't limited to 64 bits.
pub spec data Denominator { scale: Int }

pub spec fn keeps_total(values: [Fraction], nodes: [Node]) -> Bool {
  values.size == nodes.size and every common: Denominator {
    if is_common_denominator(common.scale, values) {
      total(nodes, numerators(values, common.scale))
        == nodes.sum(node => node.weight * node.value) * common.scale
    }
  }
}
