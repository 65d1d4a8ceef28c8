// The rules for the worst change, which both modes report and one of them minimizes.

part of rules

// A node's weight times its distance from top / bottom, times bottom.
pub spec fn change(node: Node, top: Int, bottom: Int) -> Int {
  node.weight * max(top - node.value * bottom, node.value * bottom - top)
}

pub spec fn no_change_exceeds(limit: Fraction, nodes: [Node], values: [Fraction]) -> Bool {
  values.size == nodes.size and every index, value in values {
    change(nodes[index], value.top.exact(), value.bottom.exact()) * limit.bottom.exact()
      <= limit.top.exact() * value.bottom.exact()
  }
}

// Whether this is the greatest of the nodes' changes, or 0 if there are no nodes.
pub spec fn is_worst_change(worst: Fraction, nodes: [Node], values: [Fraction]) -> Bool {
  no_change_exceeds(worst, nodes, values)
    and (worst.top.exact() == 0 or any index, value in values {
      change(nodes[index], value.top.exact(), value.bottom.exact()) * worst.bottom.exact()
        == worst.top.exact() * value.bottom.exact()
    })
}

pub spec fn Rival.changes_less_than(self, limit: Fraction, nodes: [Node]) -> Bool {
  limit.top.exact() > 0 and @units.size == nodes.size and every index, node in nodes {
    change(node, @units[index], @scale) * limit.bottom.exact() < limit.top.exact() * @scale
  }
}

// Whether all values that satisfy the edges and limits have a worst change of at least this much.
pub spec fn is_unavoidable(worst: Fraction, nodes: [Node], edges: [Edge]) -> Bool {
  every rival: Rival {
    if rival.is_feasible(nodes, edges) { not rival.changes_less_than(worst, nodes) }
  }
}
