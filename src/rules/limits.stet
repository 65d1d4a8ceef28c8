// The rules for floors and ceilings.

part of rules

// Whether a node's own limits allow the value top / bottom.
pub spec fn allows(node: Node, top: Int, bottom: Int) -> Bool {
  (if node.floor is some(floor) { floor * bottom <= top } else { true })
    and (if node.ceiling is some(ceiling) { top <= ceiling * bottom } else { true })
}

pub spec fn is_at(value: Fraction, limit: Int?) -> Bool {
  limit is some(n) and value.top.exact() == n * value.bottom.exact()
}

pub spec fn meets_limits(values: [Fraction], nodes: [Node]) -> Bool {
  values.size == nodes.size and every index, value in values {
    allows(nodes[index], value.top.exact(), value.bottom.exact())
  }
}

pub spec fn Rival.meets_limits(self, nodes: [Node]) -> Bool {
  @units.size == nodes.size and every index, node in nodes { allows(node, @units[index], @scale) }
}

pub spec fn can_be_met(nodes: [Node], edges: [Edge]) -> Bool {
  any rival: Rival { rival.is_feasible(nodes, edges) }
}

pub spec fn has_no_limits(nodes: [Node]) -> Bool {
  every node in nodes { node.floor is none and node.ceiling is none }
}

// Whether `tight` has the same values and weights, and its limits rule out nothing more.
pub spec fn is_tightening(tight: [Node], nodes: [Node], edges: [Edge]) -> Bool {
  tight.size == nodes.size
    and (every at, node in nodes {
      tight[at].value == node.value and tight[at].weight == node.weight
    })
    and every rival: Rival {
      if rival.is_feasible(nodes, edges) { rival.meets_limits(tight) }
    }
}

// Whether the two nodes have the limits that a clash names, and its path leads from the floor to
// the ceiling.
pub spec fn leads_from_floor_to_ceiling(clash: Clash, nodes: [Node], edges: [Edge]) -> Bool {
  0 <= clash.floor_node < nodes.size
    and 0 <= clash.ceiling_node < nodes.size
    and nodes[clash.floor_node].floor == clash.floor
    and nodes[clash.ceiling_node].ceiling == clash.ceiling
    and is_path(clash.path, edges, clash.floor_node, clash.ceiling_node)
}

// Whether a clash names a floor that reaches a ceiling, and is above it.
pub spec fn is_real_clash(clash: Clash, nodes: [Node], edges: [Edge]) -> Bool {
  leads_from_floor_to_ceiling(clash, nodes, edges) and clash.floor > clash.ceiling
}
