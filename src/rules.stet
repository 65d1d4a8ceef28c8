// What a right answer is, in the terms that the claims use. None of this is ever run.
//
// This file has what every fit has to satisfy. Each other subject has a part in rules/.

part rules/blocks, rules/limits, rules/squares, rules/steps, rules/worst_change
part proofs/block_lists, proofs/cycles, proofs/limits, proofs/total, proofs/unchanged

import ./fit { Block, Fit }
import ./fraction { Fraction }
import ./input { Clash, Edge, Node, are_in_range }
import ./part { Sides }
import ./steps { StepProblem }

pub spec fn satisfies(values: [Fraction], edges: [Edge]) -> Bool {
  are_in_range(edges, values.size)
    and every edge in edges { values[edge.from].is_at_most(values[edge.to]) }
}

// Whether the edges with these indexes lead from one node to another, one after the other.
pub spec fn is_path(path: [Int], edges: [Edge], from: Int, to: Int) -> Bool {
  last = path.last() else return from == to
  0 <= last < edges.size
    and edges[last].to == to
    and is_path(path[..path.size - 1], edges, from, edges[last].from)
}

// Any other values for the nodes. They're fractions of any size, written over one denominator, so
// that a node's value is units[node] / scale.
pub spec data Rival { units: List<Int>, scale: Int }

pub spec fn Rival.is_allowed(self, node_count: Int, edges: [Edge]) -> Bool {
  @scale > 0
    and @units.size == node_count
    and are_in_range(edges, node_count)
    and every edge in edges { @units[edge.from] <= @units[edge.to] }
}

pub spec fn Rival.is_feasible(self, nodes: [Node], edges: [Edge]) -> Bool {
  @is_allowed(nodes.size, edges) and @meets_limits(nodes)
}

pub spec fn is_common_denominator(scale: Int, values: [Fraction]) -> Bool {
  scale > 0 and every value in values { scale % value.bottom.exact() == 0 }
}

// The numerators of the values when they're written over a common denominator.
pub spec fn numerators(values: [Fraction], scale: Int) -> [Int] {
  values.map(value => value.top.exact() * (scale / value.bottom.exact()))
}

// Whether the caller's own values satisfy every edge and limit.
pub spec fn is_in_order(nodes: [Node], edges: [Edge]) -> Bool {
  are_in_range(edges, nodes.size)
    and (every node in nodes { allows(node, node.value, 1) })
    and every edge in edges { nodes[edge.from].value <= nodes[edge.to].value }
}

pub spec fn is_unchanged(values: [Fraction], nodes: [Node]) -> Bool {
  values.size == nodes.size and every index, value in values {
    value.top.exact() == nodes[index].value * value.bottom.exact()
  }
}
