// What a caller gives, and the reasons why it can be refused.

import ./fraction { Fraction }
import ./rules
import ./whole { Whole }

// The graph package numbers nodes and edges in 32 bits, and takes no more than this many of each.
const max_count = 1 << 30

// A node with more weight is more costly to move. The weight has to be at least 1. The floor and
// the ceiling limit its new value, and are inclusive. Its own value may lie outside them.
pub data Node { value: Int, weight: Int = 1, floor: Int? = none, ceiling: Int? = none }

// The value that's nearest to a node's own, of those that its limits allow.
pub fn nearest_allowed(node: Node) -> Int {
  if node.floor is some(floor) and node.value < floor { return floor }
  if node.ceiling is some(ceiling) and node.value > ceiling { return ceiling }
  node.value
}

// A node's weight times how far it is above a level, times the level's denominator.
pub fn pull(node: Node, level: Fraction) -> Whole {
  claim result.exact() == node.weight * (node.value * level.bottom.exact() - level.top.exact())

  Whole(node.value).mul(level.bottom).sub(level.top).mul(Whole(node.weight))
}

// Says that the node at index `from` must not exceed the one at index `to`.
pub data Edge { from: Int, to: Int }

// A floor that's above the ceiling of a node that it reaches. In a clash over a step, floors are
// compared as if they'd been rounded up to a multiple, but the fields hold the nodes' own limits.
pub data Clash {
  // The node with the highest floor that reaches `ceiling_node`, or the first of those that tie.
  floor_node: Int,
  floor: Int,
  // The first node whose ceiling is below a floor that reaches it.
  ceiling_node: Int,
  ceiling: Int,
  // The indexes of the fewest edges that lead from `floor_node` to `ceiling_node`, in order.
  path: List<Int>,
}

// The first two cases hold the index of the first node or edge that's at fault.
pub type Problem =
  | weight_not_positive(Int)
  | edge_out_of_range(Int)
  | too_large
  | limits_clash(Clash)

Problem is Shown {
  fn text(self) -> Text {
    match self {
      :weight_not_positive(node) => "the weight of node {node} isn't positive"
      :edge_out_of_range(edge) => "edge {edge} names a node that doesn't exist"
      :too_large => "there are more than {max_count} nodes or edges"
      :limits_clash(clash) => "node {clash.floor_node}'s floor of {clash.floor} is above "
        + "node {clash.ceiling_node}'s ceiling of {clash.ceiling}"
    }
  }
}

pub spec fn is_valid(nodes: [Node], edges: [Edge]) -> Bool {
  nodes.size <= 1 << 30
    and edges.size <= 1 << 30
    and (every node in nodes { node.weight > 0 })
    and are_in_range(edges, nodes.size)
}

pub spec fn are_in_range(edges: [Edge], node_count: Int) -> Bool {
  every edge in edges { 0 <= edge.from < node_count and 0 <= edge.to < node_count }
}

// Whether this is the first thing that's wrong. The sizes come first, then each weight in turn,
// then each edge, and then the limits. This doesn't say which of several clashes is named.
pub spec fn is_first_problem(problem: Problem, nodes: [Node], edges: [Edge]) -> Bool {
  match problem {
    :too_large => nodes.size > 1 << 30 or edges.size > 1 << 30
    :weight_not_positive(at) => 0 <= at < nodes.size
      and nodes[at].weight <= 0
      and edges.size <= 1 << 30
      and nodes.size <= 1 << 30
      and every node in nodes[..at] { node.weight > 0 }
    :edge_out_of_range(at) => 0 <= at < edges.size <= 1 << 30
      and not are_in_range([edges[at]], nodes.size)
      and is_valid(nodes, edges[..at])
    :limits_clash(clash) => is_valid(nodes, edges) and rules.is_real_clash(clash, nodes, edges)
  }
}

pub fn validate(nodes: [Node], edges: [Edge]) fails Problem {
  claim succeeds == is_valid(nodes, edges)
  claim if fails problem { is_first_problem(problem, nodes, edges) }

  if max(nodes.size, edges.size) > max_count { fail Problem.too_large }
  for index, node in nodes {
    if node.weight <= 0 { fail Problem.weight_not_positive(index) }
  }

  for index, edge in edges {
    if not (0 <= edge.from < nodes.size and 0 <= edge.to < nodes.size) {
      fail Problem.edge_out_of_range(index)
    }
  }
}
