// Carries floors and ceilings along the edges, and refuses those that clash.
//
// A floor also holds up every node that its own leads to, and a ceiling holds down every node that
// leads to its own. Once each node has the tightest of those, neither kind of limit ever decreases
// along an edge, and a part of the graph can be fitted without looking at the limits of the rest.

import graph
import ./checks
import ./input { Clash, Edge, Node, Problem }
import ./reach { shortest_path }

type Side = floor | ceiling

fn Side.limit(self, node: Node) -> Int? {
  if self is :floor { node.floor } else { node.ceiling }
}

// An edge's ends, in the order that this kind of limit passes through them.
fn Side.ends(self, edge: Edge) -> (Int, Int) {
  if self is :floor { (edge.from, edge.to) } else { (edge.to, edge.from) }
}

// Returns the same nodes, each with the tightest floor and ceiling that reach it. If there are no
// limits, it returns none, which saves a copy.
pub fn tightened(nodes: [Node], edges: [Edge]) -> List<Node>? fails Problem {
  if nodes.all(node => node.floor is none and node.ceiling is none) { return none }

  var tight = copy nodes
  (lifters, limiters) = (sources(:floor, nodes, edges), sources(:ceiling, nodes, edges))
  for index, node in nodes {
    if limiters[index] is some(limiter) { tight[index].ceiling = nodes[limiter].ceiling }
    if lifters[index] is some(lifter) and nodes[lifter].floor is some(floor) {
      tight[index].floor = floor
      if node.ceiling is some(ceiling) and floor > ceiling {
        path = shortest_path(nodes.size, edges, lifter, index)
        if not checks.is_path(path, edges, lifter, index) { panic("the clash isn't real") }
        fail Problem.limits_clash(Clash {
          floor_node: lifter,
          floor,
          ceiling_node: index,
          ceiling,
          path,
        })
      }
    }
  }

  tight
}

// For each node, the one whose limit is the tightest that reaches it, or the first if several tie.
fn sources(side: Side, nodes: [Node], edges: [Edge]) -> List<Int?> {
  network = graph.Network.from_edges(nodes.size, edges.map(edge => side.ends(edge)))
    else panic("the edges have been validated")

  // The first limit to get to a node is its tightest, so each node is only visited once.
  var found = List<Int?>.filled(nodes.size, none), pending = List<Int>()
  for start in tightest_first(side, nodes) {
    if found[start] is not none { continue }

    found[start] = start
    pending.push(start)
    while pending.pop() is some(node) {
      for index in network.out_edges(node) {
        (near, far) = side.ends(edges[index])
        if found[far] is none {
          found[far] = found[near]
          pending.push(far)
        }
      }
    }
  }

  found
}

fn tightest_first(side: Side, nodes: [Node]) -> List<Int> {
  var ranked = List<(Int, Int)>()
  for index, node in nodes {
    // Flipping the bits reverses the order, and unlike negating, it can't overflow.
    if side.limit(node) is some(limit) {
      ranked.push((if side is :floor { ~limit } else { limit }, index))
    }
  }

  ranked.sort_by_int(((rank, _)) => rank)
  ranked.map(((_, index)) => index)
}
