// Carries floors and ceilings along the edges, and refuses those that clash.
//
// A floor also holds up every node that its own leads to, and a ceiling holds down every node that
// leads to its own. Once each node has the tightest of those, neither kind of limit ever decreases
// along an edge, and a part of the graph can be fitted without looking at the limits of the rest.

import ./checks
import ./graphs { Direction, network_of }
import ./input { Clash, Edge, Node, Problem }
import ./reach { shortest_path }
import ./rules

type LimitKind = floor | ceiling

fn LimitKind.limit(self, node: Node) -> Int? {
  if self is :floor { node.floor } else { node.ceiling }
}

// The way that this kind of limit is carried.
fn LimitKind.direction(self) -> Direction {
  if self is :floor { :upward } else { :downward }
}

// Returns the same nodes, each with the tightest floor and ceiling that reach it. If there are no
// limits, it returns none, which saves a copy.
pub fn tightened(nodes: [Node], edges: [Edge]) -> List<Node>? fails Problem {
  proved require input.is_valid(nodes, edges)

  claim if succeeds and result is some(tight) { rules.is_tightening(tight, nodes, edges) }
  claim if fails problem {
    problem is :limits_clash(clash) and rules.is_real_clash(clash, nodes, edges)
  }

  claim if fails { not rules.can_be_met(nodes, edges) }

  if nodes.all(node => node.floor is none and node.ceiling is none) { return none }

  (lifters, limiters) = (sources(:floor, nodes, edges), sources(:ceiling, nodes, edges))
  for index, node in nodes {
    if node.ceiling is some(ceiling)
        and lifters[index] is some(lifter)
        and nodes[lifter].floor is some(floor)
        and floor > ceiling {
      path = shortest_path(nodes.size, edges, lifter, index)
      if not checks.is_path(path, edges, lifter, index) { panic("the clash isn't real") }

      clash = Clash { floor_node: lifter, floor, ceiling_node: index, ceiling, path }

      // No fit can fall along the path, as it would have to from this floor to this ceiling.
      proof rules.a_clash_rules_out_every_fit(clash, nodes, edges)
      fail Problem.limits_clash(clash)
    }
  }

  List.filled_by(nodes.size, at => Node {
    ..nodes[at],
    floor: if lifters[at] is some(lifter) { nodes[lifter].floor } else { none },
    ceiling: if limiters[at] is some(limiter) { nodes[limiter].ceiling } else { none },
  })
}

// Whether the edges keep each node at or above its source, or for ceilings, at or below it.
spec fn are_bound_by(found: [Int?], kind: LimitKind, edges: [Edge]) -> Bool {
  every rival: rules.Rival {
    if rival.is_allowed(found.size, edges) {
      every node, entry in found {
        if entry is some(source) {
          0 <= source < found.size
            and if kind is :floor {
              rival.units[source] <= rival.units[node]
            } else {
              rival.units[node] <= rival.units[source]
            }
        }
      }
    }
  }
}

// For each node, the one whose limit is the tightest that reaches it, or the first if several tie.
fn sources(kind: LimitKind, nodes: [Node], edges: [Edge]) -> List<Int?> {
  claim result.size == nodes.size and are_bound_by(result, kind, edges)

  network = network_of(nodes.size, edges, kind.direction())

  // The first limit to get to a node is its tightest, so each node is only visited once.
  var found = List<Int?>.filled(nodes.size, none), pending = List<Int>()
  for start in tightest_first(kind, nodes) {
    // A node only takes its source from a neighbor that the edges already bind to it.
    invariant are_bound_by(found, kind, edges)

    if found[start] is not none { continue }

    found[start] = start
    pending.push(start)
    while pending.pop() is some(node) {
      for index in network.out_edges(node) {
        (near, far) = kind.direction().ends(edges[index])
        if found[far] is none {
          found[far] = found[near]
          pending.push(far)
        }
      }
    }
  }

  found
}

fn tightest_first(kind: LimitKind, nodes: [Node]) -> List<Int> {
  var ranked = List<(Int, Int)>()
  for index, node in nodes {
    // Flipping the bits reverses the order, and unlike negating, it can't overflow.
    if kind.limit(node) is some(limit) {
      ranked.push((if kind is :floor { ~limit } else { limit }, index))
    }
  }

  ranked.sort_by_int(((rank, _)) => rank)
  ranked.map(((_, index)) => index)
}
