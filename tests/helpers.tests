// What several files of tests share. Their graphs' edges come from shapes.stet.

import isotonic { Edge, Fit, Node, SteppedFit }
import random
import ./shapes { random_edges }

// The number of nodes in a random graph that's too large for the models.
pub const larger_count = 60

pub type Mode = squares | worst_change

pub fn Mode.fit(self, nodes: [Node], edges: [Edge]) -> Fit {
  match self {
    :squares => isotonic.least_squares(nodes, edges)
    :worst_change => isotonic.least_worst_change(nodes, edges)
  }
}

pub fn Mode.in_steps(self, nodes: [Node], edges: [Edge], step: Int, rounding: Round) -> SteppedFit {
  match self {
    :squares => isotonic.least_squares_in_steps(nodes, edges, step, rounding)
    :worst_change => isotonic.least_worst_change_in_steps(nodes, edges, step, rounding)
  }
}

pub fn unweighted(values: [Int]) -> List<Node> { values.map(value => Node { value }) }

pub fn weighted(pairs: [(Int, Int)]) -> List<Node> {
  pairs.map(((value, weight)) => Node { value, weight })
}

pub fn shown(fit: Fit) -> Text { fit.values.map(value => "{value}").join(" ") }

pub fn random_nodes(edit rng: random.Rng, node_count: Int, spread: Int) -> List<Node> {
  List.filled_by(node_count, _ => {
    Node { value: rng.between(-spread, spread), weight: rng.between(1, spread) }
  })
}

// Its nodes have no limits. Small numbers make ties common, and large ones go past 128 bits.
pub fn random_graph(edit rng: random.Rng, node_count: Int) -> (List<Node>, List<Edge>) {
  spread = [3, 1000, 1 << 61][rng.below(3)]
  (random_nodes(edit rng, node_count, spread), random_edges(node_count, 3, edit rng))
}

// Gives the nodes limits that can be met, by drawing them around values that satisfy every edge.
pub fn with_random_limits(
  edit rng: random.Rng,
  nodes: [Node],
  edges: [Edge],
  spread: Int,
) -> List<Node> {
  var centers = List.filled_by(nodes.size, _ => rng.between(-spread, spread))
  if rng.below(2) == 0 { centers.sort() }
  should_raise = rng.below(2) == 0
  while edges.first_where(edge => centers[edge.from] > centers[edge.to]) is some(broken) {
    if should_raise {
      centers[broken.to] = centers[broken.from]
    } else {
      centers[broken.from] = centers[broken.to]
    }
  }

  (floor_odds, ceiling_odds, room) =
    (rng.between(1, 6), rng.between(1, 6), spread / rng.between(1, 6))
  List.filled_by(nodes.size, at => Node {
    ..nodes[at],
    floor: if rng.below(floor_odds) == 0 { centers[at] - rng.between(0, room) } else { none },
    ceiling: if rng.below(ceiling_odds) == 0 { centers[at] + rng.between(0, room) } else { none },
  })
}

// Most limits that are drawn independently clash, so these come from a seed.
pub fn random_limited_graph(edit rng: random.Rng, node_count: Int) -> (List<Node>, List<Edge>) {
  spread = [3, 20, 1 << 61][rng.below(3)]
  nodes = random_nodes(edit rng, node_count, spread)
  edges = random_edges(node_count, 2, edit rng)
  (with_random_limits(edit rng, nodes, edges, spread), edges)
}
