import isotonic { Edge, Fit, Node }
import random

pub fn unweighted(values: [Int]) -> List<Node> { values.map(value => Node { value }) }

pub fn weighted(pairs: [(Int, Int)]) -> List<Node> {
  pairs.map(((value, weight)) => Node { value, weight })
}

pub fn shown(fit: Fit) -> Text { fit.values.map(value => "{value}").join(" ") }

// Gives the nodes limits that can be met, by drawing them around values that satisfy every edge.
pub fn with_random_limits(
  edit rng: random.Rng,
  nodes: [Node],
  edges: [Edge],
  spread: Int,
) -> List<Node> {
  var centers = List.filled_by(nodes.size, _ => rng.between(-spread, spread))
  if rng.below(2) == 0 { centers.sort() }
  should_raise = rng.below(2) == 0
  while edges.first_where(edge => centers[edge.from] > centers[edge.to]) is some(broken) {
    if should_raise {
      centers[broken.to] = centers[broken.from]
    } else {
      centers[broken.from] = centers[broken.to]
    }
  }

  (floor_odds, ceiling_odds, room) =
    (rng.between(1, 6), rng.between(1, 6), spread / rng.between(1, 6))
  List.filled_by(nodes.size, at => Node {
    ..nodes[at],
    floor: if rng.below(floor_odds) == 0 { centers[at] - rng.between(0, room) } else { none },
    ceiling: if rng.below(ceiling_odds) == 0 { centers[at] + rng.between(0, room) } else { none },
  })
}

// Most limits that are drawn independently clash, so these come from a seed.
pub fn random_limited_graph(edit rng: random.Rng, node_count: Int) -> (List<Node>, List<Edge>) {
  spread = [3, 20, 1 << 61][rng.below(3)]
  nodes = List.filled_by(node_count, _ => Node {
    value: rng.between(-spread, spread),
    weight: rng.between(1, spread),
  })

  edges = List.filled_by(rng.below(2 * node_count), _ => {
    from = rng.below(node_count)
    Edge { from, to: rng.between(max(from - 1, 0), min(from + 9, node_count - 1)) }
  })

  (with_random_limits(edit rng, nodes, edges, spread), edges)
}
