// Graphs that are too large for the model. Each call checks its own answer, so here it's already a
// test that the call returns.

import isotonic { Edge, Fraction, Node, least_squares, least_worst_change }
import random
import ./shapes { chain }

const node_count = 60

pub fn random_nodes(edit rng: random.Rng, limit: Int) -> List<Node> {
  List.filled_by(node_count, _ => {
    Node { value: rng.between(-limit, limit), weight: rng.between(1, limit) }
  })
}

// Most edges go a little way forward. The few that go back make cycles.
pub fn random_edges(edit rng: random.Rng) -> List<Edge> {
  List.filled_by(rng.below(3 * node_count), _ => {
    from = rng.below(node_count)
    Edge { from, to: rng.between(max(from - 1, 0), min(from + 9, node_count - 1)) }
  })
}

test "neither mode depends on how the graph is numbered" (seed: u64) {
  var rng = random.new(seed)
  nodes = random_nodes(edit rng, [3, 1000, 1 << 61][rng.below(3)])
  edges = random_edges(edit rng)
  last = node_count - 1
  renumbered = edges.reversed().map(edge => Edge { from: last - edge.from, to: last - edge.to })

  expect least_squares(nodes.reversed(), renumbered).values.reversed()
    == least_squares(nodes, edges).values
  expect least_worst_change(nodes.reversed(), renumbered).values.reversed()
    == least_worst_change(nodes, edges).values
}

test "rounded values still satisfy every edge, so they come back unchanged" (
  seed: u64,
  rounding: Round,
) {
  var rng = random.new(seed)
  nodes = random_nodes(edit rng, 9)
  edges = random_edges(edit rng)
  rounded = least_squares(nodes, edges).values.map(value => {
    Node { value: value.to_int(rounding) else panic("a fitted value fits in an Int") }
  })

  expected = rounded.map(node => Fraction(node.value))
  expect least_squares(rounded, edges).values == expected
  expect least_worst_change(rounded, edges).values == expected
}

data Pool { total: Int, weight: Int, size: Int }

test "a chain agrees with pooling adjacent violators" (seed: u64) {
  var rng = random.new(seed), pools = List<Pool>()
  nodes = random_nodes(edit rng, 100)
  for node in nodes {
    var pool = Pool { total: node.value * node.weight, weight: node.weight, size: 1 }
    while pools.last() is some(last) and last.total * pool.weight >= pool.total * last.weight {
      pool = Pool {
        total: pool.total + last.total,
        weight: pool.weight + last.weight,
        size: pool.size + last.size,
      }

      _ = pools.pop()
    }

    pools.push(pool)
  }

  expect least_squares(nodes, chain(node_count)).blocks
      .map(block => (block.value, block.nodes.size))
    == pools.map(pool => (Fraction(pool.total, pool.weight), pool.size))
}

test "every value rounds to an Int, even at the ends of its range" (seed: u64, rounding: Round) {
  var rng = random.new(seed)
  (low, high) = (Int.min_value(), Int.max_value())
  nodes = List.filled_by(node_count, _ => {
    Node { value: [low, low + 1, high - 1, high][rng.below(4)], weight: [1, 2, high][rng.below(3)] }
  })

  edges = random_edges(edit rng)
  for fit in [least_squares(nodes, edges), least_worst_change(nodes, edges)] {
    expect fit.values.all(value => value.to_int(rounding) is not none)
  }
}
