import random
import /tests/shapes { chain, scrambled, whole_table }

fn needed(size: Int, edges: [Edge]) -> List<Edge> {
  var kept = List<Edge>()
  for index, is_implied in implied_edges(size, edges) {
    if not is_implied { kept.push(edges[index]) }
  }

  kept
}

fn reach(size: Int, edges: [Edge]) -> List<List<Bool>> {
  links = graphs.graph_of(size, edges, :upward)
  List.filled_by(size, node => links.reached([node]))
}

test "the edges that are left lead everywhere, even with loops, cycles and repeats" (seed: u64) {
  var rng = random.new(seed)
  (size, back) = (rng.between(1, 15), each(0, 1, 15))
  edges = List.filled_by(rng.below(4 * size), _ => {
    from = rng.below(size)
    Edge { from, to: rng.between(max(from - back, 0), size - 1) }
  })

  expect reach(size, needed(size, edges)) == reach(size, edges)
}

test "only a chain's own edges are left, however far the others skip" (seed: u64) {
  var rng = random.new(seed)
  size = rng.between(2, 60)
  var edges = chain(size)
  for _ in 0..rng.below(5 * size) {
    to = rng.between(1, size - 1)
    edges.push(Edge { from: rng.below(to), to })
  }

  expect needed(size, scrambled(size, edges, edit rng)).size == size - 1
}

test "a table's diagonals and repeated edges are implied" (seed: u64) {
  var rng = random.new(seed)
  (width, size) = (rng.between(1, 12), rng.between(1, 100))
  own = whole_table(size, width)
  var edges = own + own.filter(_ => rng.below(3) == 0)
  for to in width..size {
    if to % width > 0 and rng.below(2) == 0 { edges.push(Edge { from: to - width - 1, to }) }
  }

  expect needed(size, scrambled(size, edges, edit rng)).size == own.size
}
