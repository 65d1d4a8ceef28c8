// What a right answer is, in the terms that the claims use. None of this is ever run.

import ./fraction { Fraction }
import ./input { Edge, are_in_range }

pub spec fn satisfies(values: [Fraction], edges: [Edge]) -> Bool {
  are_in_range(edges, values.size)
    and every edge in edges { values[edge.from].is_at_most(values[edge.to]) }
}

// Whether the edges with these indexes lead from one node to another, one after the other.
pub spec fn is_path(steps: [Int], edges: [Edge], from: Int, to: Int) -> Bool {
  last = steps.last() else return from == to
  0 <= last < edges.size
    and edges[last].to == to
    and is_path(steps[..steps.size - 1], edges, from, edges[last].from)
}

// Two nodes that lead to each other have equal values.
pub proof fn cycles_are_level(
  values: [Fraction],
  edges: [Edge],
  a: Int,
  b: Int,
  there: [Int],
  back: [Int],
) {
  require satisfies(values, edges), 0 <= a < values.size, 0 <= b < values.size
  require is_path(there, edges, a, b), is_path(back, edges, b, a)

  claim values[a].is_at_most(values[b]) and values[b].is_at_most(values[a])

  paths_never_fall(values, edges, there, a, b)
  paths_never_fall(values, edges, back, b, a)
}

proof fn paths_never_fall(values: [Fraction], edges: [Edge], steps: [Int], from: Int, to: Int) {
  require satisfies(values, edges), 0 <= from < values.size, 0 <= to < values.size
  require is_path(steps, edges, from, to)

  claim values[from].is_at_most(values[to])

  if steps.last() is some(last) {
    paths_never_fall(values, edges, steps[..steps.size - 1], from, edges[last].from)
    order_is_transitive(values[from], values[edges[last].from], values[to])
  }
}

proof fn order_is_transitive(a: Fraction, b: Fraction, c: Fraction) {
  require a.is_at_most(b), b.is_at_most(c)

  claim a.is_at_most(c)
}
