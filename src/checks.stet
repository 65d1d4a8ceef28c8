// Checks of an answer, which run on every call. The searches that find an answer aren't proved, but
// these are, so a bug in a search is a panic and never a wrong answer.

import ./fraction { Fraction }
import ./input { Edge, are_in_range }
import ./rules

pub fn edges_hold(values: [Fraction], edges: [Edge]) -> Bool {
  proved require are_in_range(edges, values.size)

  claim result == rules.satisfies(values, edges)

  edges.all(edge => values[edge.from].compare(values[edge.to]) <= 0)
}
