// Fits long, thin graphs whose values follow a pattern, and fails if one takes quadratic time.
// Random values mostly settle with their neighbors, but these have to be balanced from far away.

import isotonic { Edge, Node }
import tasks

const node_count = 80_000

// This is over ten times what any of them should take.
const time_limit = 5s

fn is_quick(nodes: [Node], edges: [Edge]) -> Bool {
  limits = tasks.Limits { cpu: :total(time_limit) }
  _ = tasks.isolated(
    limits: limits,
    () => isotonic.least_squares(nodes, edges).blocks.size,
  ) catch tasks.StopReport(report) {
    Log.line("{report}")
    return false
  }

  true
}

fn main() -> u8 {
  edges = List.filled_by(node_count - 1, to => Edge { from: to + 1, to })
  nodes =
    List.filled_by(node_count, at => { Node { value: at % 2 * node_count * node_count + at } })

  if is_quick(nodes, edges) { 0 } else { 1 }
}
