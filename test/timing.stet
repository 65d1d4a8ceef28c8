// A limit on how long a fit may take, for the scripts beside this file.

import isotonic { Edge, Fit, Node }
import tasks
import /tests/shapes { turned_around }

// Each of their fits should take well under a second.
const time_limit = 5s

// Returns the fit by squared error, or none if it took too long or panicked.
pub fn quick_fit(nodes: [Node], edges: [Edge]) -> Fit? {
  limits = tasks.Limits { cpu: :total(time_limit) }
  tasks.isolated(
    limits: limits,
    () => isotonic.least_squares(nodes, edges),
  ) catch tasks.StopReport(report) {
    Log.line("{report}")
    return none
  }
}

// A problem is no harder upside down, but a solver may find it so.
pub fn is_quick_both_ways(nodes: [Node], edges: [Edge]) -> Bool {
  negated = nodes.map(node => Node {
    ..node,
    value: -node.value,
    floor: node.ceiling.map(n => -n),
    ceiling: node.floor.map(n => -n),
  })

  quick_fit(nodes, edges) is not none and quick_fit(negated, turned_around(edges)) is not none
}
