// Why nodes on a cycle have equal values.

part of rules

// Two nodes that lead to each other have equal values.
pub proof fn cycles_are_level(
  values: [Fraction],
  edges: [Edge],
  a: Int,
  b: Int,
  there: [Int],
  back: [Int],
) {
  require satisfies(values, edges), 0 <= a < values.size, 0 <= b < values.size
  require is_path(there, edges, a, b), is_path(back, edges, b, a)

  claim values[a] == values[b]

  // Each is at most the other, since a path leads each way.
  paths_never_fall(values, edges, there, a, b)
  paths_never_fall(values, edges, back, b, a)
  values[a].equals_by_value(values[b])
}

proof fn paths_never_fall(values: [Fraction], edges: [Edge], path: [Int], from: Int, to: Int) {
  require satisfies(values, edges), 0 <= from < values.size, 0 <= to < values.size
  require is_path(path, edges, from, to)

  claim values[from].is_at_most(values[to])

  if path.last() is some(last) {
    paths_never_fall(values, edges, path[..path.size - 1], from, edges[last].from)
  }
}
