// The edges of the graphs that tests use. This is a plain module, so that the scripts in test/ can
// import it too.

import isotonic { Edge }
import random

pub fn arrows(pairs: [(Int, Int)]) -> List<Edge> { pairs.map(((from, to)) => Edge { from, to }) }

pub fn turned_around(edges: [Edge]) -> List<Edge> {
  edges.map(edge => Edge { from: edge.to, to: edge.from })
}

pub fn chain(node_count: Int) -> List<Edge> {
  List.filled_by(node_count - 1, from => Edge { from, to: from + 1 })
}

// A chain whose edges point forward and back by turns.
pub fn fence(node_count: Int) -> List<Edge> {
  chain(node_count)
    .map(edge => if edge.to % 2 == 1 { edge } else { Edge { from: edge.to, to: edge.from } })
}

// Its edges point either way.
pub fn tree(node_count: Int, edit rng: random.Rng) -> List<Edge> {
  arrows(List.filled_by(node_count - 1, at => {
    (node, other) = (at + 1, rng.between(0, at))
    if rng.below(2) == 0 { (node, other) } else { (other, node) }
  }))
}

// Lists the edges node by node: the one across its row, and then the one along its column. The last
// row may be short.
pub fn whole_table(node_count: Int, width: Int) -> List<Edge> {
  var edges = List<Edge>()
  for to in 1..node_count {
    if to % width > 0 { edges.push(Edge { from: to - 1, to }) }
    if to >= width { edges.push(Edge { from: to - width, to }) }
  }

  edges
}

// What lies between two cuts of a table. No row starts or ends to the right of the one before it.
pub fn part_of_table(node_count: Int, width: Int, edit rng: random.Rng) -> List<Edge> {
  row_count = node_count.ceil_div(width)
  starts = List.filled_by(row_count, _ => rng.between(-width, width)).sorted().reversed()
  ends = List.filled_by(row_count, _ => rng.between(0, 2 * width)).sorted().reversed()
  trim = rng.below(width)
  whole_table(node_count, width).filter(edge => {
    [edge.from, edge.to].all(
      node => starts[node / width] <= node % width < ends[node / width] - trim
    )
  })
}

// The same, with only some of the edges between its lines.
pub fn linked_lines(node_count: Int, width: Int, edit rng: random.Rng) -> List<Edge> {
  odds = rng.between(1, 9)
  part_of_table(node_count, width, edit rng)
    .filter(edge => edge.to - edge.from == width or rng.below(10) < odds)
}

// Most edges go a little way forward. The few that go back make cycles.
pub fn random_edges(node_count: Int, most_per_node: Int, edit rng: random.Rng) -> List<Edge> {
  List.filled_by(rng.below(most_per_node * node_count), _ => {
    from = rng.below(node_count)
    Edge { from, to: rng.between(max(from - 1, 0), min(from + 9, node_count - 1)) }
  })
}

// Renumbers the nodes, shuffles the edges, and may turn them all around.
pub fn scrambled(node_count: Int, edges: [Edge], edit rng: random.Rng) -> List<Edge> {
  var numbers = List.filled_by(node_count, node => node)
  rng.shuffle(edit numbers)
  var renumbered = edges.map(edge => Edge { from: numbers[edge.from], to: numbers[edge.to] })
  rng.shuffle(edit renumbered)
  if rng.below(2) == 0 { renumbered } else { turned_around(renumbered) }
}
