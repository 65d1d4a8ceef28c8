// Random graphs of the shapes that have to be quick. Each is given as the ends of its edges.

import random
import /src/input { Edge }

// Its edges point either way.
pub fn tree(size: Int, edit rng: random.Rng) -> List<(Int, Int)> {
  List.filled_by(size - 1, at => {
    (node, other) = (at + 1, rng.between(0, at))
    if rng.below(2) == 0 { (node, other) } else { (other, node) }
  })
}

// Its last row may be short.
pub fn whole_table(size: Int, width: Int) -> List<(Int, Int)> {
  var pairs = List<(Int, Int)>()
  for to in 1..size {
    if to % width > 0 { pairs.push((to - 1, to)) }
    if to >= width { pairs.push((to - width, to)) }
  }

  pairs
}

// What lies between two cuts of a table. No row starts or ends to the right of the one before it.
pub fn part_of_table(size: Int, width: Int, edit rng: random.Rng) -> List<(Int, Int)> {
  row_count = size.ceil_div(width)
  starts = List.filled_by(row_count, _ => rng.between(-width, width)).sorted().reversed()
  ends = List.filled_by(row_count, _ => rng.between(0, 2 * width)).sorted().reversed()
  trim = rng.below(width)
  whole_table(size, width).filter(((from, to)) => {
    [from, to].all(node => starts[node / width] <= node % width < ends[node / width] - trim)
  })
}

// The same, with only some of the edges between its lines.
pub fn linked_lines(size: Int, width: Int, edit rng: random.Rng) -> List<(Int, Int)> {
  odds = rng.between(1, 9)
  part_of_table(size, width, edit rng)
    .filter(((from, to)) => to - from == width or rng.below(10) < odds)
}

// Renumbers the nodes, shuffles the edges, and may turn them all around.
pub fn scrambled(size: Int, pairs: [(Int, Int)], edit rng: random.Rng) -> List<Edge> {
  var numbers = List.filled_by(size, node => node)
  rng.shuffle(edit numbers)
  var edges = pairs.map(((from, to)) => Edge { from: numbers[from], to: numbers[to] })
  rng.shuffle(edit edges)
  if rng.below(2) == 0 { edges } else { edges.map(edge => Edge { from: edge.to, to: edge.from }) }
}
