// Fits large tables and chains by squared error, and fails if one is slow or has the wrong answer.

import isotonic { Edge, Fit, Fraction, Node }
import random
import ./timing { quick_fit }

// Lists the edges node by node: the one across its row, and then the one along its column.
fn table_edges(node_count: Int, width: Int) -> List<Edge> {
  var edges = List<Edge>()
  for to in 1..node_count {
    if to % width > 0 { edges.push(Edge { from: to - 1, to }) }
    if to >= width { edges.push(Edge { from: to - width, to }) }
  }

  edges
}

// Each node has an edge from each of the `reach` nodes before it.
fn redundant_chain(node_count: Int, reach: Int) -> List<Edge> {
  var edges = List<Edge>()
  for to in 1..node_count {
    for from in max(to - reach, 0)..to { edges.push(Edge { from, to }) }
  }

  edges
}

fn along_first(edges: [Edge]) -> List<Edge> { edges.sorted_by(edge => edge.from - edge.to) }

fn across_first(edges: [Edge]) -> List<Edge> { edges.sorted_by(edge => edge.to - edge.from) }

fn falling(node_count: Int) -> List<Node> {
  List.filled_by(node_count, at => Node { value: node_count - at + (at * at) % 101 })
}

fn crossing(node_count: Int) -> List<Node> {
  List.filled_by(node_count, at => Node { value: if at % 2 == 0 { node_count - at } else { at } })
}

fn five_waves(node_count: Int) -> List<Node> {
  List.filled_by(node_count, at => Node { value: (at % (node_count / 5) - node_count / 10).abs() })
}

fn fixed(node: Node) -> Node { Node { ..node, floor: node.value, ceiling: node.value } }

// The number of blocks, and the values of the first node and the last.
fn outline(fit: Fit) -> Text {
  "{fit.blocks.size}: {fit.values[0]} to {fit.values[fit.values.size - 1]}"
}

fn fits_with_a_fixed_price(node_count: Int, value: Int, worst: Int, total: Int) -> Bool {
  var nodes = falling(node_count)
  nodes[node_count / 2] = fixed(nodes[node_count / 2])
  fit = quick_fit(nodes, table_edges(node_count, 50)) else return false
  outline(fit) == "1: {value} to {value}"
    and fit.worst_change == Fraction(worst)
    and fit.total_change() == Fraction(total)
}

fn fits_two_lines_in_either_order() -> Bool {
  (nodes, edges) = (five_waves(200_000), table_edges(200_000, 2))
  fit = quick_fit(nodes, along_first(edges)) else return false
  other = quick_fit(nodes, across_first(edges)) else return false
  outline(fit) == "11716: 46865294/5657 to 19999"
    and fit.worst_change == Fraction(66274706, 5657)
    and fit.values == other.values
}

fn fits_five_lines() -> Bool {
  fit = quick_fit(falling(200_000), along_first(table_edges(200_000, 5))) else return false
  outline(fit) == "1: 10005049927/100000 to 10005049927/100000"
}

fn fits_curves_that_cross() -> Bool {
  fit = quick_fit(crossing(200_000), table_edges(200_000, 2)) else return false
  outline(fit) == "58579: 5857941042/70711 to 199999"
    and fit.worst_change == Fraction(8284258958, 70711)
    and fit.total_change() == Fraction(0)
}

fn fits_a_shuffled_chain(seed: u64) -> Bool {
  var edges = redundant_chain(100_000, 8), rng = random.new(seed)
  rng.shuffle(edit edges)
  fit = quick_fit(crossing(100_000), edges) else return false
  outline(fit) == "2: 4999950001/99999 to 99999" and fit.blocks[1].nodes == [99_999]
}

fn main() -> u8 {
  results = [
    ("a fixed price in 8,000 rows", fits_with_a_fixed_price(400_000, 200097, 200090, 18600145)),
    ("a fixed price in 4,000 rows", fits_with_a_fixed_price(200_000, 100100, 100080, 9900146)),
    ("two lines", fits_two_lines_in_either_order()),
    ("five lines", fits_five_lines()),
    ("curves that cross", fits_curves_that_cross()),
    ("a shuffled chain", [u64(1), 2, 3].all(seed => fits_a_shuffled_chain(seed))),
  ]

  var exit_code: u8 = 0
  for (name, has_passed) in results {
    if not has_passed {
      Console.print("failed: {name}")
      exit_code = 1
    }
  }

  exit_code
}
