// Fits large tables and chains by squared error, and fails if one is slow or has the wrong answer.
// Some have known answers. The rest are drawn at random, and rely on the package's own checks.

import isotonic { Edge, Fit, Fraction, Node }
import random
import /tests/shapes { whole_table }
import ./timing { is_quick_both_ways, quick_fit }

const drawn_node_count = 100_000

// The last two make a few long rows, which is a narrow table that's numbered line by line.
const widths = [2, 3, 5, 10, 30, 50, 300, 20_000, 50_000]

// How far back a chain's redundant edges go.
const reaches = [2, 8]

type Curves = falling | crossing | every_third | waves | walk | own_walks | own_slopes
type Limit = unlimited | floor | ceiling | fixed
type Order = node_by_node | backward | along_first | across_first | shuffled

// Each node has an edge from each of the `reach` nodes before it.
fn redundant_chain(node_count: Int, reach: Int) -> List<Edge> {
  var edges = List<Edge>()
  for to in 1..node_count {
    for from in max(to - reach, 0)..to { edges.push(Edge { from, to }) }
  }

  edges
}

fn along_first(edges: [Edge]) -> List<Edge> { edges.sorted_by(edge => edge.from - edge.to) }

fn across_first(edges: [Edge]) -> List<Edge> { edges.sorted_by(edge => edge.to - edge.from) }

fn falling(node_count: Int) -> List<Node> {
  List.filled_by(node_count, at => Node { value: node_count - at + (at * at) % 101 })
}

fn crossing(node_count: Int) -> List<Node> {
  List.filled_by(node_count, at => Node { value: if at % 2 == 0 { node_count - at } else { at } })
}

fn five_waves(node_count: Int) -> List<Node> {
  List.filled_by(node_count, at => Node { value: (at % (node_count / 5) - node_count / 10).abs() })
}

fn fixed(node: Node) -> Node { Node { ..node, floor: node.value, ceiling: node.value } }

// The number of blocks, and the values of the first node and the last.
fn outline(fit: Fit) -> Text {
  "{fit.blocks.size}: {fit.values[0]} to {fit.values[fit.values.size - 1]}"
}

fn fits_with_a_fixed_price(node_count: Int, value: Int, worst: Int, total: Int) -> Bool {
  var nodes = falling(node_count)
  nodes[node_count / 2] = fixed(nodes[node_count / 2])
  fit = quick_fit(nodes, whole_table(node_count, 50)) else return false
  outline(fit) == "1: {value} to {value}"
    and fit.worst_change == Fraction(worst)
    and fit.total_change() == Fraction(total)
}

fn fits_two_lines_in_either_order() -> Bool {
  (nodes, edges) = (five_waves(200_000), whole_table(200_000, 2))
  fit = quick_fit(nodes, along_first(edges)) else return false
  other = quick_fit(nodes, across_first(edges)) else return false
  outline(fit) == "11716: 46865294/5657 to 19999"
    and fit.worst_change == Fraction(66274706, 5657)
    and fit.values == other.values
}

fn fits_five_lines() -> Bool {
  fit = quick_fit(falling(200_000), along_first(whole_table(200_000, 5))) else return false
  outline(fit) == "1: 10005049927/100000 to 10005049927/100000"
}

fn fits_curves_that_cross() -> Bool {
  fit = quick_fit(crossing(200_000), whole_table(200_000, 2)) else return false
  outline(fit) == "58579: 5857941042/70711 to 199999"
    and fit.worst_change == Fraction(8284258958, 70711)
    and fit.total_change() == Fraction(0)
}

fn fits_lines_with_missing_links() -> Bool {
  edges = whole_table(100_000, 3).filter(edge => edge.to - edge.from == 3 or edge.to % 7 > 0)
  is_quick_both_ways(five_waves(100_000), along_first(edges))
}

fn fits_a_shuffled_chain(seed: u64) -> Bool {
  var edges = redundant_chain(100_000, 8), rng = random.new(seed)
  rng.shuffle(edit edges)
  fit = quick_fit(crossing(100_000), edges) else return false
  outline(fit) == "2: 4999950001/99999 to 99999" and fit.blocks[1].nodes == [99_999]
}

// Nodes that are `width` apart are on the same line.
fn drawn_values(curves: Curves, width: Int, edit rng: random.Rng) -> List<Int> {
  count = drawn_node_count
  ends = List.filled_by(width, _ => (rng.below(count), rng.below(count)))
  var values = List<Int>()
  for at in 0..count {
    (first, last) = ends[at % width]
    value = match curves {
      :falling => count - at
      :crossing => if at % 2 == 0 { count - at } else { at }
      :every_third => if at % 3 == 0 { at } else { count - at }
      :waves => (at % (count / 5) - count / 10).abs()
      :walk => if at == 0 { 0 } else { values[at - 1] + rng.between(-100, 100) }
      :own_walks => if at < width { 0 } else { values[at - width] + rng.between(-100, 100) }
      :own_slopes => first + (last - first) * at / count
    }

    values.push(value)
  }

  values
}

// Adds noise to the values, or perhaps none, and may give one node a limit at its own value.
fn drawn_nodes(values: [Int], edit rng: random.Rng) -> List<Node> {
  noise = [0, 100, 10_000][rng.below(3)]
  var nodes = values.map(value => Node { value: value + rng.between(0, noise) })
  at = if rng.below(2) == 0 { nodes.size / 2 } else { rng.below(nodes.size) }
  node = nodes[at]
  nodes[at] = match Limit.all[rng.below(Limit.all.size)] {
    :unlimited => node
    :floor => Node { ..node, floor: node.value }
    :ceiling => Node { ..node, ceiling: node.value }
    :fixed => fixed(node)
  }

  nodes
}

fn in_drawn_order(take edges: List<Edge>, edit rng: random.Rng) -> List<Edge> {
  match Order.all[rng.below(Order.all.size)] {
    :node_by_node => {}
    :backward => edges.reverse()
    :along_first => edges = along_first(edges)
    :across_first => edges = across_first(edges)
    :shuffled => rng.shuffle(edit edges)
  }

  edges
}

fn fits_a_drawn_case(edges: [Edge], width: Int, curves: Curves, edit rng: random.Rng) -> Bool {
  values = drawn_values(curves, width, edit rng)
  nodes = drawn_nodes(values, edit rng)
  is_quick_both_ways(nodes, in_drawn_order(edges, edit rng))
}

fn main() -> u8 {
  var results: List<(Text, Bool)> = [
    ("a fixed price in 8,000 rows", fits_with_a_fixed_price(400_000, 200097, 200090, 18600145)),
    ("a fixed price in 4,000 rows", fits_with_a_fixed_price(200_000, 100100, 100080, 9900146)),
    ("two lines", fits_two_lines_in_either_order()),
    ("five lines", fits_five_lines()),
    ("curves that cross", fits_curves_that_cross()),
    ("lines with missing links", fits_lines_with_missing_links()),
    ("a shuffled chain", [u64(1), 2, 3].all(seed => fits_a_shuffled_chain(seed))),
  ]

  var rng = random.new(1)
  for curves in Curves.all {
    for width in widths {
      edges = whole_table(drawn_node_count, width)
      results.push(("{curves}, width {width}", fits_a_drawn_case(edges, width, curves, edit rng)))
    }

    for reach in reaches {
      edges = redundant_chain(drawn_node_count, reach)
      results.push(("{curves}, reach {reach}", fits_a_drawn_case(edges, reach, curves, edit rng)))
    }
  }

  var exit_code: u8 = 0
  for (name, has_passed) in results {
    if not has_passed {
      Console.print("failed: {name}")
      exit_code = 1
    }
  }

  exit_code
}
