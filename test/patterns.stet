// Fits long, thin graphs whose values follow a pattern, and fails if one takes quadratic time.
// Random values mostly settle with their neighbors, but these have to be balanced from far away.

import isotonic { Edge, Node }
import /tests/shapes { chain, fence, whole_table }
import ./timing { is_quick_both_ways }

const unlimited_count = 80_000

// There are four times as many cases with limits, so they're smaller.
const limited_count = 30_000

type Shape = chain | two_way | fence | ladder | broom | fan
type Pattern = alternating | widening | falling | valley
type Limits = unlimited | ramp | near_values | corridor | fixed_middle

fn edges_of(shape: Shape, node_count: Int) -> List<Edge> {
  links = chain(node_count)
  match shape {
    :chain => links
    :two_way => links.flat_map(link => [link, Edge { from: link.to, to: link.from }])
    :fence => fence(node_count)
    :ladder => whole_table(node_count, 3)
    :broom => links.map(link => Edge { ..link, from: min(link.from, node_count / 2) })
    :fan => links.flat_map(link => [link, Edge { ..link, from: 0 }])
  }
}

fn nodes_of(pattern: Pattern, is_weighted: Bool, node_count: Int) -> List<Node> {
  List.filled_by(node_count, at => {
    value = match pattern {
      :alternating => -(at % 2) * node_count * node_count - at
      :widening => if at % 2 == 0 { at } else { -at }
      :falling => -at
      :valley => (at - node_count / 2).abs()
    }

    Node { value, weight: if is_weighted { at + 1 } else { 1 } }
  })
}

// No floor here is above any ceiling.
fn limited(nodes: [Node], limits: Limits) -> List<Node> {
  node_count = nodes.size
  sorted = nodes.map(node => node.value).sorted()
  List.filled_by(node_count, at => {
    (node, median) = (nodes[at], sorted[node_count / 2])
    match limits {
      :unlimited => node
      :ramp => Node { ..node, floor: sorted[at] }
      :near_values => Node { ..node, floor: node.value - node_count / 8 }
      :corridor => Node { ..node, floor: sorted[at / 2], ceiling: sorted[(node_count + at) / 2] }
      :fixed_middle => if at == node_count / 2 {
        Node { ..node, floor: median, ceiling: median }
      } else {
        node
      }
    }
  })
}

fn main() -> u8 {
  var exit_code: u8 = 0
  for shape in Shape.all {
    for pattern in Pattern.all {
      for is_weighted in [false, true] {
        for limits in Limits.all {
          count = if limits is :unlimited { unlimited_count } else { limited_count }
          (nodes, edges) = (nodes_of(pattern, is_weighted, count), edges_of(shape, count))
          if not is_quick_both_ways(limited(nodes, limits), edges) {
            Console.print("failed: {shape} {pattern} {limits}, weighted: {is_weighted}")
            exit_code = 1
          }
        }
      }
    }
  }

  exit_code
}
