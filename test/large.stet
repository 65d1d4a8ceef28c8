// Fits large graphs of many shapes in both modes, with and without limits, and prints how long each
// took. A wrong answer would fail the package's own checks, and anything quadratic would take
// hours.
//
// To time another size, build this and give it the number of nodes.

import isotonic { Edge, Node, StepProblem }
import random
import /tests/shapes { chain, fence, whole_table }

const default_node_count = 50_000

type Shape = chain | cycle | band | fence | comb | tree | funnel | hub | tangle | grid
type Values = noisy | rising | falling | huge
type Limits = unlimited | costs | ramp | corridor | contracts

fn edges_of(shape: Shape, node_count: Int, edit rng: random.Rng) -> List<Edge> {
  (links, last, middle) = (chain(node_count), node_count - 1, node_count / 2)
  match shape {
    :chain => links
    :cycle => links + [Edge { from: last, to: 0 }]
    :band => edges_into_each(node_count, 3, to => rng.between(max(to - 20, 0), to - 1))
    :fence => fence(node_count)
    :comb => edges_into_each(node_count, 1, to => to - 2 + to % 2)
    :tree => edges_into_each(node_count, 1, to => rng.below(to))
    :funnel => links.map(link => Edge { ..link, to: min(link.to + rng.below(4), last) })
    :hub => links.map(link => {
      if link.to <= middle { Edge { ..link, to: middle } } else { Edge { ..link, from: middle } }
    })
    :tangle => edges_into_each(node_count, 3, to => rng.below(to))
    :grid => whole_table(node_count, node_count.isqrt())
  }
}

// Gives each node but the first this many edges, from the nodes that `pick_from` names.
fn edges_into_each(node_count: Int, count: Int, pick_from: fn(Int) -> Int) -> List<Edge> {
  var edges = List<Edge>()
  for to in 1..node_count {
    for _ in 0..count { edges.push(Edge { from: pick_from(to), to }) }
  }

  edges
}

fn nodes_of(values: Values, node_count: Int, edit rng: random.Rng) -> List<Node> {
  List.filled_by(node_count, index => match values {
    :noisy => Node { value: rng.below(node_count), weight: rng.between(1, 100) }
    :rising => Node { value: index + rng.between(0, node_count / 4), weight: rng.between(1, 100) }
    :falling => Node { value: node_count - index, weight: rng.between(1, 100) }
    :huge => Node {
      value: rng.between(1, Int.max_value()),
      weight: rng.between(1, Int.max_value()),
    }
  })
}

// These limits can always be met, since they're only floors, or lie around levels that satisfy
// every edge.
fn limited(nodes: [Node], edges: [Edge], limits: Limits, edit rng: random.Rng) -> List<Node> {
  top = nodes.map(node => node.value).max() else panic("there's a node")
  slope = (top - top / 3).ceil_div(nodes.size)
  var levels = List.filled_by(nodes.size, index => index * slope)
  for _ in 0..2 {
    for edge in edges { levels[edge.to] = max(levels[edge.to], levels[edge.from]) }
  }

  List.filled_by(nodes.size, index => {
    (node, level) = (nodes[index], levels[index])
    match limits {
      :unlimited => node
      :costs => Node { ..node, floor: node.value - rng.between(0, top / 4) }
      :ramp => Node { ..node, floor: level }
      :corridor => Node {
        ..node,
        floor: level - rng.between(0, top / 4),
        ceiling: level + rng.between(0, top / 4),
      }
      :contracts => if rng.below(100) == 0 {
        Node { ..node, floor: level, ceiling: level }
      } else {
        node
      }
    }
  })
}

fn timed_fits(nodes: [Node], edges: [Edge]) -> Text {
  start = Clock.monotonic()
  block_count = isotonic.least_squares(nodes, edges).blocks.size
  halfway = Clock.monotonic()
  _ = isotonic.least_worst_change(nodes, edges).total_change()
  (first, second) = (halfway - start, Clock.monotonic() - halfway)
  "{block_count} blocks, {first.ms()} ms by squares, {second.ms()} ms by worst change"
}

// Rounding is the same in both modes and much alike on all shapes, so it's timed on one of each.
fn timed_steps(nodes: [Node], edges: [Edge]) -> Text {
  start = Clock.monotonic()
  _ = isotonic.least_worst_change_in_steps(
    nodes,
    edges,
    5,
    :half_even,
  ) catch StepProblem.no_multiple_between(_) {
    return "{(Clock.monotonic() - start).ms()} ms to refuse steps"
  }

  "{(Clock.monotonic() - start).ms()} ms in steps"
}

fn main() {
  node_count = match Env.args() {
    [count] => count.to_int() else panic("the argument is a number of nodes")
    else => default_node_count
  }

  for shape in Shape.all {
    for values in Values.all {
      var rng = random.new(1)
      edges = edges_of(shape, node_count, edit rng)
      nodes = nodes_of(values, node_count, edit rng)

      for limits in Limits.all {
        input = limited(nodes, edges, limits, edit rng)
        var report = timed_fits(input, edges)
        if shape is :tangle { report += ", {timed_steps(input, edges)}" }
        Console.print("{shape} {values} {limits}: {report}")
      }
    }
  }
}
