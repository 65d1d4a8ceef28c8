// Slow answers from the textbook formulas, for tiny graphs. They call none of the package's code.

import big
import isotonic { Edge, Fraction, Node }

pub const node_count = 6

pub type Index = Int where 0 <= it < node_count
pub type Pairs = List<(Index, Index)> where it.size <= 10

pub fn edges_of(pairs: Pairs) -> List<Edge> { pairs.map(((from, to)) => Edge { from, to }) }

// Small numbers make ties common, and large ones go past 128 bits.
pub data SmallNode { value: Int where -4 <= it <= 4, weight: Int where 1 <= it <= 3 }
pub data LargeNode { value: Int, weight: Int where it > 0 }

pub fn SmallNode.node(self) -> Node { Node { value: @value, weight: @weight } }
pub fn LargeNode.node(self) -> Node { Node { value: @value, weight: @weight } }

pub data Ratio { top: big.Integer, bottom: big.Integer }

pub fn Ratio.of(fraction: Fraction) -> Ratio {
  Ratio { top: fraction.numerator(), bottom: fraction.denominator() }
}

pub fn Ratio.compare(self, other: Ratio) -> Int {
  @top.mul(other.bottom).compare(other.top.mul(@bottom))
}

// A set of nodes has a bit for each.
fn has_node(set: Int, node: Int) -> Bool { ((set >> node) & 1) == 1 }

// The sets that no edge leaves.
fn upper_sets(edges: [Edge]) -> List<Int> {
  List
    .filled_by(1 << node_count, set => set)
    .filter(set => edges.all(edge => has_node(set, edge.to) or not has_node(set, edge.from)))
}

pub fn mean(nodes: [Node], is_member: fn(Int) -> Bool) -> Ratio {
  var top = big.Integer.from_int(0), bottom = big.Integer.from_int(0)
  for index, node in nodes {
    if not is_member(index) { continue }
    top = top.add(big.Integer.from_int(node.value).mul_int(node.weight))
    bottom = bottom.add_int(node.weight)
  }

  Ratio { top, bottom }
}

// A node's value is the greatest, over the upper sets that have it, of the least mean that's left
// when an upper set that doesn't have it is taken away.
pub fn least_squares_values(nodes: [Node], edges: [Edge]) -> List<Ratio> {
  sets = upper_sets(edges)
  means = List.filled_by(1 << node_count, set => mean(nodes, index => has_node(set, index)))
  List.filled_by(node_count, node => {
    others = sets.filter(set => not has_node(set, node))
    leasts = sets
      .filter(set => has_node(set, node))
      .map(set => extreme(others.map(other => means[set & ~other]), -1))

    extreme(leasts, 1)
  })
}

// Whether edges lead from one node to another, or they're the same node.
pub fn leads_to(edges: [Edge], from: Int, to: Int) -> Bool {
  var is_reached = List.filled_by(node_count, node => node == from)
  for _ in 0..node_count {
    for edge in edges {
      if is_reached[edge.from] { is_reached[edge.to] = true }
    }
  }

  is_reached[to]
}

// A node's weight times its distance from a value.
pub fn change(node: Node, value: Ratio) -> Ratio {
  distance = value.bottom.mul_int(node.value).sub(value.top).abs()
  Ratio { top: distance.mul_int(node.weight), bottom: value.bottom }
}

// The most that any two nodes in the wrong order have to change to meet at their weighted mean.
pub fn least_worst_change(nodes: [Node], edges: [Edge]) -> Ratio {
  var changes = List<Ratio>()
  for from in 0..node_count {
    for to in 0..node_count {
      if nodes[from].value >= nodes[to].value and leads_to(edges, from, to) {
        changes.push(change(nodes[to], mean(nodes, node => node == from or node == to)))
      }
    }
  }

  extreme(changes, 1)
}

// Returns the greatest if the direction is 1, and the least if it's -1.
fn extreme(ratios: [Ratio], direction: Int) -> Ratio {
  var best = 0
  for index, ratio in ratios {
    if ratio.compare(ratios[best]) == direction { best = index }
  }

  ratios[best]
}
