// Slow answers from the textbook formulas, for tiny graphs. They call none of the package's code.

import big
import isotonic { Edge, Fraction, Node }
import ./shapes { arrows }

// The number of nodes in every graph that's given to a model.
pub const small_count = 6

pub type Index = Int where 0 <= it < small_count
pub type Pairs = List<(Index, Index)> where it.size <= 10

pub fn edges_of(pairs: [(Index, Index)]) -> List<Edge> {
  arrows(pairs.map(pair => (Int(pair.0), Int(pair.1))))
}

// Small numbers make ties common, and large ones go past 128 bits.
pub data SmallNode { value: Int where -4 <= it <= 4, weight: Int where 1 <= it <= 3 }
pub data LargeNode { value: Int, weight: Int where it > 0 }

pub fn SmallNode.node(self) -> Node { Node { value: @value, weight: @weight } }
pub fn LargeNode.node(self) -> Node { Node { value: @value, weight: @weight } }

pub data Ratio { top: big.Integer, bottom: big.Integer }

pub fn Ratio.of(fraction: Fraction) -> Ratio {
  Ratio { top: fraction.numerator(), bottom: fraction.denominator() }
}

pub fn Ratio.compare(self, other: Ratio) -> Int {
  @top.mul(other.bottom).compare(other.top.mul(@bottom))
}

fn Ratio.add(self, other: Ratio) -> Ratio {
  Ratio {
    top: @top.mul(other.bottom).add(other.top.mul(@bottom)),
    bottom: @bottom.mul(other.bottom),
  }
}

// A set of nodes has a bit for each.
pub fn has_node(set: Int, node: Int) -> Bool { ((set >> node) & 1) == 1 }

// The sets that no edge leaves.
fn upper_sets(edges: [Edge]) -> List<Int> {
  List
    .filled_by(1 << small_count, set => set)
    .filter(set => edges.all(edge => has_node(set, edge.to) or not has_node(set, edge.from)))
}

pub fn mean(nodes: [Node], is_member: fn(Int) -> Bool) -> Ratio {
  var top = big.Integer.from_int(0), bottom = big.Integer.from_int(0)
  for index, node in nodes {
    if not is_member(index) { continue }
    top = top.add(big.Integer.from_int(node.value).mul_int(node.weight))
    bottom = bottom.add_int(node.weight)
  }

  Ratio { top, bottom }
}

// A node's value is the greatest, over the upper sets that have it, of the least mean that's left
// when an upper set that doesn't have it is taken away.
pub fn least_squares_values(nodes: [Node], edges: [Edge]) -> List<Ratio> {
  sets = upper_sets(edges)
  means = List.filled_by(1 << small_count, set => mean(nodes, index => has_node(set, index)))
  List.filled_by(small_count, node => {
    others = sets.filter(set => not has_node(set, node))
    leasts = sets
      .filter(set => has_node(set, node))
      .map(set => extreme(others.map(other => means[set & ~other]), -1))

    extreme(leasts, 1)
  })
}

// With limits, this tries every way of pooling the nodes. Each pool takes the nearest value to its
// mean that its limits allow, and the closest fit that breaks no edge or limit wins.
pub fn limited_squares_values(nodes: [Node], edges: [Edge]) -> List<Ratio>? {
  levels = List.filled_by(1 << small_count, set => pool_level(nodes, set))
  var best: (Ratio, List<Ratio>)? = none
  for pools in poolings {
    values = pools.filter_map(set => levels[set])
    if values.size < small_count
        or edges.any(edge => values[edge.from].compare(values[edge.to]) > 0) {
      continue
    }

    error = squared_error(nodes, values)
    if best is some((least, _)) and least.compare(error) <= 0 { continue }
    best = (error, values)
  }

  (try best).1
}

// Every way of pooling the nodes, as the set that each node is in.
const poolings = all_poolings()

fn all_poolings() -> List<List<Int>> {
  var found: List<List<Int>> = [[]]
  for node in 0..small_count {
    found = found.flat_map(pools => Set.of(pools + [0]).keys().map(joined => {
      (pools + [joined]).map(set => if set == joined { set | (1 << node) } else { set })
    }))
  }

  found
}

expect poolings.size == 203

fn pool_level(nodes: [Node], set: Int) -> Ratio? {
  members = all_nodes.filter(node => has_node(set, node))
  floor = members.filter_map(node => nodes[node].floor).max()
  ceiling = members.filter_map(node => nodes[node].ceiling).min()
  if floor is some(low) and ceiling is some(high) and low > high { return none }
  between(mean(nodes, node => has_node(set, node)), floor, ceiling)
}

fn squared_error(nodes: [Node], values: [Ratio]) -> Ratio {
  var total = ratio(0, 1)
  for index, value in values {
    gap = value.top.sub(value.bottom.mul_int(nodes[index].value))
    total =
      total.add(Ratio { top: gap.pow(2).mul_int(nodes[index].weight), bottom: value.bottom.pow(2) })
  }

  total
}

// Whether edges lead from one node to another, or they're the same node.
pub fn leads_to(edges: [Edge], from: Int, to: Int) -> Bool {
  var is_reached = List.filled_by(small_count, node => node == from)
  for _ in 0..small_count {
    for edge in edges {
      if is_reached[edge.from] { is_reached[edge.to] = true }
    }
  }

  is_reached[to]
}

// The fewest edges that lead from one node to another, which it has to reach.
pub fn distance(edges: [Edge], from: Int, to: Int) -> Int {
  var distances = List.filled_by(small_count, node => if node == from { 0 } else { small_count })
  for _ in 0..small_count {
    for edge in edges {
      distances[edge.to] = min(distances[edge.to], distances[edge.from] + 1)
    }
  }

  distances[to]
}

// The floor's node and the ceiling's, for the clash that a failure has to name.
pub fn clash(nodes: [Node], edges: [Edge]) -> (Int, Int)? {
  for to, node in nodes {
    if node.ceiling is some(ceiling)
        and highest_floor(nodes, edges, to) is some(floor)
        and floor > ceiling {
      return (
        try all_nodes.find_where(from => leads_to(edges, from, to) and nodes[from].floor == floor),
        to,
      )
    }
  }

  none
}

fn highest_floor(nodes: [Node], edges: [Edge], to: Int) -> Int? {
  all_nodes
    .filter(from => nodes[from].floor is not none and leads_to(edges, from, to))
    .filter_map(from => nodes[from].floor)
    .max()
}

fn lowest_ceiling(nodes: [Node], edges: [Edge], from: Int) -> Int? {
  all_nodes
    .filter(to => nodes[to].ceiling is not none and leads_to(edges, from, to))
    .filter_map(to => nodes[to].ceiling)
    .min()
}

// The nearest that a node can get to a value, given all the limits that reach it.
pub fn allowed(nodes: [Node], edges: [Edge], node: Int, value: Ratio) -> Ratio {
  between(value, highest_floor(nodes, edges, node), lowest_ceiling(nodes, edges, node))
}

fn between(value: Ratio, floor: Int?, ceiling: Int?) -> Ratio {
  if floor is some(low) and value.compare(ratio(low, 1)) < 0 { return ratio(low, 1) }
  if ceiling is some(high) and value.compare(ratio(high, 1)) > 0 { return ratio(high, 1) }
  value
}

// A node's weight times its distance from a value.
pub fn change(node: Node, value: Ratio) -> Ratio {
  distance = value.bottom.mul_int(node.value).sub(value.top).abs()
  Ratio { top: distance.mul_int(node.weight), bottom: value.bottom }
}

// The new weighted total minus the old.
pub fn total_change(nodes: [Node], values: [Fraction]) -> Ratio {
  var total = ratio(0, 1)
  for index, node in nodes {
    value = Ratio.of(values[index])
    gain = value.top.sub(value.bottom.mul_int(node.value)).mul_int(node.weight)
    total = total.add(Ratio { ..value, top: gain })
  }

  total
}

// The most that any two nodes in the wrong order have to change to meet at their weighted mean, or
// that any one has to change to get within the limits that reach it.
pub fn least_worst_change(nodes: [Node], edges: [Edge]) -> Ratio {
  forced = all_nodes.map(
    node => change(nodes[node], allowed(nodes, edges, node, ratio(nodes[node].value, 1)))
  )
  extreme(forced + [costliest(nodes, conflicts(nodes, edges))], 1)
}

// Two nodes in the wrong order, and the set of all the nodes on the paths between them.
data Conflict { from: Int, to: Int, on_paths: Int }

const all_nodes: List<Int> = List.filled_by(small_count, node => node)

fn conflicts(nodes: [Node], edges: [Edge]) -> List<Conflict> {
  var found = List<Conflict>()
  for from in all_nodes {
    for to in all_nodes {
      if nodes[from].value > nodes[to].value and leads_to(edges, from, to) {
        between = all_nodes.filter(via => leads_to(edges, from, via) and leads_to(edges, via, to))
        found.push(Conflict { from, to, on_paths: between.sum(via => 1 << via) })
      }
    }
  }

  found
}

fn costliest(nodes: [Node], among: [Conflict]) -> Ratio {
  costs = among.map(conflict => {
    change(nodes[conflict.to], mean(nodes, node => node == conflict.from or node == conflict.to))
  })

  extreme(costs + [ratio(0, 1)], 1)
}

// The one fit that NOTES.md picks from those with the least worst change.
pub fn worst_change_values(nodes: [Node], edges: [Edge]) -> List<Ratio> {
  halfway = halfway_values(nodes, edges)
  draft = all_nodes.map(node => allowed(nodes, edges, node, halfway[node]))
  moved_back(nodes, edges, moved_back(nodes, edges, draft, -1), 1)
}

// Puts back each node whose own value lies in this direction, downward for -1 and upward for 1, and
// then lets the limits and edges that this breaks undo as much of it as they need to.
fn moved_back(nodes: [Node], edges: [Edge], draft: [Ratio], direction: Int) -> List<Ratio> {
  var values = all_nodes.map(node => {
    back = extreme([draft[node], ratio(nodes[node].value, 1)], direction)
    between(back, nodes[node].floor, nodes[node].ceiling)
  })

  while edges.first_where(edge => values[edge.from].compare(values[edge.to]) > 0) is some(broken) {
    (mover, holder) = if direction < 0 {
      (broken.to, broken.from)
    } else {
      (broken.from, broken.to)
    }

    values[mover] = values[holder]
  }

  values
}

fn halfway_values(nodes: [Node], edges: [Edge]) -> List<Ratio> {
  all_conflicts = conflicts(nodes, edges)
  all_nodes.map(node => {
    limit = costliest(nodes, settled_with(node, all_conflicts))
    before = all_nodes.filter(other => leads_to(edges, other, node)).map(other => nodes[other])
    after = all_nodes.filter(other => leads_to(edges, node, other)).map(other => nodes[other])
    greatest = before.map(other => other.value).max() else panic("a node leads to itself")
    least = after.map(other => other.value).min() else panic("a node leads to itself")
    halfway = Ratio { ..ratio(0, 2), top: big.Integer.from_int(greatest).add_int(least) }

    // The nodes before it can only come down so far, and those after it can only go up so far.
    lowest = extreme(before.map(other => moved(other, limit, -1)), 1)
    highest = extreme(after.map(other => moved(other, limit, 1)), -1)
    extreme([lowest, extreme([halfway, highest], -1)], 1)
  })
}

// The conflicts that have the node on their paths, and all that share a node with those, and so on.
fn settled_with(node: Int, all_conflicts: [Conflict]) -> List<Conflict> {
  var group = 1 << node
  for _ in 0..small_count {
    for conflict in all_conflicts {
      if (conflict.on_paths & group) != 0 { group |= conflict.on_paths }
    }
  }

  all_conflicts.filter(conflict => (conflict.on_paths & group) != 0)
}

// Where a node is after a change of this size, downward for -1 and upward for 1.
fn moved(node: Node, size: Ratio, direction: Int) -> Ratio {
  bottom = size.bottom.mul_int(node.weight)
  Ratio { top: bottom.mul_int(node.value).add(size.top.mul_int(direction)), bottom }
}

fn ratio(top: Int, bottom: Int) -> Ratio {
  Ratio { top: big.Integer.from_int(top), bottom: big.Integer.from_int(bottom) }
}

// Returns the greatest if the direction is 1, and the least if it's -1.
fn extreme(ratios: [Ratio], direction: Int) -> Ratio {
  var best = 0
  for index, ratio in ratios {
    if ratio.compare(ratios[best]) == direction { best = index }
  }

  ratios[best]
}

// The multiples just below and just above a value, which are the same if it's a multiple itself.
fn multiples_around(value: Ratio, step: Int) -> (Int, Int) {
  var below = 0
  while ratio(below, 1).compare(value) > 0 { below -= step }
  while ratio(below + step, 1).compare(value) <= 0 { below += step }
  (below, if ratio(below, 1).compare(value) == 0 { below } else { below + step })
}

fn rounded(value: Ratio, step: Int, rounding: Round) -> Int {
  (below, above) = multiples_around(value, step)
  (inward, outward) = if below < 0 { (above, below) } else { (below, above) }
  from_middle = value.compare(ratio(below + above, 2))
  match rounding {
    :floor => below
    :ceiling => above
    :down => inward
    :up => outward
    :half_up | :half_down | :half_even if from_middle != 0 => if from_middle < 0 {
      below
    } else {
      above
    }
    :half_up => outward
    :half_down => inward
    :half_even => if below / step % 2 == 0 { below } else { above }
  }
}

pub fn satisfy_edges_and_limits(values: [Int], nodes: [Node], edges: [Edge]) -> Bool {
  for at, value in values {
    if value < (nodes[at].floor else value) or value > (nodes[at].ceiling else value) {
      return false
    }
  }

  edges.all(edge => values[edge.from] <= values[edge.to])
}

// This tries both multiples around each of these small values. Of the lists that break no edge or
// limit, the one with the fewest values that aren't rounded as asked wins.
pub fn in_steps(
  values: [Fraction],
  nodes: [Node],
  edges: [Edge],
  step: Int,
  rounding: Round,
) -> List<Int>? {
  around = values.map(value => multiples_around(Ratio.of(value), step))
  asked = values.map(value => rounded(Ratio.of(value), step, rounding))
  lists = List.filled_by(1 << small_count, set => {
    all_nodes.map(node => if has_node(set, node) { around[node].1 } else { around[node].0 })
  })

  lists
    .filter(list => satisfy_edges_and_limits(list, nodes, edges))
    .min_by(list => all_nodes.count(node => list[node] != asked[node]))
}
