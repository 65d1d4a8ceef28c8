// What a right answer is, in the terms that the claims use. None of this is ever run.

part proofs/limits, proofs/total, proofs/unchanged

import ./fit { Block, Fit }
import ./fraction { Fraction }
import ./input { Clash, Edge, Node, are_in_range }
import ./part { Sides }

pub spec fn satisfies(values: [Fraction], edges: [Edge]) -> Bool {
  are_in_range(edges, values.size)
    and every edge in edges { values[edge.from].is_at_most(values[edge.to]) }
}

// Any other values for the nodes. They're fractions of any size, written over one denominator, so
// that a node's value is units[node] / scale.
pub spec data Rival { units: List<Int>, scale: Int }

pub spec fn Rival.is_allowed(self, node_count: Int, edges: [Edge]) -> Bool {
  @scale > 0
    and @units.size == node_count
    and are_in_range(edges, node_count)
    and every edge in edges { @units[edge.from] <= @units[edge.to] }
}

// Whether a node's own limits allow the value top / bottom.
pub spec fn allows(node: Node, top: Int, bottom: Int) -> Bool {
  (if node.floor is some(floor) { floor * bottom <= top } else { true })
    and (if node.ceiling is some(ceiling) { top <= ceiling * bottom } else { true })
}

pub spec fn meets_limits(values: [Fraction], nodes: [Node]) -> Bool {
  values.size == nodes.size and every index, value in values {
    allows(nodes[index], value.top.exact(), value.bottom.exact())
  }
}

pub spec fn Rival.meets_limits(self, nodes: [Node]) -> Bool {
  @units.size == nodes.size and every index, node in nodes { allows(node, @units[index], @scale) }
}

pub spec fn Rival.is_feasible(self, nodes: [Node], edges: [Edge]) -> Bool {
  @is_allowed(nodes.size, edges) and @meets_limits(nodes)
}

pub spec fn can_be_met(nodes: [Node], edges: [Edge]) -> Bool {
  any rival: Rival { rival.is_feasible(nodes, edges) }
}

pub spec fn has_no_limits(nodes: [Node]) -> Bool {
  every node in nodes { node.floor is none and node.ceiling is none }
}

// Whether `tight` has the same values and weights, and its limits rule out nothing more.
pub spec fn is_tightening(tight: [Node], nodes: [Node], edges: [Edge]) -> Bool {
  tight.size == nodes.size
    and (every at, node in nodes {
      tight[at].value == node.value and tight[at].weight == node.weight
    })
    and every rival: Rival {
      if rival.is_feasible(nodes, edges) { rival.meets_limits(tight) }
    }
}

pub spec fn is_common_denominator(scale: Int, values: [Fraction]) -> Bool {
  scale > 0 and every value in values { scale % value.bottom.exact() == 0 }
}

// The numerators of the values when they're written over a common denominator.
pub spec fn numerators(values: [Fraction], scale: Int) -> [Int] {
  values.map(value => value.top.exact() * (scale / value.bottom.exact()))
}

// The squared error of the values units[node] / scale, times the square of scale.
pub spec fn squared_error(nodes: [Node], units: [Int], scale: Int) -> Int {
  require units.size == nodes.size

  range_list(0, nodes.size).sum(index => squared_change(nodes[index], units[index], scale))
}

pub spec fn squared_change(node: Node, top: Int, bottom: Int) -> Int {
  node.weight * (top - node.value * bottom) * (top - node.value * bottom)
}

// Whether no values that satisfy the edges and limits have a smaller squared error. Asking for a
// common denominator leaves no rival out, since any rival can be rewritten over one.
pub spec fn is_closest(values: [Fraction], nodes: [Node], edges: [Edge]) -> Bool {
  values.size == nodes.size and every rival: Rival {
    if rival.is_feasible(nodes, edges) and is_common_denominator(rival.scale, values) {
      squared_error(nodes, numerators(values, rival.scale), rival.scale)
        <= squared_error(nodes, rival.units, rival.scale)
    }
  }
}

// Whether the blocks are just the pools of nodes that have equal values and are joined by edges.
pub spec fn has_right_blocks(fit: Fit, edges: [Edge]) -> Bool {
  fit.block_of.size == fit.values.size
    and are_in_range(edges, fit.values.size)
    and lists_each_node_once(fit.blocks, fit.block_of)
    and (every node, value in fit.values { fit.blocks[fit.block_of[node]].value == value })
    and (every edge in edges {
      (fit.block_of[edge.from] == fit.block_of[edge.to])
        == (fit.values[edge.from] == fit.values[edge.to])
    })
    and lists_inner_edges(fit.blocks, fit.block_of, edges)
    and are_joined(fit.block_of, edges)
}

// Whether each node is listed by the block that `block_of` names, and by no other. No block is
// empty, its nodes ascend, and the blocks are in the order of their first nodes.
pub spec fn lists_each_node_once(blocks: [Block], block_of: [Int]) -> Bool {
  (every number in block_of { 0 <= number < blocks.size })
    and (every number, block in blocks {
      block.nodes.size > 0
        and block.nodes == range_list(0, block_of.size).filter(node => block_of[node] == number)
    })
    and every number in 1..blocks.size { blocks[number - 1].nodes[0] < blocks[number].nodes[0] }
}

// Whether each block lists just the edges that have both ends in it, in ascending order.
pub spec fn lists_inner_edges(blocks: [Block], block_of: [Int], edges: [Edge]) -> Bool {
  are_in_range(edges, block_of.size) and every number, block in blocks {
    block.edges == range_list(0, edges.size).filter(at => {
      block_of[edges[at].from] == number and block_of[edges[at].to] == number
    })
  }
}

// Whether no block can be divided in two without cutting an edge that's inside a block.
pub spec fn are_joined(block_of: [Int], edges: [Edge]) -> Bool {
  are_in_range(edges, block_of.size) and every sides: Sides {
    if sides.is_left.size == block_of.size
        and (every edge in edges {
          if block_of[edge.from] == block_of[edge.to] {
            sides.is_left[edge.from] == sides.is_left[edge.to]
          }
        }) {
      sides.divides_none(block_of)
    }
  }
}

// Whether a block's nodes all have its value, and that's the weighted mean of their old ones.
pub spec fn takes_its_mean(block: Block, values: [Fraction], nodes: [Node]) -> Bool {
  values.size == nodes.size
    and block.nodes.size > 0
    and (every id in block.nodes { 0 <= id < nodes.size and values[id] == block.value })
    and block.value.top.exact() * block.nodes.sum(id => nodes[id].weight)
      == block.value.bottom.exact() * block.nodes.sum(id => nodes[id].weight * nodes[id].value)
}

pub spec fn all_take_their_means(fit: Fit, nodes: [Node]) -> Bool {
  every block in fit.blocks { takes_its_mean(block, fit.values, nodes) }
}

// How much the weighted total of these nodes rises if they all take a value, times its denominator.
pub spec fn gain(value: Fraction, ids: [Int], nodes: [Node]) -> Int {
  require every id in ids { 0 <= id < nodes.size }

  value.top.exact() * ids.sum(id => nodes[id].weight)
    - value.bottom.exact() * ids.sum(id => nodes[id].weight * nodes[id].value)
}

pub spec fn is_block_change(amount: Fraction, block: Block, nodes: [Node]) -> Bool {
  (every id in block.nodes { 0 <= id < nodes.size })
    and amount.top.exact() * block.value.bottom.exact()
      == gain(block.value, block.nodes, nodes) * amount.bottom.exact()
}

pub spec fn has_right_block_changes(fit: Fit, nodes: [Node]) -> Bool {
  fit.block_changes.size == fit.blocks.size
    and every at, block in fit.blocks { is_block_change(fit.block_changes[at], block, nodes) }
}

pub spec fn lists_nodes_at_limits(blocks: [Block], nodes: [Node]) -> Bool {
  every block in blocks {
    (every id in block.nodes { 0 <= id < nodes.size })
      and block.at_floor == block.nodes.filter(id => is_at(block.value, nodes[id].floor))
      and block.at_ceiling == block.nodes.filter(id => is_at(block.value, nodes[id].ceiling))
  }
}

pub spec fn is_at(value: Fraction, limit: Int?) -> Bool {
  limit is some(n) and value.top.exact() == n * value.bottom.exact()
}

// Whether a block's nodes all have its value, and that's either above their weighted mean and at
// one of their floors, or below it and at one of their ceilings.
pub spec fn is_kept_from_its_mean(block: Block, values: [Fraction], nodes: [Node]) -> Bool {
  if values.size != nodes.size
      or not (every id in block.nodes { 0 <= id < nodes.size and values[id] == block.value }) {
    return false
  }

  excess = gain(block.value, block.nodes, nodes)
  (excess > 0 and (any id in block.nodes { is_at(block.value, nodes[id].floor) }))
    or (excess < 0 and any id in block.nodes { is_at(block.value, nodes[id].ceiling) })
}

pub spec fn is_nearest_its_mean(block: Block, values: [Fraction], nodes: [Node]) -> Bool {
  takes_its_mean(block, values, nodes) or is_kept_from_its_mean(block, values, nodes)
}

// The weighted total of the values units[node] / scale, times scale.
pub spec fn total(nodes: [Node], units: [Int]) -> Int {
  require units.size == nodes.size

  range_list(0, nodes.size).sum(index => nodes[index].weight * units[index])
}

// This is a spec type so that `every` isn't limited to 64 bits.
pub spec data Denominator { scale: Int }

pub spec fn keeps_total(values: [Fraction], nodes: [Node]) -> Bool {
  values.size == nodes.size and every common: Denominator {
    if is_common_denominator(common.scale, values) {
      total(nodes, numerators(values, common.scale))
        == nodes.sum(node => node.weight * node.value) * common.scale
    }
  }
}

// A node's weight times its distance from top / bottom, times bottom.
pub spec fn change(node: Node, top: Int, bottom: Int) -> Int {
  node.weight * max(top - node.value * bottom, node.value * bottom - top)
}

pub spec fn no_change_exceeds(limit: Fraction, nodes: [Node], values: [Fraction]) -> Bool {
  values.size == nodes.size and every index, value in values {
    change(nodes[index], value.top.exact(), value.bottom.exact()) * limit.bottom.exact()
      <= limit.top.exact() * value.bottom.exact()
  }
}

// Whether this is the greatest of the nodes' changes, or 0 if there are no nodes.
pub spec fn is_worst_change(worst: Fraction, nodes: [Node], values: [Fraction]) -> Bool {
  no_change_exceeds(worst, nodes, values)
    and (worst.top.exact() == 0 or any index, value in values {
      change(nodes[index], value.top.exact(), value.bottom.exact()) * worst.bottom.exact()
        == worst.top.exact() * value.bottom.exact()
    })
}

pub spec fn Rival.changes_less_than(self, limit: Fraction, nodes: [Node]) -> Bool {
  limit.top.exact() > 0 and @units.size == nodes.size and every index, node in nodes {
    change(node, @units[index], @scale) * limit.bottom.exact() < limit.top.exact() * @scale
  }
}

// Whether all values that satisfy the edges and limits have a worst change of at least this much.
pub spec fn is_unavoidable(worst: Fraction, nodes: [Node], edges: [Edge]) -> Bool {
  every rival: Rival {
    if rival.is_feasible(nodes, edges) { not rival.changes_less_than(worst, nodes) }
  }
}

// Whether the caller's own values satisfy every edge and limit.
pub spec fn is_in_order(nodes: [Node], edges: [Edge]) -> Bool {
  are_in_range(edges, nodes.size)
    and (every node in nodes { allows(node, node.value, 1) })
    and every edge in edges { nodes[edge.from].value <= nodes[edge.to].value }
}

pub spec fn is_unchanged(values: [Fraction], nodes: [Node]) -> Bool {
  values.size == nodes.size and every index, value in values {
    value.top.exact() == nodes[index].value * value.bottom.exact()
  }
}

// Whether the edges with these indexes lead from one node to another, one after the other.
pub spec fn is_path(steps: [Int], edges: [Edge], from: Int, to: Int) -> Bool {
  last = steps.last() else return from == to
  0 <= last < edges.size
    and edges[last].to == to
    and is_path(steps[..steps.size - 1], edges, from, edges[last].from)
}

// Whether the two nodes have the limits that a clash names, and its path leads from the higher to
// the lower.
pub spec fn is_real(clash: Clash, nodes: [Node], edges: [Edge]) -> Bool {
  0 <= clash.floor_node < nodes.size
    and 0 <= clash.ceiling_node < nodes.size
    and nodes[clash.floor_node].floor == clash.floor
    and nodes[clash.ceiling_node].ceiling == clash.ceiling
    and clash.floor > clash.ceiling
    and is_path(clash.path, edges, clash.floor_node, clash.ceiling_node)
}

// Whether each number is a multiple of the step, and is less than one step from its exact value.
pub spec fn are_near_multiples(multiples: [Int], values: [Fraction], step: Int) -> Bool {
  step > 0 and multiples.size == values.size and every at, value in values {
    multiples[at] % step == 0
      and (multiples[at] - step) * value.bottom.exact() < value.top.exact()
      and value.top.exact() < (multiples[at] + step) * value.bottom.exact()
  }
}

// Whether these are multiples of the step, of any size, that satisfy every edge and limit.
pub spec fn Rival.is_feasible_in_steps(self, nodes: [Node], edges: [Edge], step: Int) -> Bool {
  step > 0
    and @scale == 1
    and @is_feasible(nodes, edges)
    and every unit in @units { unit % step == 0 }
}

pub spec fn are_rounded(multiples: [Int], values: [Fraction], step: Int, rounding: Round) -> Bool {
  multiples.size == values.size
    and every at, value in values { value.rounds_to(multiples[at], step, rounding) }
}

// Whether each value is rounded as asked, unless no multiples that satisfy the edges and limits
// give its node that value.
pub spec fn are_rounded_where_allowed(
  multiples: [Int],
  values: [Fraction],
  nodes: [Node],
  edges: [Edge],
  step: Int,
  rounding: Round,
) -> Bool {
  multiples.size == values.size == nodes.size and every rival: Rival {
    if rival.is_feasible_in_steps(nodes, edges, step) {
      every at, value in values {
        if value.rounds_to(rival.units[at], step, rounding) { multiples[at] == rival.units[at] }
      }
    }
  }
}

pub spec fn all_round_in_range(values: [Fraction], step: Int, rounding: Round) -> Bool {
  step > 0 and every value in values { value.rounds_in_range(step, rounding) }
}

// Whether no multiples that satisfy the edges and limits give this node a value that fits in an
// Int.
pub spec fn is_forced_out_of_range(at: Int, nodes: [Node], edges: [Edge], step: Int) -> Bool {
  0 <= at < nodes.size and every rival: Rival {
    if rival.is_feasible_in_steps(nodes, edges, step) {
      not (Int.min_value() <= rival.units[at] <= Int.max_value())
    }
  }
}

// Whether the two nodes have the limits that a clash names, its path leads from the floor to the
// ceiling, and no multiple of the step is within both.
pub spec fn is_real_in_steps(clash: Clash, nodes: [Node], edges: [Edge], step: Int) -> Bool {
  step > 0
    and 0 <= clash.floor_node < nodes.size
    and 0 <= clash.ceiling_node < nodes.size
    and nodes[clash.floor_node].floor == clash.floor
    and nodes[clash.ceiling_node].ceiling == clash.ceiling
    and (every n: Int {
      if clash.floor <= n <= clash.ceiling { n % step != 0 }
    })
    and is_path(clash.path, edges, clash.floor_node, clash.ceiling_node)
}

pub spec fn can_be_met_in_steps(nodes: [Node], edges: [Edge], step: Int) -> Bool {
  any rival: Rival { rival.is_feasible_in_steps(nodes, edges, step) }
}

// No node is left out of the blocks, or listed twice.
pub proof fn each_node_is_in_one_block(blocks: [Block], block_of: [Int], node: Int, number: Int) {
  require lists_each_node_once(blocks, block_of)
  require 0 <= node < block_of.size, 0 <= number < blocks.size

  claim 0 <= block_of[node] < blocks.size
  claim blocks[number].nodes.count_of(node) == if number == block_of[node] { 1 } else { 0 }

  counted_once(block_of, node, number, block_of.size)
}

proof fn counted_once(block_of: [Int], node: Int, number: Int, count: Int) {
  require 0 <= node < block_of.size, 0 <= count <= block_of.size

  claim range_list(0, count).filter(each => block_of[each] == number).count_of(node)
    == if node < count and number == block_of[node] { 1 } else { 0 }

  if count > 0 { counted_once(block_of, node, number, count - 1) }
}

// An edge between two blocks has room to spare.
pub proof fn other_edges_have_room(fit: Fit, edges: [Edge], at: Int) {
  require has_right_blocks(fit, edges), satisfies(fit.values, edges), 0 <= at < edges.size
  require fit.block_of[edges[at].from] != fit.block_of[edges[at].to]

  claim not fit.values[edges[at].to].is_at_most(fit.values[edges[at].from])

  fit.values[edges[at].from].equals_by_value(fit.values[edges[at].to])
}

// Two nodes that lead to each other have equal values.
pub proof fn cycles_are_level(
  values: [Fraction],
  edges: [Edge],
  a: Int,
  b: Int,
  there: [Int],
  back: [Int],
) {
  require satisfies(values, edges), 0 <= a < values.size, 0 <= b < values.size
  require is_path(there, edges, a, b), is_path(back, edges, b, a)

  claim values[a] == values[b]

  // Each is at most the other, since a path leads each way.
  paths_never_fall(values, edges, there, a, b)
  paths_never_fall(values, edges, back, b, a)
  values[a].equals_by_value(values[b])
}

proof fn paths_never_fall(values: [Fraction], edges: [Edge], steps: [Int], from: Int, to: Int) {
  require satisfies(values, edges), 0 <= from < values.size, 0 <= to < values.size
  require is_path(steps, edges, from, to)

  claim values[from].is_at_most(values[to])

  if steps.last() is some(last) {
    paths_never_fall(values, edges, steps[..steps.size - 1], from, edges[last].from)
  }
}
