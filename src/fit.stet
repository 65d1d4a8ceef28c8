// What a caller gets back.

part proofs/blocks, proofs/greatest_change

import ./fraction { Fraction }
import ./input { Edge, Node, are_in_range, pull }
import ./part { Sides, number_pieces }
import ./rules
import ./whole { Whole }

pub data Fit {
  // The new value of each node.
  values: List<Fraction>,
  // Every node is in exactly one block. They're in the order of their first nodes.
  blocks: List<Block>,
  // For each node, the index of its block.
  block_of: List<Int>,
  // The greatest, over all nodes, of the weight times the distance moved.
  worst_change: Fraction,
  // For each block, the new weighted total of its nodes minus the old.
  block_changes: List<Fraction>,
}

// The new weighted total minus the old. Its denominator can be as long as those of all the blocks
// put together, so it's only added up for a caller who asks.
pub fn Fit.total_change(self) -> Fraction {
  // Adding in batches makes fewer passes over a long total. Their size was chosen by timing.
  changes = @block_changes.filter(change => change != no_change)
  fraction.sum(changes.chunks(64).map(batch => fraction.sum(batch)))
}

// Nodes that end up with the same value and are joined by edges. A node that's pooled with no other
// has a block to itself.
pub data Block {
  value: Fraction,
  // The indexes of its nodes, in ascending order.
  nodes: List<Int>,
  // The indexes of the edges that bind it, which are all those between its nodes, in ascending
  // order. Every other edge of the graph has room to spare.
  edges: List<Int>,
  // The indexes of its nodes that end up exactly at their own floor, and at their own ceiling, in
  // ascending order. They're listed even if they'd be there anyway.
  at_floor: List<Int> = [],
  at_ceiling: List<Int> = [],
}

pub fn describe(nodes: [Node], edges: [Edge], take values: List<Fraction>) -> Fit {
  claim result.values == old values
  claim if are_in_range(edges, result.values.size) { rules.has_right_blocks(result, edges) }
  claim if result.values.size == nodes.size and (every node in nodes { node.weight > 0 }) {
    rules.is_worst_change(result.worst_change, nodes, result.values)
  }

  claim if result.values.size == nodes.size {
    rules.lists_nodes_at_limits(result.blocks, nodes)
      and rules.has_right_block_changes(result, nodes)
  }

  level = level_edges(values, edges)
  block_of = number_pieces(values.size, edges, level)
  var blocks = blocks_without_edges(values, block_of)
  spec bare = blocks
  for at, index in level {
    invariant blocks.size == bare.size
    invariant every number, block in blocks {
      block.value == bare[number].value
        and block.nodes == bare[number].nodes
        and block.edges == level[..at].filter(done => block_of[edges[done].from] == number)
    }

    blocks[block_of[edges[index].from]].edges.push(index)
  }

  list_nodes_at_limits(edit blocks, nodes)
  proof if are_in_range(edges, values.size) {
    pieces_are_blocks(values, edges, level, block_of, blocks)
  }

  block_changes = blocks.map(block => block_change(block, nodes))
  Fit { worst_change: worst_change(nodes, values), values, blocks, block_of, block_changes }
}

fn list_nodes_at_limits(edit blocks: [Block], nodes: [Node]) {
  claim every at, block in blocks {
    block.value == (old blocks)[at].value
      and block.nodes == (old blocks)[at].nodes
      and block.edges == (old blocks)[at].edges
  }

  claim if (every block in old blocks {
    every id in block.nodes { 0 <= id < nodes.size }
  }) {
    rules.lists_nodes_at_limits(blocks, nodes)
  }

  for edit block in blocks {
    block.at_floor = block.nodes.filter(id => block.value.is_at(nodes[id].floor))
    block.at_ceiling = block.nodes.filter(id => block.value.is_at(nodes[id].ceiling))
  }
}

const no_change = Fraction(0)

fn block_change(block: Block, nodes: [Node]) -> Fraction {
  claim rules.is_block_change(result, block, nodes)

  var top = Whole(0)
  for at, id in block.nodes {
    invariant top.exact() == rules.gain(block.value, block.nodes[..at], nodes)

    top = top.sub(pull(nodes[id], block.value))
  }

  if top.sign() == 0 { no_change } else { Fraction.of_wholes(top, block.value.bottom) }
}

// The indexes of the edges whose ends have equal values.
fn level_edges(values: [Fraction], edges: [Edge]) -> List<Int> {
  claim if are_in_range(edges, values.size) { are_level_edges(result, values, edges) }

  var level = List<Int>()
  for index, edge in edges {
    if values[edge.from] == values[edge.to] { level.push(index) }
  }

  level
}

fn blocks_without_edges(values: [Fraction], block_of: [Int]) -> List<Block> {
  proved require values.size == block_of.size

  claim rules.lists_each_node_once(result, block_of)
  claim every block in result {
    block.edges.is_empty() and block.value == values[block.nodes[0]]
  }

  var blocks = List<Block>()
  for node, number in block_of {
    invariant every done in 0..node { 0 <= block_of[done] < blocks.size }
    invariant every at, block in blocks {
      block.nodes.size > 0
        and block.nodes == range_list(0, node).filter(done => block_of[done] == at)
    }

    invariant every at in 1..blocks.size { blocks[at - 1].nodes[0] < blocks[at].nodes[0] }
    invariant every block in blocks {
      block.edges.is_empty() and block.nodes[0] < node and block.value == values[block.nodes[0]]
    }

    if number == blocks.size {
      blocks.push(Block { value: values[node], nodes: [node], edges: [] })
    } else {
      blocks[number].nodes.push(node)
    }
  }

  blocks
}

fn worst_change(nodes: [Node], values: [Fraction]) -> Fraction {
  spec is_sound = values.size == nodes.size and every node in nodes { node.weight > 0 }

  claim if is_sound { rules.is_worst_change(result, nodes, values) }

  var top = Whole(0), bottom = Whole(1)
  for index, value in values {
    // top / bottom is the greatest change among the nodes that are done.
    invariant if is_sound {
      is_worst_so_far(top.exact(), bottom.exact(), nodes, values, index)
    }

    change = pull(nodes[index], value).abs()
    proof if is_sound {
      one_more_change(top.exact(), bottom.exact(), change.exact(), nodes, values, index)
    }

    if change.mul(bottom).compare(top.mul(value.bottom)) > 0 {
      (top, bottom) = (change, value.bottom)
    }
  }

  Fraction.of_wholes(top, bottom)
}
