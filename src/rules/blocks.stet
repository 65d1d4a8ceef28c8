// The rules for blocks, which are the same in both modes.

part of rules

// Whether the blocks are just the pools of nodes that have equal values and are joined by edges.
pub spec fn has_right_blocks(fit: Fit, edges: [Edge]) -> Bool {
  fit.block_of.size == fit.values.size
    and are_in_range(edges, fit.values.size)
    and lists_each_node_once(fit.blocks, fit.block_of)
    and (every node, value in fit.values { fit.blocks[fit.block_of[node]].value == value })
    and (every edge in edges {
      (fit.block_of[edge.from] == fit.block_of[edge.to])
        == (fit.values[edge.from] == fit.values[edge.to])
    })
    and lists_inner_edges(fit.blocks, fit.block_of, edges)
    and are_joined(fit.block_of, edges)
}

// Whether each node is listed by the block that `block_of` names, and by no other. No block is
// empty, its nodes ascend, and the blocks are in the order of their first nodes.
pub spec fn lists_each_node_once(blocks: [Block], block_of: [Int]) -> Bool {
  (every number in block_of { 0 <= number < blocks.size })
    and (every number, block in blocks {
      block.nodes.size > 0
        and block.nodes == range_list(0, block_of.size).filter(node => block_of[node] == number)
    })
    and every number in 1..blocks.size { blocks[number - 1].nodes[0] < blocks[number].nodes[0] }
}

// Whether each block lists just the edges that have both ends in it, in ascending order.
pub spec fn lists_inner_edges(blocks: [Block], block_of: [Int], edges: [Edge]) -> Bool {
  are_in_range(edges, block_of.size) and every number, block in blocks {
    block.edges == range_list(0, edges.size).filter(at => {
      block_of[edges[at].from] == number and block_of[edges[at].to] == number
    })
  }
}

// Whether no block can be divided in two without cutting an edge that's inside a block.
pub spec fn are_joined(block_of: [Int], edges: [Edge]) -> Bool {
  are_in_range(edges, block_of.size) and every sides: Sides {
    if sides.is_left.size == block_of.size
        and (every edge in edges {
          if block_of[edge.from] == block_of[edge.to] {
            sides.is_left[edge.from] == sides.is_left[edge.to]
          }
        }) {
      sides.divides_none(block_of)
    }
  }
}

pub spec fn lists_nodes_at_limits(blocks: [Block], nodes: [Node]) -> Bool {
  every block in blocks {
    (every id in block.nodes { 0 <= id < nodes.size })
      and block.at_floor == block.nodes.filter(id => is_at(block.value, nodes[id].floor))
      and block.at_ceiling == block.nodes.filter(id => is_at(block.value, nodes[id].ceiling))
  }
}

// How much the weighted total of these nodes rises if they all take a value, times its denominator.
pub spec fn gain(value: Fraction, ids: [Int], nodes: [Node]) -> Int {
  require every id in ids { 0 <= id < nodes.size }

  value.top.exact() * ids.sum(id => nodes[id].weight)
    - value.bottom.exact() * ids.sum(id => nodes[id].weight * nodes[id].value)
}

pub spec fn is_block_change(amount: Fraction, block: Block, nodes: [Node]) -> Bool {
  (every id in block.nodes { 0 <= id < nodes.size })
    and amount.top.exact() * block.value.bottom.exact()
      == gain(block.value, block.nodes, nodes) * amount.bottom.exact()
}

pub spec fn has_right_block_changes(fit: Fit, nodes: [Node]) -> Bool {
  fit.block_changes.size == fit.blocks.size
    and every at, block in fit.blocks { is_block_change(fit.block_changes[at], block, nodes) }
}
