// What a caller gets back.

import ./fraction { Fraction }
import ./input { Edge }
import ./part { Part }

pub data Fit {
  // The new value of each node.
  values: List<Fraction>,
  // Every node is in exactly one block. They're in the order of their first nodes.
  blocks: List<Block>,
  // For each node, the index of its block.
  block_of: List<Int>,
}

// Nodes that end up with the same value and are joined by edges. A node that's pooled with no other
// has a block to itself.
pub data Block {
  value: Fraction,
  // The indexes of its nodes, in ascending order.
  nodes: List<Int>,
  // The indexes of the edges that bind it, which are all those between its nodes, in ascending
  // order. Every other edge of the graph has room to spare.
  edges: List<Int>,
}

pub fn with_blocks(take values: List<Fraction>, edges: [Edge]) -> Fit {
  pools = Part.of_all(values.size, edges).split(edge => values[edge.from] == values[edge.to])
  var blocks = List<Block>(), block_of = List.filled(values.size, 0)
  for pool in take pools {
    for node in pool.node_ids { block_of[node] = blocks.size }
    value = values[pool.node_ids[0]]
    blocks.push(Block { value, nodes: take pool.node_ids, edges: take pool.edge_ids })
  }

  Fit { values, blocks, block_of }
}
