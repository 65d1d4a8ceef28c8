// What a caller gets back.

import ./fraction { Fraction }
import ./input { Edge, Node, pull }
import ./part { Part }
import ./whole { Whole }

pub data Fit {
  // The new value of each node.
  values: List<Fraction>,
  // Every node is in exactly one block. They're in the order of their first nodes.
  blocks: List<Block>,
  // For each node, the index of its block.
  block_of: List<Int>,
  // The greatest, over all nodes, of the weight times the distance moved.
  worst_change: Fraction,
}

// Nodes that end up with the same value and are joined by edges. A node that's pooled with no other
// has a block to itself.
pub data Block {
  value: Fraction,
  // The indexes of its nodes, in ascending order.
  nodes: List<Int>,
  // The indexes of the edges that bind it, which are all those between its nodes, in ascending
  // order. Every other edge of the graph has room to spare.
  edges: List<Int>,
}

pub fn describe(nodes: [Node], edges: [Edge], take values: List<Fraction>) -> Fit {
  pools = Part.of_all(values.size, edges).split(edge => values[edge.from] == values[edge.to])
  var blocks = List<Block>(), block_of = List.filled(values.size, 0)
  for pool in take pools {
    for node in pool.node_ids { block_of[node] = blocks.size }
    value = values[pool.node_ids[0]]
    blocks.push(Block { value, nodes: take pool.node_ids, edges: take pool.edge_ids })
  }

  Fit { worst_change: worst_change(nodes, values), values, blocks, block_of }
}

fn worst_change(nodes: [Node], values: [Fraction]) -> Fraction {
  var top = Whole(0), bottom = Whole(1)
  for index, value in values {
    change = pull(nodes[index], value).abs()
    if change.mul(bottom).compare(top.mul(value.bottom)) > 0 {
      (top, bottom) = (change, value.bottom)
    }
  }

  Fraction.of_wholes(top, bottom)
}
