// Why the rules for blocks mean that each node is listed once, and each binding edge too.

part of rules

// No node is left out of the blocks, or listed twice.
pub proof fn each_node_is_in_one_block(blocks: [Block], block_of: [Int], node: Int, number: Int) {
  require lists_each_node_once(blocks, block_of)
  require 0 <= node < block_of.size, 0 <= number < blocks.size

  claim 0 <= block_of[node] < blocks.size
  claim blocks[number].nodes.count_of(node) == if number == block_of[node] { 1 } else { 0 }

  counted_once(block_of, node, number, block_of.size)
}

proof fn counted_once(block_of: [Int], node: Int, number: Int, count: Int) {
  require 0 <= node < block_of.size, 0 <= count <= block_of.size

  claim range_list(0, count).filter(each => block_of[each] == number).count_of(node)
    == if node < count and number == block_of[node] { 1 } else { 0 }

  if count > 0 { counted_once(block_of, node, number, count - 1) }
}

// An edge between two blocks has room to spare.
pub proof fn other_edges_have_room(fit: Fit, edges: [Edge], at: Int) {
  require has_right_blocks(fit, edges), satisfies(fit.values, edges), 0 <= at < edges.size
  require fit.block_of[edges[at].from] != fit.block_of[edges[at].to]

  claim not fit.values[edges[at].to].is_at_most(fit.values[edges[at].from])

  fit.values[edges[at].from].equals_by_value(fit.values[edges[at].to])
}
