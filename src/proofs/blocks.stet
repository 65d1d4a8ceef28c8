// Why the pieces that the level edges join are the blocks.

part of fit

spec fn are_level_edges(level: [Int], values: [Fraction], edges: [Edge]) -> Bool {
  are_in_range(edges, values.size)
    and level
      == range_list(0, edges.size).filter(at => values[edges[at].from] == values[edges[at].to])
}

// What `number_pieces` claims of its result.
spec fn are_pieces(block_of: [Int], edges: [Edge], level: [Int]) -> Bool {
  are_in_range(edges, block_of.size)
    and (every at in level {
      0 <= at < edges.size and block_of[edges[at].from] == block_of[edges[at].to]
    })
    and every sides: Sides {
      if sides.is_left.size == block_of.size and sides.cuts_none(edges, level) {
        sides.divides_none(block_of)
      }
    }
}

proof fn a_piece_is_level(
  values: [Fraction],
  edges: [Edge],
  level: [Int],
  block_of: [Int],
  a: Int,
  b: Int,
) {
  require are_level_edges(level, values, edges), are_pieces(block_of, edges, level)
  require values.size == block_of.size, 0 <= a < values.size, 0 <= b < values.size

  claim if block_of[a] == block_of[b] { values[a] == values[b] }

  // No level edge leaves the nodes that have a's value.
  sides = Sides { is_left: values.map(value => value == values[a]) }
  prove sides.cuts_none(edges, level)
  prove sides.divides_none(block_of)
}

proof fn inner_edges_are_level(values: [Fraction], edges: [Edge], level: [Int], block_of: [Int]) {
  require are_level_edges(level, values, edges), are_pieces(block_of, edges, level)
  require values.size == block_of.size

  claim every edge in edges {
    (block_of[edge.from] == block_of[edge.to]) == (values[edge.from] == values[edge.to])
  }

  prove every at, edge in edges {
    (block_of[edge.from] == block_of[edge.to]) == (values[edge.from] == values[edge.to])
  } by {
    a_piece_is_level(values, edges, level, block_of, edge.from, edge.to)
    prove level.has(at) == (values[edge.from] == values[edge.to])
  }
}

proof fn level_edges_of_one_block(
  values: [Fraction],
  edges: [Edge],
  block_of: [Int],
  number: Int,
  count: Int,
) {
  require are_in_range(edges, values.size), values.size == block_of.size, 0 <= count <= edges.size
  require every edge in edges {
    (block_of[edge.from] == block_of[edge.to]) == (values[edge.from] == values[edge.to])
  }

  claim range_list(0, count)
      .filter(at => values[edges[at].from] == values[edges[at].to])
      .filter(at => block_of[edges[at].from] == number)
    == range_list(0, count).filter(at => {
      block_of[edges[at].from] == number and block_of[edges[at].to] == number
    })

  if count > 0 {
    level_edges_of_one_block(values, edges, block_of, number, count - 1)
  }
}

proof fn pieces_are_blocks(
  values: [Fraction],
  edges: [Edge],
  level: [Int],
  block_of: [Int],
  blocks: [Block],
) {
  require are_level_edges(level, values, edges), are_pieces(block_of, edges, level)
  require values.size == block_of.size, rules.lists_each_node_once(blocks, block_of)
  require every number, block in blocks {
    block.value == values[block.nodes[0]]
      and block.edges == level.filter(at => block_of[edges[at].from] == number)
  }

  claim every node, value in values { blocks[block_of[node]].value == value }
  claim every edge in edges {
    (block_of[edge.from] == block_of[edge.to]) == (values[edge.from] == values[edge.to])
  }

  claim rules.lists_inner_edges(blocks, block_of, edges)
  claim rules.are_joined(block_of, edges)

  inner_edges_are_level(values, edges, level, block_of)
  prove every node, value in values { blocks[block_of[node]].value == value } by {
    a_piece_is_level(values, edges, level, block_of, node, blocks[block_of[node]].nodes[0])
  }

  prove every number, block in blocks {
    block.edges == range_list(0, edges.size).filter(at => {
      block_of[edges[at].from] == number and block_of[edges[at].to] == number
    })
  } by {
    level_edges_of_one_block(values, edges, block_of, number, edges.size)
  }
}
