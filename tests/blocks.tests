import isotonic { Block, Edge, Fit, Fraction, Node, least_squares, least_worst_change }
import ./helpers { unweighted }
import ./model { Pairs, Ratio, SmallNode, small_count }
import ./shapes { arrows, chain }

test "a block lists its nodes and the edges that bind them" {
  fit = least_squares(unweighted([1, 5, 2, 9]), chain(4))
  expect fit.block_of == [0, 1, 1, 2]
  expect fit.blocks == [
    Block { value: Fraction(1), nodes: [0], edges: [] },
    Block { value: Fraction(7, 2), nodes: [1, 2], edges: [1] },
    Block { value: Fraction(9), nodes: [3], edges: [] },
  ]
}

test "a block lists a repeated edge and a loop too" {
  edges = arrows([(0, 1), (0, 2), (1, 3), (2, 3), (0, 3), (0, 1), (2, 2)])
  expect least_squares(unweighted([9, 1, 8, 4]), edges).blocks == [
    Block { value: Fraction(5), nodes: [0, 1], edges: [0, 5] },
    Block { value: Fraction(6), nodes: [2, 3], edges: [3, 6] },
  ]
}

test "equal values share a block only if edges join them" {
  expect least_squares(unweighted([5, 5, 5]), arrows([(2, 0)])).block_of == [0, 1, 0]
}

test "a block lists the nodes that are at their own limits, even if they'd be there anyway" {
  nodes = [
    Node { value: 6, ceiling: 5 },
    Node { value: 5, floor: 4, ceiling: 6 },
    Node { value: 5, floor: 5, ceiling: 5 },
    Node { value: 5 },
    Node { value: 4, floor: 5 },
  ]

  fit = each(least_squares(nodes, chain(5)), least_worst_change(nodes, chain(5)))
  expect fit.blocks.map(block => (block.at_floor, block.at_ceiling)) == [([2, 4], [0, 2])]
}

// Works the blocks out from the values, by passing the lowest index along every level edge.
fn expect_right_blocks(fit: Fit, edges: [Edge]) {
  level_edges = List
    .filled_by(edges.size, index => index)
    .filter(index => fit.values[edges[index].from] == fit.values[edges[index].to])

  var firsts = List.filled_by(small_count, node => node)
  for _ in 0..small_count {
    for index in level_edges {
      first = min(firsts[edges[index].from], firsts[edges[index].to])
      firsts[edges[index].from] = first
      firsts[edges[index].to] = first
    }
  }

  all = List.filled_by(small_count, node => node)
  leaders = all.filter(node => firsts[node] == node)
  expect fit.block_of.map(block => leaders[block]) == firsts
  expect fit.blocks == leaders.map(leader => Block {
    value: fit.values[leader],
    nodes: all.filter(node => firsts[node] == leader),
    edges: level_edges.filter(index => firsts[edges[index].from] == leader),
  })
}

test "by squared error, each block takes its weighted mean" (
  drawn: [SmallNode; small_count],
  pairs: Pairs,
) {
  (nodes, edges) = (drawn.map(each => each.node()), model.edges_of(pairs))
  fit = least_squares(nodes, edges)
  expect_right_blocks(fit, edges)
  for block in fit.blocks {
    expect Ratio.of(block.value).compare(model.mean(nodes, node => block.nodes.has(node))) == 0
  }
}

test "by worst change, blocks are found in the same way" (
  drawn: [SmallNode; small_count],
  pairs: Pairs,
) {
  edges = model.edges_of(pairs)
  expect_right_blocks(least_worst_change(drawn.map(each => each.node()), edges), edges)
}
