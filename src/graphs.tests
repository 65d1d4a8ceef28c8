import /tests/shapes { arrows }

const edges = arrows([(0, 1), (2, 1), (0, 2)])

test "edges are followed in either direction" {
  expect graph_of(3, edges, :upward).to_lists() == [[1, 2], [], [1]]
  expect graph_of(3, edges, :downward).to_lists() == [[], [0, 2], [0]]
}

test "a network keeps the indexes of the edges" {
  expect network_of(3, edges, :upward).out_edges(0) == [0, 2]
  expect network_of(3, edges, :downward).out_edges(1) == [0, 1]
}
