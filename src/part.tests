test "a piece of a piece still knows the caller's indexes" {
  pairs = [(4, 1), (0, 3), (1, 2), (2, 4), (3, 4)]
  pieces =
    Part.of_all(6, pairs.map(((from, to)) => Edge { from, to })).split(edge => edge.from != 3)
  expect pieces.map(piece => piece.node_ids) == [[0, 3], [1, 2, 4], [5]]
  expect pieces.map(piece => piece.edge_ids) == [[1], [0, 2, 3], []]

  expect pieces[1].split(edge => edge == Edge { from: 1, to: 2 }) == [
    Part { node_ids: [1], edge_ids: [], edges: [] },
    Part { node_ids: [2, 4], edge_ids: [3], edges: [Edge { from: 0, to: 1 }] },
  ]
}
