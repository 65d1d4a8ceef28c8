import /tests/shapes { arrows }

test "a piece of a piece still knows the caller's indexes" {
  edges = arrows([(4, 1), (0, 3), (1, 2), (2, 4), (3, 4)])
  pieces = Part.of_all(6, edges).split(edge => edge.from != 3)
  expect pieces.map(piece => piece.node_ids) == [[0, 3], [1, 2, 4]]
  expect pieces.map(piece => piece.tags.map(tag => Int(tag.id))) == [[1], [0, 2, 3]]
  expect [1, 2, 4].map(id => pieces[1].position_of(id)) == [0, 1, 2]

  expect pieces[1].split(edge => edge == Edge { from: 1, to: 2 })
    == [Part { node_ids: [2, 4], edges: [Edge { from: 0, to: 1 }], tags: [EdgeTag { id: 3 }] }]
}

test "a piece knows which of its edges are implied, whichever way they point" {
  edges = arrows([(0, 1), (1, 2), (1, 3), (2, 3)])
  part = Part.of_all(4, edges).with_implied_edges_flagged()
  pieces = each(part, part.reversed()).split(edge => edge.from != 0 and edge.to != 0)
  expect pieces.map(piece => piece.tags.map(tag => tag.is_implied)) == [[false, true, false]]
}
