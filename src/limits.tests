import /tests/shapes { arrows }

const diamond = arrows([(0, 1), (1, 2), (2, 3), (1, 3)])

fn limited(limits: [(Int?, Int?)]) -> List<Node> {
  limits.map(((floor, ceiling)) => Node { value: 0, floor, ceiling })
}

test "floors are carried forward, and ceilings back" {
  expect tightened(limited([(none, 9), (2, none), (1, 5), (7, none)]), diamond)
    == limited([(none, 5), (2, 5), (2, 5), (7, none)])
}

test "a limit may be any Int" {
  (low, high) = (Int.min_value(), Int.max_value())
  expect tightened(limited([(low, high), (none, low), (high, none), (low, high)]), diamond)
    == limited([(low, low), (low, low), (high, high), (high, high)])
}

test "a clash names the highest floor, and the shortest way from it" {
  expect tightened(
    limited([(7, none), (9, none), (none, none), (none, 5)]),
    diamond,
  ) fails :limits_clash(Clash { floor_node: 1, floor: 9, ceiling_node: 3, ceiling: 5, path: [3] })
}

test "a clash names the first of equal floors, even if the ceiling's node has one of them" {
  expect tightened(limited([(9, none), (9, none), (9, 8), (none, 5)]), diamond) fails :limits_clash(
    Clash { floor_node: 0, floor: 9, ceiling_node: 2, ceiling: 8, path: [0, 1] }
  )
}
