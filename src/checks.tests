const one_edge = [Edge { from: 0, to: 1 }]

test "a broken edge is caught" {
  expect edges_hold([Fraction(1, 3), Fraction(1, 2)], one_edge)
  expect edges_hold([Fraction(1, 2), Fraction(1, 2)], one_edge)
  expect not edges_hold([Fraction(1, 2), Fraction(1, 3)], one_edge)
}

const crossed = [Node { value: 8, weight: 3 }, Node { value: 0 }]

test "a worst change is only accepted with a conflict that forces it" {
  expect is_forced(Fraction(6), crossed, one_edge, [0])
  expect not is_forced(Fraction(61, 10), crossed, one_edge, [0])
  expect not is_forced(Fraction(6), crossed, [Edge { from: 1, to: 0 }], [0])
  expect not is_forced(Fraction(6), crossed, one_edge, [])
  expect not is_forced(Fraction(6), crossed, one_edge, [1])
  expect not is_forced(Fraction(6), crossed, one_edge, [0, 0])
}

// One restraint for each edge.
fn restraints_of(flows: [Whole]) -> List<Restraint> {
  List.filled_by(flows.size, edge => Restraint { edge, flow: flows[edge] })
}

fn is_balanced_by(nodes: [Node], edges: [Edge], values: [Fraction], flows: [Whole]) -> Bool {
  is_accepted = is_balanced(nodes, edges, values, flows, [])
  expect is_balanced(nodes, edges, values, flows, restraints_of(flows)) == is_accepted
  is_accepted
}

test "values are only accepted as closest with flows that hold them in place" {
  expect is_balanced_by(crossed, one_edge, [Fraction(6), Fraction(6)], [Whole(6)])
  expect not is_balanced_by(crossed, one_edge, [Fraction(6), Fraction(6)], [Whole(5)])
  expect not is_balanced_by(crossed, one_edge, [Fraction(6), Fraction(6)], [])
  expect not is_balanced_by(crossed, one_edge, [Fraction(5), Fraction(5)], [Whole(each(5, 9))])

  // These add up, but one runs along an edge with room to spare, and the other runs backward.
  expect not is_balanced_by(crossed, one_edge, [Fraction(5), Fraction(9)], [Whole(9)])
  expect not is_balanced_by(
    crossed,
    [Edge { from: 1, to: 0 }],
    [Fraction(6), Fraction(6)],
    [Whole(-6)],
  )
}

test "a block that's away from its mean, or from its nodes, is caught" {
  block = Block { value: Fraction(6), nodes: [0, 1], edges: [0] }
  expect is_nearest_its_mean(block, [Fraction(6), Fraction(6)], crossed)
  expect not is_nearest_its_mean(block, [Fraction(6), Fraction(7)], crossed)
  expect not is_nearest_its_mean(
    Block { ..block, value: Fraction(4) },
    [Fraction(4), Fraction(4)],
    crossed,
  )
  expect not is_nearest_its_mean(Block { ..block, nodes: [] }, [Fraction(6), Fraction(6)], crossed)
}

test "a path has to lead all the way" {
  expect is_path([0], one_edge, 0, 1) and is_path([], one_edge, 1, 1)
  expect not is_path([0], one_edge, 1, 0)
  expect not is_path([], one_edge, 0, 1)
  expect not is_path([each(-1, 1)], one_edge, 0, 1)
}

test "a broken limit is caught" {
  nodes = [Node { value: 0, floor: 1, ceiling: 2 }]
  expect limits_hold([Fraction(each(3..=6), 3)], nodes)
  expect not limits_hold([Fraction(each(2, 7), 3)], nodes)
}

test "a limit only forces the change that it takes to reach it" {
  outside = each(Node { value: 0, weight: 3, floor: 2 }, Node { value: 4, weight: 3, ceiling: 2 })
  expect is_forced_by_limit(Fraction(6), [outside])
  expect not is_forced_by_limit(Fraction(61, 10), [outside])
  expect not is_forced_by_limit(Fraction(1), [Node { value: 0, floor: -9, ceiling: 9 }])
}

test "a limit only holds a node that's at it, and only in one direction" {
  sevens = [Fraction(7), Fraction(7)]
  block = Block { value: Fraction(7), nodes: [0, 1], edges: [0] }
  held = [Node { ..crossed[0], floor: 7 }, crossed[1]]
  expect is_balanced(held, one_edge, sevens, [Whole(7)], restraints_of([Whole(3)]))
  expect not is_balanced(held, one_edge, sevens, [Whole(6)], restraints_of([Whole(3)]))
  expect not is_balanced(held, one_edge, sevens, [Whole(7)], restraints_of([Whole(2)]))
  expect is_nearest_its_mean(block, sevens, held)

  loose = [each(Node { ..crossed[0], floor: 6 }, Node { ..crossed[0], ceiling: 7 }), crossed[1]]
  expect not is_balanced(loose, one_edge, sevens, [Whole(each(0..=9))], restraints_of([Whole(3)]))
  expect not is_nearest_its_mean(block, sevens, loose)
}

test "a restraint has to run forward along a real edge, and a repeated one only counts once" {
  sevens = [Fraction(7), Fraction(7)]
  held = [Node { ..crossed[0], floor: 7 }, crossed[1]]
  enough = Restraint { edge: 0, flow: Whole(3) }
  expect is_balanced(held, one_edge, sevens, [Whole(7)], [enough, enough])
  expect not is_balanced(
    held,
    one_edge,
    sevens,
    [Whole(7)],
    [Restraint { ..enough, edge: each(-1, 1) }],
  )

  // A backward flow would pass the second node's pull to the first node's ceiling.
  capped = [Node { value: 7, ceiling: 7 }, Node { value: 9 }]
  expect not is_balanced(capped, one_edge, sevens, [Whole(0)], restraints_of([Whole(-2)]))
}
