// Why values that are rounded to a step keep their edges, and why limits can be counted in steps.

part of steps

proof fn rounded_list_is_near_and_in_order(
  multiples: [Int],
  values: [Fraction],
  nodes: [Node],
  edges: [Edge],
  step: Int,
  rounding: Round,
) {
  require step > 0, values.size == nodes.size, rules.satisfies(values, edges)
  require rules.are_rounded(multiples, values, step, rounding)

  claim rules.are_near_multiples(multiples, values, step)
  claim every edge in edges { multiples[edge.from] <= multiples[edge.to] }
  claim rules.are_rounded_where_allowed(multiples, values, nodes, edges, step, rounding)

  prove every edge in edges { multiples[edge.from] <= multiples[edge.to] } by {
    fraction.multiples_keep_order(
      multiples[edge.from],
      multiples[edge.to],
      values[edge.from],
      values[edge.to],
      step,
      rounding,
    )
  }
}

// Whether all multiples that satisfy the edges and limits have as many steps as `counted` allows.
spec fn are_counts_within(counted: [Node], nodes: [Node], edges: [Edge], step: Int) -> Bool {
  counted.size == nodes.size and every rival: Rival {
    if rival.is_feasible_in_steps(nodes, edges, step) {
      Rival { units: rival.units, scale: step }.is_feasible(counted, edges)
    }
  }
}

proof fn counting_keeps_rivals(counted: [Node], nodes: [Node], edges: [Edge], step: Int) {
  require step > 0, counted.size == nodes.size
  require every at, node in nodes {
    counted[at].floor == node.floor.map(floor => floor.ceil_div(step))
      and counted[at].ceiling == node.ceiling.map(ceiling => ceiling.floor_div(step))
  }

  claim are_counts_within(counted, nodes, edges, step)
}

proof fn no_multiple_between(floor: Int, ceiling: Int, step: Int) {
  require step > 0, floor.ceil_div(step) > ceiling.floor_div(step)

  claim every n: Int {
    if floor <= n <= ceiling { n % step != 0 }
  }
}

// If rounding the other way leaves an Int's range, so does the next multiple in that direction.
proof fn turning_leaves_range(value: Fraction, asked: Int, step: Int, rounding: Round) {
  require value.rounds_to(asked, step, rounding), Int.min_value() <= asked <= Int.max_value()

  claim if not value.rounds_in_range(step, :ceiling) { asked + step > Int.max_value() }
  claim if not value.rounds_in_range(step, :floor) { asked - step < Int.min_value() }

  prove value.rounds_to(asked, step, :ceiling) or value.rounds_to(asked + step, step, :ceiling)
  prove value.rounds_to(asked, step, :floor) or value.rounds_to(asked - step, step, :floor)
}
