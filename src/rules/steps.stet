// The rules for values that are rounded to a step.

part of rules

// Whether these multiples are near the values, satisfy every edge and limit, and are rounded as
// asked wherever the limits allow.
pub spec fn is_rounded_within_limits(
  multiples: [Int],
  values: [Fraction],
  nodes: [Node],
  edges: [Edge],
  step: Int,
  rounding: Round,
) -> Bool {
  are_near_multiples(multiples, values, step)
    and Rival { units: multiples, scale: 1 }.is_feasible(nodes, edges)
    and all_round_in_range(values, step, rounding)
    and are_rounded_where_allowed(multiples, values, nodes, edges, step, rounding)
    and (are_rounded(multiples, values, step, rounding) or not has_no_limits(nodes))
}

// Whether each number is a multiple of the step, and is less than one step from its exact value.
pub spec fn are_near_multiples(multiples: [Int], values: [Fraction], step: Int) -> Bool {
  step > 0 and multiples.size == values.size and every at, value in values {
    multiples[at] % step == 0
      and (multiples[at] - step) * value.bottom.exact() < value.top.exact()
      and value.top.exact() < (multiples[at] + step) * value.bottom.exact()
  }
}

pub spec fn are_rounded(multiples: [Int], values: [Fraction], step: Int, rounding: Round) -> Bool {
  multiples.size == values.size
    and every at, value in values { value.rounds_to(multiples[at], step, rounding) }
}

// Whether each value is rounded as asked, unless no multiples that satisfy the edges and limits
// give its node that value.
pub spec fn are_rounded_where_allowed(
  multiples: [Int],
  values: [Fraction],
  nodes: [Node],
  edges: [Edge],
  step: Int,
  rounding: Round,
) -> Bool {
  multiples.size == values.size == nodes.size and every rival: Rival {
    if rival.is_feasible_in_steps(nodes, edges, step) {
      every at, value in values {
        if value.rounds_to(rival.units[at], step, rounding) { multiples[at] == rival.units[at] }
      }
    }
  }
}

// Whether these are multiples of the step, of any size, that satisfy every edge and limit.
pub spec fn Rival.is_feasible_in_steps(self, nodes: [Node], edges: [Edge], step: Int) -> Bool {
  step > 0
    and @scale == 1
    and @is_feasible(nodes, edges)
    and every unit in @units { unit % step == 0 }
}

pub spec fn can_be_met_in_steps(nodes: [Node], edges: [Edge], step: Int) -> Bool {
  any rival: Rival { rival.is_feasible_in_steps(nodes, edges, step) }
}

// Whether this is a reason to refuse, and no other kind of reason comes before it. Of the values
// that a limit turns out of range, and of several clashes, this doesn't say which is named.
pub spec fn is_first_step_problem(
  problem: StepProblem,
  values: [Fraction],
  nodes: [Node],
  edges: [Edge],
  step: Int,
  rounding: Round,
) -> Bool {
  match problem {
    :step_not_positive => step <= 0
    :rounded_out_of_range(at) => if all_round_in_range(values, step, rounding) {
      is_forced_out_of_range(at, nodes, edges, step)
    } else {
      0 <= at < values.size
        and all_round_in_range(values[..at], step, rounding)
        and not values[at].rounds_in_range(step, rounding)
    }
    :no_multiple_between(clash) => all_round_in_range(values, step, rounding)
      and is_real_clash_in_steps(clash, nodes, edges, step)
      and not can_be_met_in_steps(nodes, edges, step)
  }
}

pub spec fn all_round_in_range(values: [Fraction], step: Int, rounding: Round) -> Bool {
  step > 0 and every value in values { value.rounds_in_range(step, rounding) }
}

// Whether no multiples that satisfy the edges and limits give this node a value that fits in an
// Int.
pub spec fn is_forced_out_of_range(at: Int, nodes: [Node], edges: [Edge], step: Int) -> Bool {
  0 <= at < nodes.size and every rival: Rival {
    if rival.is_feasible_in_steps(nodes, edges, step) {
      not (Int.min_value() <= rival.units[at] <= Int.max_value())
    }
  }
}

// Whether a clash names a floor that reaches a ceiling, and no multiple of the step is within both.
pub spec fn is_real_clash_in_steps(clash: Clash, nodes: [Node], edges: [Edge], step: Int) -> Bool {
  step > 0 and leads_from_floor_to_ceiling(clash, nodes, edges) and every n: Int {
    if clash.floor <= n <= clash.ceiling { n % step != 0 }
  }
}
