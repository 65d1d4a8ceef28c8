// Rounds a fit's values to multiples of a step.
//
// Rounding every value in the same way keeps the edges, but it can cross a limit that isn't itself
// a multiple. Such a value is rounded the other way, as are any that the limit reaches by edges.

part proofs/multiples

import ./fit { Fit }
import ./fraction { Fraction }
import ./input { Clash, Edge, Node }
import ./limits
import ./rules { Rival }

pub data SteppedFit {
  // The new value of each node, as a multiple of the step. They satisfy every edge and limit.
  values: List<Int>,
  // The fit that they were rounded from. Its blocks and changes are those of the exact values.
  exact: Fit,
}

pub type StepProblem =
  | step_not_positive
  // The index of the first node whose rounded value doesn't fit in an Int.
  | rounded_out_of_range(Int)
  // A floor reaches a ceiling, and no multiple of the step is within both.
  | no_multiple_between(Clash)

StepProblem is Shown {
  fn text(self) -> Text {
    match self {
      :step_not_positive => "the step isn't positive"
      :rounded_out_of_range(node) => "the rounded value of node {node} doesn't fit in 64 bits"
      :no_multiple_between(clash) => "no multiple of the step lies between "
        + "node {clash.floor_node}'s floor of {clash.floor} and "
        + "node {clash.ceiling_node}'s ceiling of {clash.ceiling}"
    }
  }
}

pub fn round(
  values: [Fraction],
  nodes: [Node],
  edges: [Edge],
  step: Int,
  rounding: Round,
) -> List<Int> fails StepProblem {
  proved require input.is_valid(nodes, edges), values.size == nodes.size
  proved require rules.satisfies(values, edges)

  claim if succeeds {
    rules.is_rounded_within_limits(result, values, nodes, edges, step, rounding)
  }

  claim if fails problem {
    rules.is_first_step_problem(problem, values, nodes, edges, step, rounding)
  }

  if step <= 0 { fail StepProblem.step_not_positive }

  var multiples = List<Int>()
  for index in 0..values.size {
    invariant rules.are_rounded(multiples, values[..index], step, rounding)

    multiples.push(multiple_at(values, index, step, rounding))
  }

  proof rounded_list_is_near_and_in_order(multiples, values, nodes, edges, step, rounding)
  if meet_limits(multiples, nodes) { return multiples }

  spec asked = multiples
  tight = tightened_in_steps(nodes, edges, step)
  for index, node in tight {
    invariant every at in index..asked.size { multiples[at] == asked[at] }
    invariant rules.are_near_multiples(multiples, values, step)
    invariant rules.are_rounded_where_allowed(multiples, values, nodes, edges, step, rounding)

    proof turning_leaves_range(values[index], asked[index], step, rounding)
    count = multiples[index] / step
    if node.floor is some(floor) and count < floor {
      multiples[index] = multiple_at(values, index, step, :ceiling)
    } else if node.ceiling is some(ceiling) and count > ceiling {
      multiples[index] = multiple_at(values, index, step, :floor)
    }
  }

  if not meet_limits(multiples, nodes) { panic("the rounded values break a limit") }
  if edges.any(edge => multiples[edge.from] > multiples[edge.to]) {
    panic("the rounded values break an edge")
  }

  multiples
}

fn multiple_at(values: [Fraction], index: Int, step: Int, rounding: Round) -> Int {
  values[index].to_multiple(step, rounding) else fail StepProblem.rounded_out_of_range(index)
}

fn meet_limits(multiples: [Int], nodes: [Node]) -> Bool {
  proved require multiples.size == nodes.size

  claim result == Rival { units: multiples, scale: 1 }.meets_limits(nodes)

  for index, node in nodes {
    if node.floor is some(floor) and multiples[index] < floor { return false }
    if node.ceiling is some(ceiling) and multiples[index] > ceiling { return false }
  }

  true
}

// Gives each node, as its limits, the fewest and the most steps that it can have. Unlike the
// multiples that they stand for, those counts always fit in an Int.
fn tightened_in_steps(nodes: [Node], edges: [Edge], step: Int) -> List<Node> {
  proved require input.is_valid(nodes, edges), step > 0

  claim if succeeds { are_counts_within(result, nodes, edges, step) }
  claim if fails problem {
    problem is :no_multiple_between(clash)
      and rules.is_real_clash_in_steps(clash, nodes, edges, step)
  }

  claim if fails { not rules.can_be_met_in_steps(nodes, edges, step) }

  counted = nodes.map(node => Node {
    ..node,
    floor: node.floor.map(floor => floor.ceil_div(step)),
    ceiling: node.ceiling.map(ceiling => ceiling.floor_div(step)),
  })

  proof counting_keeps_rivals(counted, nodes, edges, step)
  tightened = limits.tightened(counted, edges) catch problem {
    :limits_clash(clash) = problem else panic("the input has been validated")
    floor = nodes[clash.floor_node].floor else panic("a clash starts at a floor")
    ceiling = nodes[clash.ceiling_node].ceiling else panic("a clash ends at a ceiling")
    proof no_multiple_between(floor, ceiling, step)
    fail StepProblem.no_multiple_between(Clash { ..clash, floor, ceiling })
  }

  tightened else counted
}
