// Rounds a fit's values to multiples of a step.
//
// Rounding every value in the same way keeps the edges, but it can cross a limit that isn't itself
// a multiple. Such a value is rounded the other way, as are any that the limit reaches by edges.

import ./checks
import ./fit { Fit }
import ./fraction { Fraction }
import ./input { Clash, Edge, Node }
import ./limits

pub data SteppedFit {
  // The new value of each node, as a multiple of the step. They satisfy every edge and limit.
  values: List<Int>,
  // The fit that they were rounded from. Its blocks and changes are those of the exact values.
  exact: Fit,
}

pub type StepProblem =
  | step_not_positive
  // The index of the first node whose rounded value doesn't fit in an Int.
  | rounded_out_of_range(Int)
  // A floor reaches a ceiling, and no multiple of the step is within both.
  | no_multiple_between(Clash)

StepProblem is Shown {
  fn text(self) -> Text {
    match self {
      :step_not_positive => "the step isn't positive"
      :rounded_out_of_range(node) => "the rounded value of node {node} doesn't fit in 64 bits"
      :no_multiple_between(clash) => "no multiple of the step lies between "
        + "node {clash.floor_node}'s floor of {clash.floor} and "
        + "node {clash.ceiling_node}'s ceiling of {clash.ceiling}"
    }
  }
}

// The values have to be a fit of these nodes and edges.
pub fn round(
  values: [Fraction],
  nodes: [Node],
  edges: [Edge],
  step: Int,
  rounding: Round,
) -> List<Int> fails StepProblem {
  if step <= 0 { fail StepProblem.step_not_positive }

  var multiples = List<Int>()
  for index in 0..values.size { multiples.push(multiple_at(values, index, step, rounding)) }
  if meet_limits(multiples, nodes) { return multiples }

  tight = tightened_in_steps(nodes, edges, step)
  for index, node in tight {
    count = multiples[index] / step
    if node.floor is some(floor) and count < floor {
      multiples[index] = multiple_at(values, index, step, :ceiling)
    } else if node.ceiling is some(ceiling) and count > ceiling {
      multiples[index] = multiple_at(values, index, step, :floor)
    }
  }

  if not meet_limits(multiples, nodes) { panic("the rounded values break a limit") }
  if edges.any(edge => multiples[edge.from] > multiples[edge.to]) {
    panic("the rounded values break an edge")
  }

  multiples
}

fn multiple_at(values: [Fraction], index: Int, step: Int, rounding: Round) -> Int {
  values[index].to_multiple(step, rounding) else fail StepProblem.rounded_out_of_range(index)
}

fn meet_limits(multiples: [Int], nodes: [Node]) -> Bool {
  for index, node in nodes {
    if node.floor is some(floor) and multiples[index] < floor { return false }
    if node.ceiling is some(ceiling) and multiples[index] > ceiling { return false }
  }

  true
}

// Gives each node, as its limits, the fewest and the most steps that it can have. Unlike the
// multiples that they stand for, those counts always fit in an Int.
fn tightened_in_steps(nodes: [Node], edges: [Edge], step: Int) -> List<Node> {
  counted = nodes.map(node => Node {
    ..node,
    floor: node.floor.map(floor => floor.ceil_div(step)),
    ceiling: node.ceiling.map(ceiling => ceiling.floor_div(step)),
  })

  tightened = limits.tightened(counted, edges) catch problem {
    :limits_clash(clash) = problem else panic("the input has been validated")
    floor = nodes[clash.floor_node].floor else panic("a clash starts at a floor")
    ceiling = nodes[clash.ceiling_node].ceiling else panic("a clash ends at a ceiling")
    fail StepProblem.no_multiple_between(Clash { ..clash, floor, ceiling })
  }

  tightened else counted
}
