// Rounds a fit's values to multiples of a step.

import ./fraction { Fraction }

pub type StepProblem =
  | step_not_positive
  // The index of the first node whose rounded value doesn't fit in an Int.
  | rounded_out_of_range(Int)

StepProblem is Shown {
  fn text(self) -> Text {
    match self {
      :step_not_positive => "the step isn't positive"
      :rounded_out_of_range(node) => "the rounded value of node {node} doesn't fit in 64 bits"
    }
  }
}

pub fn round(values: [Fraction], step: Int, rounding: Round) -> List<Int> fails StepProblem {
  if step <= 0 { fail StepProblem.step_not_positive }

  var multiples = List<Int>()
  for index, value in values {
    multiple = value.to_multiple(step, rounding) else fail StepProblem.rounded_out_of_range(index)
    multiples.push(multiple)
  }

  multiples
}
