// Adjusts numbers on the nodes of a directed graph as little as possible, so that they never
// decrease along an edge. This is known as isotonic regression.

pub module

import ./src/checks
import ./src/fit
import ./src/fraction
import ./src/input
import ./src/limits
import ./src/minimax
import ./src/rules
import ./src/squares
import ./src/steps

pub type Node = input.Node
pub type Edge = input.Edge
pub type Problem = input.Problem
pub type Clash = input.Clash
pub type Fraction = fraction.Fraction
pub type Fit = fit.Fit
pub type Block = fit.Block
pub type SteppedFit = steps.SteppedFit
pub type StepProblem = steps.StepProblem

// Returns the values that satisfy every edge and limit and have the least squared error, which is
// the sum of each node's weight times the square of the distance that it moves.
pub fn least_squares(nodes: [Node], edges: [Edge]) -> Fit fails Problem {
  claim succeeds == (input.is_valid(nodes, edges) and rules.can_be_met(nodes, edges))
  claim if rules.has_no_limits(nodes) { succeeds == input.is_valid(nodes, edges) }
  claim if fails problem { input.is_first_problem(problem, nodes, edges) }
  claim if succeeds {
    result.values.size == nodes.size and rules.satisfies(result.values, edges)
  }

  claim if succeeds { rules.meets_limits(result.values, nodes) }
  claim if succeeds { rules.has_right_blocks(result, edges) }
  claim if succeeds { rules.lists_nodes_at_limits(result.blocks, nodes) }
  claim if succeeds { rules.has_right_block_changes(result, nodes) }
  claim if succeeds {
    rules.is_worst_change(result.worst_change, nodes, result.values)
  }

  claim if succeeds { rules.is_closest(result.values, nodes, edges) }
  claim if succeeds {
    every block in result.blocks { rules.is_nearest_its_mean(block, result.values, nodes) }
  }

  claim if succeeds and rules.has_no_limits(nodes) { rules.all_take_their_means(result, nodes) }
  claim if succeeds and rules.all_take_their_means(result, nodes) {
    rules.keeps_total(result.values, nodes)
  }

  claim if succeeds and rules.is_in_order(nodes, edges) { rules.is_unchanged(result.values, nodes) }

  input.validate(nodes, edges)
  tightened = limits.tightened(nodes, edges)
  tight = if tightened is some(changed) { changed[..] } else { nodes }
  solution = squares.solve(tight, edges)
  answer = fit.describe(nodes, edges, take solution.values)
  if not checks.edges_hold(answer.values, edges) { panic("the fit breaks an edge") }
  if not checks.limits_hold(answer.values, nodes) { panic("the fit breaks a limit") }
  if not checks.is_balanced(tight, edges, answer.values, take solution.flows, solution.restraints) {
    panic("the fit isn't the closest")
  }

  if not answer.blocks.all(block => checks.is_nearest_its_mean(block, answer.values, nodes)) {
    panic("a block could be nearer its mean")
  }

  proof rules.a_fit_shows_limits_can_be_met(answer.values, nodes, edges)
  proof rules.tightening_keeps_closest(answer.values, tight, nodes, edges)
  proof rules.means_keep_total(answer, nodes, edges)
  proof rules.closest_leaves_order_alone(answer.values, nodes, edges)
  answer
}

// Returns values that satisfy every edge and limit and have the least worst change, where a node's
// change is its weight times the distance that it moves. No node can be brought nearer to its own
// value without moving another one further, and a node that conflicts with nothing keeps its value.
pub fn least_worst_change(nodes: [Node], edges: [Edge]) -> Fit fails Problem {
  claim succeeds == (input.is_valid(nodes, edges) and rules.can_be_met(nodes, edges))
  claim if rules.has_no_limits(nodes) { succeeds == input.is_valid(nodes, edges) }
  claim if fails problem { input.is_first_problem(problem, nodes, edges) }
  claim if succeeds {
    result.values.size == nodes.size and rules.satisfies(result.values, edges)
  }

  claim if succeeds { rules.meets_limits(result.values, nodes) }
  claim if succeeds { rules.has_right_blocks(result, edges) }
  claim if succeeds { rules.lists_nodes_at_limits(result.blocks, nodes) }
  claim if succeeds { rules.has_right_block_changes(result, nodes) }
  claim if succeeds {
    rules.is_worst_change(result.worst_change, nodes, result.values)
  }

  claim if succeeds { rules.is_unavoidable(result.worst_change, nodes, edges) }
  claim if succeeds and rules.is_in_order(nodes, edges) { rules.is_unchanged(result.values, nodes) }

  input.validate(nodes, edges)
  tightened = limits.tightened(nodes, edges)
  tight = if tightened is some(changed) { changed[..] } else { nodes }
  solution = minimax.solve(tight, edges)
  answer = fit.describe(nodes, edges, take solution.values)
  if not checks.edges_hold(answer.values, edges) { panic("the fit breaks an edge") }
  if not checks.limits_hold(answer.values, nodes) { panic("the fit breaks a limit") }
  if not checks.is_forced(answer.worst_change, nodes, edges, solution.path)
      and not checks.is_forced_by_limit(answer.worst_change, tight) {
    panic("the fit's worst change isn't the least")
  }

  proof rules.a_fit_shows_limits_can_be_met(answer.values, nodes, edges)
  proof rules.tightening_keeps_unavoidable(answer.worst_change, tight, nodes, edges)
  proof rules.least_change_leaves_order_alone(answer.worst_change, answer.values, nodes, edges)
  answer
}

// Returns the fit from `least_squares`, along with its values rounded once to multiples of the
// step. A value is rounded the other way if it would otherwise cross a limit that reaches it.
pub fn least_squares_in_steps(
  nodes: [Node],
  edges: [Edge],
  step: Int,
  rounding: Round,
) -> SteppedFit fails Problem | StepProblem {
  claim if succeeds { identical(result.exact, least_squares(nodes, edges)) }
  claim if succeeds {
    rules.is_rounded_within_limits(result.values, result.exact.values, nodes, edges, step, rounding)
  }

  claim if fails Problem(problem) { input.is_first_problem(problem, nodes, edges) }
  claim if fails StepProblem(problem) {
    input.is_valid(nodes, edges)
      and rules.can_be_met(nodes, edges)
      and rules.is_first_step_problem(
        problem,
        least_squares(nodes, edges).values,
        nodes,
        edges,
        step,
        rounding,
      )
  }

  exact = least_squares(nodes, edges)
  SteppedFit { values: steps.round(exact.values, nodes, edges, step, rounding), exact }
}

// Returns the fit from `least_worst_change`, along with its values rounded once to multiples of the
// step. A value is rounded the other way if it would otherwise cross a limit that reaches it.
pub fn least_worst_change_in_steps(
  nodes: [Node],
  edges: [Edge],
  step: Int,
  rounding: Round,
) -> SteppedFit fails Problem | StepProblem {
  claim if succeeds { identical(result.exact, least_worst_change(nodes, edges)) }
  claim if succeeds {
    rules.is_rounded_within_limits(result.values, result.exact.values, nodes, edges, step, rounding)
  }

  claim if fails Problem(problem) { input.is_first_problem(problem, nodes, edges) }
  claim if fails StepProblem(problem) {
    input.is_valid(nodes, edges)
      and rules.can_be_met(nodes, edges)
      and rules.is_first_step_problem(
        problem,
        least_worst_change(nodes, edges).values,
        nodes,
        edges,
        step,
        rounding,
      )
  }

  exact = least_worst_change(nodes, edges)
  SteppedFit { values: steps.round(exact.values, nodes, edges, step, rounding), exact }
}
