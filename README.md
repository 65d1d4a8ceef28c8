# isotonic

This Stet package adjusts numbers on the nodes of a directed graph as little as possible, so that they never decrease along an edge. That's known as isotonic regression. Use it when measured or estimated values break an order that has to hold, as when a larger package is priced below a smaller one. It can also keep the values within floors and ceilings, and round them to steps such as 5 cents.

## Getting started

In your own project, run `stet add DIR scope/isotonic`, where DIR is this folder. Each example on this page is a whole program, which you can save there as example.stet and run with `stet run example.stet`. Its comments show what it prints.

```stet
import scope/isotonic { Edge, Node }

fn main() {
  nodes = [Node { value: 3 }, Node { value: 8, weight: 2 }, Node { value: 6 }]
  edges = [Edge { from: 0, to: 1 }, Edge { from: 1, to: 2 }]

  fit = isotonic.least_squares(nodes, edges)
  Console.print("{fit.values}")  // [3, 22/3, 22/3]
  Console.print("{fit.blocks[1].nodes} are bound by {fit.blocks[1].edges}")  // [1, 2] are bound by [1]
}
```

An edge says that the node at index `from` must not exceed the one at index `to`, and edges may form cycles. Here 8 and 6 are in the wrong order, so they're pooled at their weighted mean. A value is any Int. A weight is any positive Int, and is 1 if you leave it out. A heavier node moves less.

For a longer example, run `stet run demo/main.stet` in this folder. It mends a price list in both modes, with limits and in steps.

## The two modes

| Call | What it minimizes |
|-|-|
| `least_squares(nodes, edges)` | The sum of each node's weight times the square of the distance that it moves |
| `least_worst_change(nodes, edges)` | The greatest of any node's weight times the distance that it moves |

A call either [fails](#failures) or returns a `Fit`:

| Field | What it holds |
|-|-|
| `values` | Each node's new value, as an exact `Fraction` |
| `blocks` | The pools of nodes that end up equal and are joined by edges. Each has its `value`, its `nodes` and the `edges` that bind it. `at_floor` and `at_ceiling` list its nodes that end up exactly at their own limits. A node that isn't pooled has a block to itself |
| `block_of` | The index of each node's block |
| `worst_change` | The greatest of any node's weight times the distance that it moved |
| `block_changes` | For each block, the new weighted total of its nodes minus the old |
| `total_change()` | The new weighted total minus the old. It's added up each time that you call it |

A `Fraction` is in lowest terms and prints as `22/3`. It has `==`, `compare(other)`, `numerator()`, `denominator()`, `to_float()` and `to_int(rounding)`, and `Fraction(22, 3)` makes one, or panics if the denominator isn't positive. Values that are all rounded to whole numbers in the same way, such as `:half_even`, still satisfy every edge and limit. For coarser steps, don't round those again, but see [Prices in steps](#prices-in-steps).

## Floors, ceilings and fixed values

A node may have a `floor`, a `ceiling` or both, and these are its limits. Each is any Int and is inclusive, so an equal floor and ceiling fix the node. Its own value may lie outside them.

```stet
import scope/isotonic { Edge, Node }

fn main() {
  nodes = [Node { value: 12, ceiling: 2 }, Node { value: 6 }, Node { value: 0, floor: 1 }]
  edges = [Edge { from: 0, to: 1 }, Edge { from: 1, to: 2 }]

  fit = isotonic.least_squares(nodes, edges)
  Console.print("{fit.values}")  // [2, 3, 3]
  Console.print("{fit.blocks[0].at_ceiling} {fit.total_change()}")  // [0] -10
}
```

Both calls return the best fit that satisfies every edge and limit. If the fit without limits already meets them all, they change no value. By squared error, a block takes its weighted mean, or else the nearest value that its nodes' limits allow. By worst change, a move that a limit forces counts like any other.

A floor reaches its own node, and every node that edges lead to from there. If it's above the ceiling of one of those, the call fails with `:limits_clash(clash)`, which prints as "node 1's floor of 9 is above node 3's ceiling of 5". The `Clash` says what to renegotiate:

| Field | What it holds |
|-|-|
| `ceiling_node`, `ceiling` | The first node whose ceiling is below a floor that reaches it, and that ceiling |
| `floor_node`, `floor` | The node with the highest floor that reaches it, or the first if several tie, and that floor |
| `path` | The indexes of the fewest edges that lead from `floor_node` to `ceiling_node`, in order. It's empty if they're the same node |

## Prices in steps

`least_squares_in_steps` and `least_worst_change_in_steps` also take a step and a way of rounding. They round each exact value once, to a multiple of the step.

```stet
import scope/isotonic { Edge, Node }

fn main() {
  nodes = [Node { value: 1117, weight: 3 }, Node { value: 1111, weight: 2 }]
  edges = [Edge { from: 0, to: 1 }]

  prices = isotonic.least_squares_in_steps(nodes, edges, 10, :half_up)
  Console.print("{prices.values}")  // [1110, 1110]
  Console.print("{prices.exact.values}")  // [5573/5, 5573/5]
}
```

They return a `SteppedFit`. Its `values` has one Int for each node, which is a multiple of the step and is less than one step from the exact value. Its `exact` is the `Fit` that you'd get with no step, so the blocks and changes there are those of the exact values. Rounding to a step can change the weighted total, go beyond `worst_change`, and move values that were already in order.

The step is any positive Int. Multiples are counted from 0, and may be negative.

| Rounding | Where a value between two multiples goes |
|-|-|
| `:half_even`, `:half_up`, `:half_down` | To the nearer. A tie goes to an even number of steps, away from 0 or toward 0 |
| `:floor`, `:ceiling` | Toward negative or positive infinity |
| `:down`, `:up` | Toward 0 or away from it |

The rounded values satisfy every edge and limit. **A limit outranks the way of rounding:** a value is rounded the other way if it would otherwise fall below a floor that reaches it, or rise above the ceiling of a node that it leads to. So in steps of 5, a price that's held at its floor of 1112 becomes 1115 and never 1110. Limits that are multiples of the step never have this effect.

## Failures

If several things are wrong, a call fails with the first of these that applies. The first four are cases of `Problem`. The rest are cases of `StepProblem`, which only a call with a step can give.

| Order | Failure | When |
|-|-|-|
| 1 | `too_large` | There are more than 2^30 nodes or edges. |
| 2 | `weight_not_positive(node)` | A weight is 0 or less. |
| 3 | `edge_out_of_range(edge)` | An edge names a node that doesn't exist. |
| 4 | `limits_clash(clash)` | A floor is above a ceiling that it reaches. |
| 5 | `step_not_positive` | The step is 0 or less, even if there are no nodes. |
| 6 | `rounded_out_of_range(node)` | A value won't fit in an Int when it's rounded as you asked. |
| 7 | `no_multiple_between(clash)` | A floor reaches a ceiling, and no multiple is within both, as with a price fixed at 1112 in steps of 5. |
| 8 | `rounded_out_of_range(node)` | A value won't fit in an Int once a limit has turned it the other way. |

A failure that names a node or an edge names the first one that's at fault. The `Clash` in `no_multiple_between` is the one that you'd get by moving every limit inward to a multiple, but it holds the nodes' own limits. You catch a `StepProblem` by its full name, as in `catch StepProblem.rounded_out_of_range(node) { … }`.

## What's proved and what's only tested

The proofs are about the calls that return, and take the claims of Stet's `big` and `graph` packages as given. What follows is about the exact fit, unless it mentions steps.

**The main promises are checked on every call.** The solvers aren't proved. Instead, each call checks its own answer and panics if a check fails, and it's proved that an answer which passes keeps these promises:

- Every edge and every limit holds, so nodes on a cycle have equal values. That goes for values in steps too.
- The fit is the best there is. No other fractions that satisfy the edges and limits have a smaller squared error than the fit from `least_squares`, or a smaller worst change than the fit from `least_worst_change`.
- Values that already satisfy every edge and limit come back unchanged.
- By squared error, each block takes its weighted mean, unless a floor holds it above that or a ceiling holds it below. If every block is at its mean, as it always is without limits, the weighted total is preserved.
- Limits are refused exactly when no fractions satisfy them and the edges, and the clash that's named is real.

**The details are proved of the code itself:**

- The blocks, `block_of`, `worst_change` and `block_changes` are just what the table of a `Fit`'s fields says. Each node is in exactly one block, and every edge between two blocks has room to spare. A block's lists ascend, and the blocks are in the order of their first nodes.
- Fractions are exact and in lowest terms, and compare by value. `to_int` rounds as it's told to, and never reverses the order of two fractions that are rounded in the same way.
- Each value in steps is a multiple of the step, less than one step from the value that you'd get with no step. It's rounded as you asked, unless the limits and edges rule that multiple out.
- A call only fails for a reason in the table of failures, and the first six come in that order and name the first node or edge at fault. Beyond those, it only fails if no multiples that fit in an Int satisfy the edges and limits.

**The rest is only tested,** by examples, against slow models on graphs of 6 nodes, and on random graphs of 60:

- The tests check that a call finishes, and passes its own checks without a panic. Scripts also run both modes on graphs of 50,000 nodes, and limit the time that `least_squares` takes on tables and chains of up to 400,000.
- They check which of the equally good fits `least_worst_change` picks, as [NOTES.md](NOTES.md) sets out. A node that conflicts with nothing keeps its value, and no node can be brought nearer to its own value without breaking an edge or a limit, or moving another node further.
- They check that a fit doesn't depend on how the graph is numbered, and that limits which it already meets change no value.
- They check which clash is named and that its path has the fewest edges, and also the order of the last two failures and the node that the last one names.
- They check `total_change()`, `to_float()` and printing, and that `to_int` gives every fitted value an Int that still meets its limits.

## Speed

These are the usual times on one core, with or without limits, and with the checks included. A table is a graph with rows and columns, in which each node must not exceed the next in its row or the next in its column. The random graphs have three edges for each node.

| Nodes | `least_squares` on chains, trees and tables | `least_squares` on random graphs | `least_worst_change` |
|-|-|-|-|
| 100,000 | 0.05 to 0.6 s | 0.2 to 3 s | 0.1 to 0.4 s |
| 1,000,000 | 0.6 to 8 s | 2 to 70 s | 0.8 to 8 s |

A step adds little. Values and weights that both use all 64 bits take up to six times as long. A million nodes with three million edges need about 500 MB, or 650 MB with limits.

Two kinds of input can take minutes:

- **`least_squares` can take quadratic time on graphs other than chains, trees and tables,** and there a limit or another order of the edges can make it far faster or slower. The slowest that are known are long, narrow grids in three dimensions. One of 2 × 2 × 50,000 nodes takes from a second to nearly three minutes. A table can be slow too, if it lacks edges in both its rows and its columns, or has extra ones other than repeats and diagonals. A chain may have any redundant edges.
- **`total_change()` can take quadratic time after `least_worst_change`,** since many separate conflicts with large, unrelated weights give it millions of digits. For a million nodes in separate chains of three, working it out and printing it takes 0.2 s with weights up to 100, 10 s with weights up to a million, 45 s with weights up to a billion, and about four minutes with 64-bit weights.

## What's where

| Path | What it holds |
|-|-|
| isotonic.stet | The calls and types that a program imports, with their claims |
| src/ | The solvers and the checks. A module's own tests are in the .tests file beside it |
| src/rules.stet and src/rules/ | What a right answer is, in the terms that the claims use |
| src/proofs/ | The proofs that were written by hand |
| proofs/ | What the prover has saved from its long searches |
| tests/ | Tests of the public calls, with the slow models and the helpers that tests share |
| test/ | Scripts that time large graphs in a built program |
| demo/ | The price list example |

`stet prove` proves the claims, and `stet test` runs the tests in src/, tests/ and demo/. `stet test --scripts` runs the scripts in test/ too, which takes a few minutes.
