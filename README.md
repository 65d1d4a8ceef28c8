# isotonic

A Stet package that adjusts numbers on the nodes of a directed graph as little as possible, so that they never decrease along an edge. This is known as isotonic regression. Use it when measured or estimated values break an order that has to hold, as when a larger package is priced below a smaller one.

Add it to your project with `stet add DIR scope/isotonic`, where DIR is this folder.

```stet
import scope/isotonic { Edge, Node }

fn main() {
  nodes = [Node { value: 3 }, Node { value: 8, weight: 2 }, Node { value: 6 }]
  edges = [Edge { from: 0, to: 1 }, Edge { from: 1, to: 2 }]  // `from` must not exceed `to`.

  fit = isotonic.least_squares(nodes, edges)
  Console.print("{fit.values}")  // [3, 22/3, 22/3]
  Console.print("{fit.blocks[1].nodes} are bound by {fit.blocks[1].edges}")  // [1, 2] are bound by [1]
}
```

demo/main.stet mends a price list in both modes, with and without limits, and prints it in steps of 5 cents too. Run it with `stet run demo/main.stet`.

## Calls

| Call | What it minimizes |
|-|-|
| `least_squares(nodes, edges)` | The sum of each node's weight times the square of the distance that it moves |
| `least_worst_change(nodes, edges)` | The greatest of any node's weight times the distance that it moves |

In both, no node can be brought nearer to its own value without breaking an edge or a limit, or moving another node further.

A value is any Int, and a weight is any positive Int, which is 1 if you leave it out. Edges name nodes by index, and may form cycles. A call either [fails](#failures) or returns a `Fit`:

| Field | What it holds |
|-|-|
| `values` | Each node's new value, as an exact `Fraction` |
| `blocks` | The pools of nodes that end up equal and are joined by edges. Each has its `value`, its `nodes` and the `edges` that bind it. `at_floor` and `at_ceiling` list its nodes that end up exactly at their own limits. A node that isn't pooled has a block to itself |
| `block_of` | The index of each node's block |
| `worst_change` | The greatest of any node's weight times the distance that it moved |
| `block_changes` | For each block, the new weighted total of its nodes minus the old |
| `total_change()` | The new weighted total minus the old. It's added up each time that you call it |

A `Fraction` is in lowest terms and prints as `22/3`. It has `==`, `compare(other)`, `numerator()`, `denominator()`, `to_float()` and `to_int(rounding)`, and `Fraction(22, 3)` makes one, or panics if the denominator isn't positive. Values that are all rounded to whole numbers in the same way, such as `:half_even`, still satisfy every edge and limit. For coarser steps, don't round those again, but see [Prices in steps](#prices-in-steps).

## Floors, ceilings and fixed values

A node may have a `floor`, a `ceiling` or both. Each is any Int and is inclusive, so an equal floor and ceiling fix the node. Its own value may lie outside them.

```stet
nodes = [Node { value: 12, ceiling: 2 }, Node { value: 6 }, Node { value: 0, floor: 1 }]
fit = isotonic.least_squares(nodes, [Edge { from: 0, to: 1 }, Edge { from: 1, to: 2 }])
Console.print("{fit.values}")  // [2, 3, 3]
Console.print("{fit.blocks[0].at_ceiling} {fit.total_change()}")  // [0] -10
```

Both calls return the best fit that satisfies every edge and limit. If the fit without limits already meets them all, they change no value. By squared error, a block takes its weighted mean, or else the nearest value that its nodes' limits allow. By worst change, a move that a limit forces counts like any other.

A floor reaches its own node, and every node that edges lead to from there. If it's above the ceiling of one of those, the call fails with `:limits_clash(clash)`, which prints as "node 1's floor of 9 is above node 3's ceiling of 5". The `Clash` says what to renegotiate:

| Field | What it holds |
|-|-|
| `ceiling_node`, `ceiling` | The first node whose ceiling is below a floor that reaches it, and that ceiling |
| `floor_node`, `floor` | The node with the highest floor that reaches it, or the first if several tie, and that floor |
| `path` | The indexes of the fewest edges that lead from `floor_node` to `ceiling_node`, in order. It's empty if they're the same node |

## Prices in steps

`least_squares_in_steps` and `least_worst_change_in_steps` also take a step and a way of rounding. They round each exact value once, to a multiple of the step.

```stet
nodes = [Node { value: 1117, weight: 3 }, Node { value: 1111, weight: 2 }]
prices = isotonic.least_squares_in_steps(nodes, [Edge { from: 0, to: 1 }], 10, :half_up)
Console.print("{prices.values}")  // [1110, 1110]
Console.print("{prices.exact.values}")  // [5573/5, 5573/5]
```

They return a `SteppedFit`. Its `values` has one Int for each node, which is a multiple of the step and is less than one step from the exact value. Its `exact` is the `Fit` that you'd get with no step, so the blocks and changes there are those of the exact values.

The step is any positive Int. Multiples are counted from 0, and may be negative.

| Rounding | Where a value between two multiples goes |
|-|-|
| `:half_even`, `:half_up`, `:half_down` | To the nearer. A tie goes to an even number of steps, away from 0 or toward 0 |
| `:floor`, `:ceiling` | Toward negative or positive infinity |
| `:down`, `:up` | Toward 0 or away from it |

The rounded values satisfy every edge and limit. **A limit outranks the way of rounding:** a value is rounded the other way if it would otherwise fall below a floor that reaches it, or rise above the ceiling of a node that it leads to. So in steps of 5, a price that's held at its floor of 1112 becomes 1115 and never 1110. Limits that are multiples of the step never have this effect.

## Failures

If several things are wrong, a call fails with the first of these that applies. The first four are cases of `Problem`. The rest are cases of `StepProblem`, which only a call with a step can give.

| Order | Failure | When |
|-|-|-|
| 1 | `too_large` | There are more than 2^30 nodes or edges. |
| 2 | `weight_not_positive(node)` | A weight is 0 or less. |
| 3 | `edge_out_of_range(edge)` | An edge names a node that doesn't exist. |
| 4 | `limits_clash(clash)` | A floor is above a ceiling that it reaches. |
| 5 | `step_not_positive` | The step is 0 or less, even if there are no nodes. |
| 6 | `rounded_out_of_range(node)` | A value won't fit in an Int when it's rounded as you asked. |
| 7 | `no_multiple_between(clash)` | A floor reaches a ceiling, and no multiple is within both, as with a price fixed at 1112 in steps of 5. |
| 8 | `rounded_out_of_range(node)` | A value won't fit in an Int once a limit has turned it the other way. |

A failure that names a node or an edge names the first one that's at fault. The `Clash` in `no_multiple_between` is the one that you'd get by moving every limit inward to a multiple, but it holds the nodes' own limits. You catch a `StepProblem` by its full name, as in `catch StepProblem.rounded_out_of_range(node) { … }`.

## How sure you can be

Each proof is about the calls that return, and takes the claims of Stet's `big` and `graph` packages as given. The rules are about the exact values, unless they mention steps. Rounding to a step can change the weighted total, go beyond `worst_change`, and move values that were already in order.

**Checked on every call.** The searches aren't proved. Instead, every call checks its own answer, and panics if a check fails. It's proved that any answer which passes those checks has these properties, in exact arithmetic:

- Every edge and every limit holds, so nodes on a cycle have equal values.
- Values that already satisfy every edge and limit come back unchanged.
- From `least_squares`, no other fractions that satisfy the edges and limits have a smaller squared error. Each block's value is the weighted mean of its nodes, or is above that and at one of their floors, or is below it and at one of their ceilings. If every block is at its mean, as it always is without limits, the weighted total is preserved.
- From `least_worst_change`, no other fractions that satisfy the edges and limits keep every change below `worst_change`.
- Limits are refused exactly when no fractions satisfy them and the edges. The clash is real: its nodes have that floor and that ceiling, the floor is the higher, and its path leads from one to the other.
- Values in steps satisfy every edge and limit too.

**Proved of the code itself,** in both modes:

- A call always refuses input that's too large, or else the first bad weight, or else the first bad edge. With no step, its only other failure is a clash.
- Each node is in exactly one block, `block_of` points to it, and the block has the node's value. No block is empty, and they're in the order of their first nodes.
- A block lists just the edges between its nodes, and those join all of its nodes together. Every other edge has room to spare. A block's nodes and edges are in ascending order.
- `at_floor` and `at_ceiling` list just the block's nodes that are at their own floor and ceiling, in ascending order.
- `worst_change` is the greatest of the nodes' changes, and each of `block_changes` is its block's new weighted total minus the old.
- `Fraction(n, d)` is n/d. Every Fraction is in lowest terms, as `numerator()` and `denominator()` give it, and `==` and `compare` go by value.
- `to_int` rounds as it's told to, gives an answer for any fraction within an Int's range, and never reverses the order of two fractions that are rounded in the same way.
- With a step, `exact` is the fit that you'd get without one. Each of `values` is a multiple of the step, and is less than one step from its exact value.
- Each value in steps is rounded once, as you asked. It only goes the other way if the limits and edges rule out the multiple that you asked for, which never happens without limits.
- A call with a step first refuses what a call without one would, then a step below 1, and then the first value that won't fit in an Int when it's rounded as asked. Beyond those, it only fails if no multiples that fit in an Int satisfy the edges and limits.
- The two limits that `no_multiple_between` names are real, its path leads from one to the other, and no multiple is within both.

**Only tested:**

- That a call finishes, and passes its checks without a panic. Both modes are compared with slow models on graphs of 6 nodes, and run on graphs of up to 50,000, with and without limits.
- Which clash is named, and that its path has the fewest edges, on graphs of 6 nodes.
- With a step, which clash is named, on graphs of 6 nodes.
- Which failure you get, and which node it names, if a limit makes a value round to a multiple that won't fit in an Int. A few examples cover that.
- That limits which the fit already meets change no value, and that numbering doesn't affect the fit, on graphs of 60 nodes.
- That `total_change()` adds up to the right total, on graphs of 60 nodes and a chain of 900. Each of its additions is proved.
- That `least_worst_change` moves no node needlessly, on graphs of 6 and 60 nodes. Its claims only limit the worst change.
- Which of the equally good fits `least_worst_change` picks, so also that a node which conflicts with nothing keeps its value. That's compared with a slow model of the rules in NOTES.md, on graphs of 6 nodes.
- That every fitted value is within an Int's range, and still meets its limits when `to_int` rounds it.
- That `to_float` gives the nearest float, and how a Fraction and a failure print.
- How long a call takes. For `least_squares`, test/tables.stet limits that on tables and chains of 100,000 to 400,000 nodes, with many curves, limits and orders of edges. test/patterns.stet does so on long, thin graphs of 80,000 nodes, or 30,000 with limits. Some other graphs can take minutes, as [Speed](#speed) says.

## Speed

All times are on one core, with the checks included. These are the ranges over the graphs in test/large.stet, where the random ones have three edges for each node.

| Nodes | `least_squares` on chains, trees and tables | `least_squares` on random graphs | `least_worst_change` |
|-|-|-|-|
| 100,000 | 0.05 to 0.4 s | 0.3 to 1.5 s | 0.1 to 0.3 s |
| 100,000, with limits | 0.05 to 0.6 s | 0.2 to 3 s | 0.1 to 0.4 s |
| 1,000,000 | 0.7 to 4.5 s | 3 to 29 s | 0.8 to 8 s |
| 1,000,000, with limits | 0.6 to 8 s | 2 to 71 s | 1 to 7 s |

A table has rows and columns, and each node must not exceed the next in its row or the next in its column. On a table, a tree or a chain, each of the cuts that `least_squares` makes takes linear time, whatever the values, the limits and the order of the nodes and edges. A chain may have any redundant edges. A table of 8,000 rows and 50 columns with falling values takes 0.4 s, or 0.7 s with one node fixed. The slowest table of 400,000 nodes that's known takes 3.3 s, with shuffled edges, and values and weights that span twelve orders of magnitude.

**On other graphs, `least_squares` can take quadratic time,** and a limit or another order of the edges can make it far faster or slower. The slowest inputs that are known are long, narrow grids in three dimensions. These have n = 200,000 nodes, numbered layer by layer from i = 0, and weights of 1:

| Grid | Values | Edges | Limits | Time |
|-|-|-|-|-|
| 2 × 2 × 50,000 | n - i + (i² mod 101) | Node by node | None | 0.9 s |
| 2 × 2 × 50,000 | The same | One direction at a time, the long one first | None | 160 s |
| 5 × 5 × 8,000 | The same | The same | None | 80 s |
| 5 × 5 × 8,000 | The same | The same | Node 100,000 fixed at its value | 150 s |
| 2 × 2 × 50,000 | i if 3 divides it, or else n - i | Node by node | None | 120 s |

A table can be slow too, if it lacks edges in both its rows and its columns, or has extra ones other than repeats and diagonals.

A step adds about 0.02 s for 100,000 nodes, or up to 0.1 s with limits, and ten times that for a million. Values and weights that both use all 64 bits take up to six times as long. A million nodes with three million edges need about 650 MB with limits, and 500 MB without.

`total_change()` usually adds little. But after `least_worst_change`, many separate conflicts with large, unrelated weights give it millions of digits, and it takes quadratic time. Take 333,333 separate chains of three, with values drawn from 2001 to 3000, 1001 to 2000 and 1 to 1000:

| Random weights up to | The fit | Working out and printing its total change |
|-|-|-|
| 100 | 1.5 s | 0.2 s |
| 10^6 | 1.7 s | 10 s |
| 10^9 | 2 s | 45 s |
| 2^63 - 1 | 6 s | 250 s |

A machine that's about twice as fast took 21 s and 110 s in all for the last two.
