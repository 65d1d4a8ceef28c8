# isotonic

A Stet package that adjusts numbers on the nodes of a directed graph as little as possible, so that they never decrease along an edge. This is known as isotonic regression. Use it when measured or estimated values break an order that has to hold, as when a larger package is priced below a smaller one.

Add it to your project with `stet add DIR scope/isotonic`, where DIR is this folder.

```stet
import scope/isotonic { Edge, Node }

fn main() {
  nodes = [Node { value: 3 }, Node { value: 8, weight: 2 }, Node { value: 6 }]
  edges = [Edge { from: 0, to: 1 }, Edge { from: 1, to: 2 }]  // `from` must not exceed `to`.

  fit = isotonic.least_squares(nodes, edges)
  Console.print("{fit.values}")  // [3, 22/3, 22/3]
  Console.print("{fit.blocks[1].nodes} are bound by {fit.blocks[1].edges}")  // [1, 2] are bound by [1]
}
```

demo/main.stet mends a price list in both modes. Run it with `stet run demo/main.stet`.

## Calls

| Call | What it minimizes |
|-|-|
| `least_squares(nodes, edges)` | The sum of each node's weight times the square of the distance that it moves |
| `least_worst_change(nodes, edges)` | The greatest of any node's weight times the distance that it moves |

In both, no node can be brought nearer to its own value without breaking an edge or moving another node further.

A value is any Int, and a weight is any positive Int, which is 1 if you leave it out. Edges name nodes by index, and may form cycles. A call fails with `:weight_not_positive(node)` or `:edge_out_of_range(edge)`, or with `:too_large` beyond 2^30 nodes or edges. Otherwise it returns a `Fit`:

| Field | What it holds |
|-|-|
| `values` | Each node's new value, as an exact `Fraction` |
| `blocks` | The pools of nodes that end up equal and are joined by edges. Each has its `value`, its `nodes` and the `edges` that bind it. A node that isn't pooled has a block to itself |
| `block_of` | The index of each node's block |
| `worst_change` | The greatest of any node's weight times the distance that it moved |

A `Fraction` is in lowest terms and prints as `22/3`. It has `==`, `compare(other)`, `numerator()`, `denominator()`, `to_float()` and `to_int(rounding)`, and `Fraction(22, 3)` makes one, or panics if the denominator isn't positive. Values that are all rounded in the same way, such as `:half_even`, still satisfy every edge.

## How sure you can be

Each proof is about the calls that return, and takes the claims of Stet's `big` and `graph` packages as given.

**Checked on every call.** The searches aren't proved. Instead, every call checks its own answer, and panics if a check fails. It's proved that any answer which passes those checks has these properties, in exact arithmetic:

- Every edge holds, so nodes on a cycle have equal values.
- Values that already satisfy every edge come back unchanged.
- From `least_squares`, no other fractions that satisfy the edges have a smaller squared error. The weighted total is preserved, and each block's value is the weighted mean of its nodes.
- From `least_worst_change`, no other fractions that satisfy the edges keep every change below `worst_change`.

**Proved of the code itself,** in both modes:

- A call only fails for the bad input above, and always refuses that. Unless the input is too large, the failure names the first bad weight, or else the first bad edge.
- Each node is in exactly one block, `block_of` points to it, and the block has the node's value. No block is empty, and they're in the order of their first nodes.
- A block lists just the edges between its nodes, and those join all of its nodes together. Every other edge has room to spare. A block's nodes and edges are in ascending order.
- `worst_change` is the greatest of the nodes' changes.
- `Fraction(n, d)` is n/d. Every Fraction is in lowest terms, as `numerator()` and `denominator()` give it, and `==` and `compare` go by value.
- `to_int` rounds as it's told to, gives an answer for any fraction within an Int's range, and never reverses the order of two fractions that are rounded in the same way.

**Only tested:**

- That a call finishes, and passes its checks without a panic. Both modes are compared with textbook formulas on graphs of 6 nodes, and run on graphs of up to 50,000.
- That `least_worst_change` moves no node needlessly, on graphs of 6 and 60 nodes. Its claims only limit the worst change.
- Which of the equally good fits `least_worst_change` picks, so also that a node which conflicts with no other keeps its value. That's compared with a slow model of the rules in NOTES.md, on graphs of 6 nodes.
- That every fitted value is within an Int's range.
- That `to_float` gives the nearest float, and how a Fraction and a failure print.
- How long a call takes. test/patterns.stet limits that for `least_squares`, on long, thin graphs of 80,000 nodes.

## Speed

These are the ranges over the shapes in test/large.stet, such as chains, trees and grids, on one core and with the checks included. Grids and random graphs of pure noise are the slowest of them.

| Nodes | `least_squares` | `least_worst_change` |
|-|-|-|
| 100,000 | 0.02 to 0.8 s | 0.02 to 0.13 s |
| 1,000,000 | 0.3 to 33 s | 0.4 to 3.6 s |

Values and weights that both use all 64 bits take two to six times as long. A million nodes with three million edges need about 650 MB.

Those aren't bounds, and `least_squares` can take quadratic time. The slowest input that's known is a grid three nodes wide, whose values and weights span ten or more orders of magnitude. It takes 9 s for 100,000 nodes and 50 s for 200,000.
