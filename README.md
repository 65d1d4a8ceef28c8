# isotonic

A Stet package that adjusts numbers on the nodes of a directed graph as little as possible, so that they never decrease along an edge. This is known as isotonic regression. Use it when measured or estimated values break an order that has to hold, as when a larger package is priced below a smaller one.

Add it to your project with `stet add DIR scope/isotonic`, where DIR is this folder.

```stet
import scope/isotonic { Edge, Node }

fn main() {
  nodes = [Node { value: 3 }, Node { value: 8, weight: 2 }, Node { value: 6 }]
  edges = [Edge { from: 0, to: 1 }, Edge { from: 1, to: 2 }]  // `from` must not exceed `to`.

  fit = isotonic.least_squares(nodes, edges)
  Console.print("{fit.values}")  // [3, 22/3, 22/3]
  Console.print("{fit.blocks[1].nodes} are bound by {fit.blocks[1].edges}")  // [1, 2] are bound by [1]
}
```

demo/main.stet mends a price list in both modes. Run it with `stet run demo/main.stet`.

## Calls

| Call | What it minimizes |
|-|-|
| `least_squares(nodes, edges)` | The sum of each node's weight times the square of the distance that it moves |
| `least_worst_change(nodes, edges)` | The greatest of any node's weight times the distance that it moves |

A value is any Int, and a weight is any positive Int, which is 1 if you leave it out. Edges name nodes by index, and may form cycles. A call fails with `:weight_not_positive(node)` or `:edge_out_of_range(edge)`, or with `:too_large` beyond 2^30 nodes or edges. Otherwise it returns a `Fit`:

| Field | What it holds |
|-|-|
| `values` | Each node's new value, as an exact `Fraction` |
| `blocks` | The pools of nodes that end up equal and are joined by edges. Each has its `value`, its `nodes` and the `edges` that bind it. A node that isn't pooled has a block to itself |
| `block_of` | The index of each node's block |
| `worst_change` | The greatest of any node's weight times the distance that it moved |

A `Fraction` is in lowest terms and prints as `22/3`. It has `==`, `compare(other)`, `numerator()`, `denominator()`, `to_float()` and `to_int(rounding)`, and `Fraction(22, 3)` makes one. Values that are all rounded in the same way, such as `:half_even`, still satisfy every edge.

## How sure you can be

The searches aren't proved. Instead, **every call checks its own answer,** and panics if a check fails. It's proved that any answer which passes those checks has these properties, in exact arithmetic:

- Every edge holds, so nodes on a cycle have equal values.
- Values that already satisfy every edge come back unchanged.
- From `least_squares`, no other fractions that satisfy the edges have a smaller squared error. The weighted total is preserved, and each block's value is the weighted mean of the nodes that it lists.
- From `least_worst_change`, no node changes by more than `worst_change`, and no other fractions that satisfy the edges keep every change below it.

It's also proved that a call only fails for the bad input above, and always refuses that.

The rest is only tested, mostly against textbook formulas on small random graphs: that a call finishes and passes its checks, which nodes and edges each block lists, `block_of`, the `worst_change` from `least_squares`, which of the equally good fits `least_worst_change` picks, and a Fraction's lowest terms, rounding and printing.

## Speed

These are the ranges over the shapes in test/large.stet, such as chains, trees and grids, on one core and with the checks included. A grid of pure noise is the slowest.

| Nodes | `least_squares` | `least_worst_change` |
|-|-|-|
| 100,000 | 0.02 to 0.7 s | up to 0.1 s |
| 1,000,000 | 0.2 to 32 s | 0.2 to 2.4 s |

Values and weights that both use all 64 bits take two to six times as long. A million nodes with three million edges need about 650 MB.
