# Reviews

## 2027-01-08, at d3cd64f

I found one bug, which is about speed. I saw no wrong answer and no panic.

### Bug: `least_squares` takes minutes on two plain curves that cross

**Input.** Two chains, where each node of the first must not exceed its partner in the second. The first's values fall, and the second's rise. Weights are 1, and there are no limits.

```stet
n = 200_000
nodes = List.filled_by(n, i => Node { value: if i % 2 == 0 { n - i } else { i } })
var edges = List<Edge>()
for i in 1..n {
  if i % 2 == 1 { edges.push(Edge { from: i - 1, to: i }) }
  if i >= 2 { edges.push(Edge { from: i - 2, to: i }) }
}

fit = isotonic.least_squares(nodes, edges)
```

**Right answer.** This fit, which has 58,579 blocks, within seconds. A short Python solver that's written for this shape gives the same fractions in under 3 s. The package itself takes 0.13 s on the same graph with the values `n - i + (i * i) % 101`.

**What it did.** It returned that fit after three minutes, in a built program that ran alone. Twice the nodes take about four times as long:

| Nodes | `least_squares` | `least_worst_change` | Squared error, in Python |
|-|-|-|-|
| 25,000 | 2.6 s | 0.03 s | 0.3 s |
| 50,000 | 11 s | 0.06 s | 0.4 s |
| 100,000 | 39 s | 0.1 s | 1.3 s |
| 200,000 | 187 s | 0.3 s | 2.7 s |

It's about as slow with `(i * i) % 101` added to each value as noise, or with the values `if i % 3 == 0 { i } else { n - i }`. Like patterns took over 20 s for 100,000 nodes on grids of 3 × m and 2 × 2 × m, with four runs sharing the machine.

The ticket on limits let a slow narrow grid stay, "with its warning". But that grid's values and weights span ten orders of magnitude, and the warning gave it as the slowest known, at 50 s for 200,000 nodes. These numbers are ordinary. For scale, the noisy grid of test/large.stet took 1.6 s here for 100,000 nodes, where the README has 1 s.

### For the owner to decide

These are deliberate and documented, but could hurt a user.

- **A limit outranks the way of rounding,** which is the open question in NOTES.md. A value of 1100 with a floor of 1112 gives 1115 in steps of 5, even by `:floor`. One price that's fixed at 1112 fails the whole list, even if no edge touches it.
- **The changes that are reported aren't those of the printed prices,** as the ticket asks. Values 1600 and 990, with weights 1 and 100 and the edge 0→1, give 1000 and 1000 in steps of 10, to the nearest. Their worst change is 1000 and their total rises by 400, while `exact` reports about 604 and 0.
- **By worst change, a large conflict can make a small one costly.** Take values 1000, 990, 10000 and 0, with weights 100, 1, 1 and 1, and edges 0→1, 0→3 and 2→3. The heavy node drops to 990, a change of 1000, where raising the light one by 10 would do. The ticket on limits has already said that lesser changes needn't be minimized.

### What I tried

All of it went through a separate program that added the package.

- 40,000 random graphs of up to 45 nodes, each with and without its limits, in both modes and all seven roundings, checked with exact fractions in Python. They had cycles, loops, repeated edges, many ties, and values, weights, limits and steps at the ends of an Int's range. I checked the values in steps, the order of the step's failures, the clash and its path, needless moves, limits that are already met, `total_change()`, `to_float()` and printing, and up to 25 nodes, which worst-change fit is picked. All agreed.
- About 1,450 inputs of 100,000 nodes, for time, on chains, trees, stars, cycles and grids, with patterned or noisy values, skewed weights and limits. Only `least_squares` on narrow grids took over 10 s.
- A chain of a million nodes in steps, with a floor that turns every value, and with both kinds of clash from end to end. All were right, in under 3 s together.

## 2027-01-08, second review, at 0e19bb7

I found two more bugs, both about the speed of `least_squares`. I saw no wrong answer and no panic. The bug above is still open, since no code has changed. These may share its cause, but each starts from an input that's fast and changes one argument, so a fix should be timed on all three. The times are from a built program that ran alone.

### Bug: fixing one price turns 0.2 s into five minutes

**Input.** A table of 8,000 rows and 50 columns, with falling, noisy values and weights of 1. One node is fixed at its own value.

```stet
n = 400_000
var nodes = List.filled_by(n, i => Node { value: n - i + (i * i) % 101 })
var edges = List<Edge>()
for i in 1..n {
  if i % 50 > 0 { edges.push(Edge { from: i - 1, to: i }) }
  if i >= 50 { edges.push(Edge { from: i - 50, to: i }) }
}

own = nodes[n / 2].value
nodes[n / 2] = Node { value: own, floor: own, ceiling: own }
fit = isotonic.least_squares(nodes, edges)
```

**Right answer.** One block at 200097, within seconds. The ticket on limits says that "a large fit takes about as long with limits as without", and the README gives about nine times as the most that they're known to slow it.

**What it did.** It returned that fit, but took over 1,000 times as long as without the limit.

| Nodes | No limit | One node fixed |
|-|-|-|
| 200,000 | 0.18 s | 23 s |
| 300,000 | 0.15 s | 12 s |
| 400,000 | 0.22 s | 292 s |

### Bug: listing the same edges in another order turns 0.2 s into 90 s

**Input.** Two product lines, with values that fall and rise five times, weights of 1 and no limits. The edges along the lines come first, and then those between the lines, as in the demo.

```stet
n = 200_000
nodes = List.filled_by(n, i => Node { value: (i % (n / 5) - n / 10).abs() })
var along = List<Edge>(), across = List<Edge>()
for i in 1..n {
  if i >= 2 { along.push(Edge { from: i - 2, to: i }) }
  if i % 2 > 0 { across.push(Edge { from: i - 1, to: i }) }
}

fit = isotonic.least_squares(nodes, along + across)
```

**Right answer.** The fit that `across + along` gives in 0.23 s, which has 11,716 blocks, within seconds. It's the same problem, and nothing tells a user that the order of edges matters.

**What it did.** It returned the same values after 90 s.

| Nodes | `across + along` | `along + across` |
|-|-|-|
| 50,000 | 0.05 s | 6.6 s |
| 100,000 | 0.15 s | 18 s |
| 200,000 | 0.23 s | 90 s |

Five lines with the values `n - i + (i * i) % 101` go from 0.14 s to 74 s in the same way. It isn't only those shapes or that order. At 100,000 nodes, with four runs sharing the machine:

- A random walk on a grid 30 wide took 0.6 s with its edges listed node by node, and 36 s with that list reversed.
- A chain in which each node has an edge from each of the eight before it, with the values `if i % 2 == 1 { i } else { n - i }`, took 0.25 s with that list reversed and 20 s with it shuffled. The plain chain, which imposes the same order, took 0.14 s.

### For the owner to decide

- **`total_change()` can take over 15 times as long as the README's example.** The README warns of quadratic time after `least_worst_change`, and gives 9 s for a million nodes with 64-bit weights. Take 333,333 separate chains of three, with values drawn from 2001 to 3000, 1001 to 2000 and 1 to 1000, and random weights. It took 7 s with weights up to 10^6, 28 s with weights up to 10^9, and 158 s with 64-bit weights, where the fit took 1 to 4 s. I didn't count it as a bug, since it's documented and the weights are extreme.

### What I tried

All of it went through a separate program that added the package.

- 972 inputs of up to 100,000 nodes, for time, in both modes. Their 27 shapes included zigzags, cubes, tiers, divisibility, transitive closures, and redundant or repeated edges. Each ran plain, mirrored and shuffled, and with skewed weights and floors. `least_worst_change` always took under 1 s.
- About 950 more timings of `least_squares` on chains and grids, changing only the order of the edges or only the limits.
- 6,000 random graphs of 100 to 1,500 nodes, with cycles, ties, limits and 64-bit numbers. Renumbering the nodes and edges changed no value in either mode, nor did limits drawn tightly around a fit that had none. A fit that was rounded to whole numbers came back unchanged from `least_squares`.
- The README's examples, the demo, catching a clash and a step's failures from another package, fractions at the ends of an Int's range, calls from 16 tasks, and printing and converting a total change of nine million characters. All worked.
