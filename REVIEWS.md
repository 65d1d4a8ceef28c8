# Reviews

## 2027-01-08, at d3cd64f

I found one bug, which is about speed. I saw no wrong answer and no panic.

### Bug: `least_squares` takes minutes on two plain curves that cross

**Input.** Two chains, where each node of the first must not exceed its partner in the second. The first's values fall, and the second's rise. Weights are 1, and there are no limits.

```stet
n = 200_000
nodes = List.filled_by(n, i => Node { value: if i % 2 == 0 { n - i } else { i } })
var edges = List<Edge>()
for i in 1..n {
  if i % 2 == 1 { edges.push(Edge { from: i - 1, to: i }) }
  if i >= 2 { edges.push(Edge { from: i - 2, to: i }) }
}

fit = isotonic.least_squares(nodes, edges)
```

**Right answer.** This fit, which has 58,579 blocks, within seconds. A short Python solver that's written for this shape gives the same fractions in under 3 s. The package itself takes 0.13 s on the same graph with the values `n - i + (i * i) % 101`.

**What it did.** It returned that fit after three minutes, in a built program that ran alone. Twice the nodes take about four times as long:

| Nodes | `least_squares` | `least_worst_change` | Squared error, in Python |
|-|-|-|-|
| 25,000 | 2.6 s | 0.03 s | 0.3 s |
| 50,000 | 11 s | 0.06 s | 0.4 s |
| 100,000 | 39 s | 0.1 s | 1.3 s |
| 200,000 | 187 s | 0.3 s | 2.7 s |

It's about as slow with `(i * i) % 101` added to each value as noise, or with the values `if i % 3 == 0 { i } else { n - i }`. Like patterns took over 20 s for 100,000 nodes on grids of 3 × m and 2 × 2 × m, with four runs sharing the machine.

The ticket on limits let a slow narrow grid stay, "with its warning". But that grid's values and weights span ten orders of magnitude, and the warning gave it as the slowest known, at 50 s for 200,000 nodes. These numbers are ordinary. For scale, the noisy grid of test/large.stet took 1.6 s here for 100,000 nodes, where the README has 1 s.

### For the owner to decide

These are deliberate and documented, but could hurt a user.

- **A limit outranks the way of rounding,** which is the open question in NOTES.md. A value of 1100 with a floor of 1112 gives 1115 in steps of 5, even by `:floor`. One price that's fixed at 1112 fails the whole list, even if no edge touches it.
- **The changes that are reported aren't those of the printed prices,** as the ticket asks. Values 1600 and 990, with weights 1 and 100 and the edge 0→1, give 1000 and 1000 in steps of 10, to the nearest. Their worst change is 1000 and their total rises by 400, while `exact` reports about 604 and 0.
- **By worst change, a large conflict can make a small one costly.** Take values 1000, 990, 10000 and 0, with weights 100, 1, 1 and 1, and edges 0→1, 0→3 and 2→3. The heavy node drops to 990, a change of 1000, where raising the light one by 10 would do. The ticket on limits has already said that lesser changes needn't be minimized.

### What I tried

All of it went through a separate program that added the package.

- 40,000 random graphs of up to 45 nodes, each with and without its limits, in both modes and all seven roundings, checked with exact fractions in Python. They had cycles, loops, repeated edges, many ties, and values, weights, limits and steps at the ends of an Int's range. I checked the values in steps, the order of the step's failures, the clash and its path, needless moves, limits that are already met, `total_change()`, `to_float()` and printing, and up to 25 nodes, which worst-change fit is picked. All agreed.
- About 1,450 inputs of 100,000 nodes, for time, on chains, trees, stars, cycles and grids, with patterned or noisy values, skewed weights and limits. Only `least_squares` on narrow grids took over 10 s.
- A chain of a million nodes in steps, with a floor that turns every value, and with both kinds of clash from end to end. All were right, in under 3 s together.
