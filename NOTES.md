# Notes

## Open questions
- **Do weights count in the worst change?** SPEC.md doesn't say. Here they do: a node's change is its weight times the distance that it moves. With every weight left at 1, that's the plain distance.
- **Is a tie a block?** Here it is. A block is all the nodes that end up equal and are joined by edges, even if they were equal to begin with. The edges that bind it are all the edges between its nodes.
- **May a weight be 0?** Here it may not, since such a node has no one closest value, and a block of them has no mean.

## Rules that must always hold
1. Every edge holds in the result, so nodes on a cycle get equal values.
2. Values that already satisfy every edge come back unchanged.
3. In squared-error mode, no other values that satisfy the edges are as close.
4. In squared-error mode, each block takes exactly its weighted mean, so the weighted total is preserved.
5. In worst-change mode, no other values that satisfy the edges have a smaller worst change.
6. Nothing is rounded and nothing overflows, whatever the values and weights.
