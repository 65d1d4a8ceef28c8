# Notes

## Open questions
- **Do weights count in the worst change?** SPEC.md doesn't say. Here they do: a node's change is its weight times the distance that it moves. With every weight left at 1, that's the plain distance.
- **Should the lesser changes be minimized too, in worst-change mode?** Here no move is needless, but one node may move a lot to spare another a little, if both are settled along with a costlier conflict. The alternative is to minimize the second worst change, then the third, and so on, which takes a slower search.
- **Is a tie a block?** Here it is. A block is all the nodes that end up equal and are joined by edges, even if they were equal to begin with. The edges that bind it are all the edges between its nodes.
- **May a weight be 0?** Here it may not, since such a node has no one closest value, and a block of them has no mean.

## Rules that must always hold
1. Every edge holds in the result, so nodes on a cycle get equal values.
2. Values that already satisfy every edge come back unchanged.
3. In squared-error mode, no other values that satisfy the edges are as close.
4. In squared-error mode, each block takes exactly its weighted mean, so the weighted total is preserved.
5. In worst-change mode, no other values that satisfy the edges have a smaller worst change.
6. Nothing is rounded and nothing overflows, whatever the values and weights.
7. Each node is in exactly one block, which `block_of` points to, and a block lists just the edges that bind it.
8. A Fraction is in lowest terms, so == compares values. Values that are all rounded in the same way still satisfy every edge.
9. In both modes, no node can be brought nearer to its own value without breaking an edge or moving another node further.

## Other rules
Many fits have the least worst change. The one that's returned doesn't depend on how the nodes and edges are numbered, and is chosen like this:
- A node only moves toward nodes that it conflicts with, and never past them all. So a node that conflicts with none keeps its value.
- Conflicts that share no node on their paths, even by way of other conflicts, are settled separately, each with its own least worst change.
- Within that limit, a node goes as near as it can to halfway between the greatest value that leads to it and the least value that it leads to.
- Then the nodes that were raised come back down toward their own values as far as the edges allow, and after them, those that were lowered go back up.

If several things are wrong with the input, the failure names the first bad weight, or if there's none, the first bad edge. Input that's too large is refused as that, before either is looked at.
