# Notes

## Open questions
None.

## Rules that must always hold

### For both the exact fit and values in steps
1. Every edge and every limit holds, so nodes on a cycle get equal values. That's still so if the exact values are all rounded to whole numbers in the same way.
2. Limits are refused exactly when no values could satisfy them and the edges, or with a step no multiples of it, and the clash that's named is real.
3. On a table, or a chain with or without redundant edges, neither a limit, nor the order of the edges, nor curves that cross turn a fit of seconds into one of minutes.

### For the exact fit
4. Nothing is rounded and nothing overflows, whatever the values, weights and limits. A Fraction is in lowest terms, so == compares values.
5. No node can be brought nearer to its own value without breaking an edge or a limit, or moving another node further. So values that already satisfy every edge and limit come back unchanged.
6. If the fit without limits already meets them all, the limits change no value.
7. By squared error, no other values that satisfy the edges and limits are as close. Each block takes exactly its weighted mean if its nodes' limits allow that, and otherwise the nearest value that they allow. So the weighted total is preserved unless a limit keeps a block from its mean.
8. By worst change, no other values that satisfy the edges and limits have a smaller worst change. A node's change is its weight times the distance that it moves, even if a limit forces the move.
9. Each node is in exactly one block, which `block_of` points to. A block lists just the edges that bind it, and just the nodes that are at their own floor or ceiling.

### For values in steps
10. Each is a multiple of the step, less than one step from the node's value in the exact fit, which doesn't depend on the step. It's that value rounded once, in the way that was asked for, unless no multiples that satisfy the edges and limits could give the node that result.

## Other rules

### Which exact fit is picked by worst change
Many fits have the least worst change, and the lesser changes aren't minimized. The fit that's returned doesn't depend on how the nodes and edges are numbered, and is chosen like this:
- A node only moves toward nodes or limits that it conflicts with, and never past them all. So a node that conflicts with nothing keeps its value.
- Conflicts between nodes that share no node on their paths, even by way of other such conflicts, are settled separately, each with its own least worst change. That's so even if one limit reaches them both.
- At first the limits are ignored. Within the least worst change that its conflicts then have, a node goes as near as it can to halfway between the greatest value that leads to it and the least value that it leads to.
- Next, a node that's below a floor that reaches it goes up to that floor, and one that's above the ceiling of a node that it leads to goes down to that ceiling.
- Then the nodes that were raised come back down toward their own values as far as the edges and limits allow, and after them, those that were lowered go back up.
