// Adjusts numbers on the nodes of a directed graph as little as possible, so that they never
// decrease along an edge. This is known as isotonic regression.

pub module
