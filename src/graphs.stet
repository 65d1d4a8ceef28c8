// Hands edges to the graph package. They have to have been validated.

import graph
import ./input { Edge }

// Upward follows each edge from `from` to `to`, and downward goes against it.
pub type Direction = upward | downward

// An edge's ends, in the order that they're met.
pub fn Direction.ends(self, edge: Edge) -> (Int, Int) {
  if self is :upward { (edge.from, edge.to) } else { (edge.to, edge.from) }
}

pub fn graph_of(node_count: Size, edges: [Edge], direction: Direction) -> graph.Graph {
  build(edges, direction, pairs => graph.Graph.from_edges(node_count, pairs))
}

// A network also knows the index of each edge, so it costs more than a graph.
pub fn network_of(node_count: Size, edges: [Edge], direction: Direction) -> graph.Network {
  build(edges, direction, pairs => graph.Network.from_edges(node_count, pairs))
}

fn build<T: Owned>(edges: [Edge], direction: Direction, from_edges: fn([(Int, Int)]) -> T?) -> T {
  from_edges(edges.map(edge => direction.ends(edge))) else panic("the edges have been validated")
}
