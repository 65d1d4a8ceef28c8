// A part of the caller's graph, numbered from 0 so that it can be worked on by itself.

import graph
import ./input { Edge }

pub data Part {
  // The caller's index for each of the part's nodes and edges, in ascending order.
  node_ids: List<Int>,
  edge_ids: List<Int>,
  // These name their ends by position in node_ids.
  edges: List<Edge>,
}

pub fn Part.of_all(node_count: Size, edges: [Edge]) -> Part {
  Part {
    node_ids: List.filled_by(node_count, id => id),
    edge_ids: List.filled_by(edges.size, id => id),
    edges: copy edges,
  }
}

// Drops the edges that don't pass `should_keep`, and returns the connected pieces that are left, in
// the order of their first nodes.
pub fn Part.split(self, should_keep: fn(Edge) -> Bool) -> List<Part> {
  var sets = graph.UnionFind.new(), kept = List<Int>()
  for index, edge in @edges {
    if should_keep(edge) {
      _ = sets.union(edge.from, edge.to)
      kept.push(index)
    }
  }

  // A set's root is its first node, so the root has a piece before any other node asks for it.
  var pieces = List<Part>(), piece_of = List<Int>(), position_of = List<Int>()
  for node, root in sets.labels(@node_ids.size) {
    if root == node { pieces.push(Part { node_ids: [], edge_ids: [], edges: [] }) }
    piece_of.push(if root == node { pieces.size - 1 } else { piece_of[root] })
    edit piece = pieces[piece_of[node]]
    position_of.push(piece.node_ids.size)
    piece.node_ids.push(@node_ids[node])
  }

  for index in kept {
    edge = @edges[index]
    edit piece = pieces[piece_of[edge.from]]
    piece.edge_ids.push(@edge_ids[index])
    piece.edges.push(Edge { from: position_of[edge.from], to: position_of[edge.to] })
  }

  pieces
}
