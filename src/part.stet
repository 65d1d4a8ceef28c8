// A part of the caller's graph, numbered from 0 so that it can be worked on by itself.

import graph
import ./input { Edge, are_in_range }

pub data Part {
  // The caller's index for each of the part's nodes and edges, in ascending order.
  node_ids: List<Int>,
  edge_ids: List<Int>,
  // These name their ends by position in node_ids.
  edges: List<Edge>,
}

pub fn Part.of_all(node_count: Size, edges: [Edge]) -> Part {
  Part {
    node_ids: List.filled_by(node_count, id => id),
    edge_ids: List.filled_by(edges.size, id => id),
    edges: copy edges,
  }
}

// Drops the edges that don't pass `should_keep`, and returns the connected pieces that are left, in
// the order of their first nodes.
pub fn Part.split(self, should_keep: fn(Edge) -> Bool) -> List<Part> {
  var kept = List<Int>()
  for index, edge in @edges {
    if should_keep(edge) { kept.push(index) }
  }

  piece_of = number_pieces(@node_ids.size, @edges, kept)
  var pieces = List<Part>(), position_of = List<Int>()
  for node, number in piece_of {
    if number == pieces.size { pieces.push(Part { node_ids: [], edge_ids: [], edges: [] }) }
    edit piece = pieces[number]
    position_of.push(piece.node_ids.size)
    piece.node_ids.push(@node_ids[node])
  }

  for index in kept {
    edge = @edges[index]
    edit piece = pieces[piece_of[edge.from]]
    piece.edge_ids.push(@edge_ids[index])
    piece.edges.push(Edge { from: position_of[edge.from], to: position_of[edge.to] })
  }

  pieces
}

// Any way of putting each node on one of two sides.
pub spec data Sides { is_left: List<Bool> }

// Whether each of these edges has both of its ends on one side.
pub spec fn Sides.cuts_none(self, edges: [Edge], kept: [Int]) -> Bool {
  are_in_range(edges, @is_left.size) and every index in kept {
    0 <= index < edges.size and @is_left[edges[index].from] == @is_left[edges[index].to]
  }
}

// Whether nodes with the same number are always on the same side.
pub spec fn Sides.divides_none(self, numbers: [Int]) -> Bool {
  @is_left.size == numbers.size and every a in 0..numbers.size {
    every b in 0..numbers.size {
      if numbers[a] == numbers[b] { @is_left[a] == @is_left[b] }
    }
  }
}

// Numbers the pieces that the edges with the `kept` indexes join, from 0 and in the order of their
// first nodes. Returns the number of each node's piece.
pub fn number_pieces(node_count: Size, edges: [Edge], kept: [Int]) -> List<Int> {
  claim result.size == node_count
  claim if are_in_range(edges, node_count) {
    every index in kept {
      0 <= index < edges.size and result[edges[index].from] == result[edges[index].to]
    }
  }

  // A piece can't be divided without cutting one of those edges.
  claim every sides: Sides {
    if sides.is_left.size == node_count and sides.cuts_none(edges, kept) {
      sides.divides_none(result)
    }
  }

  var sets = graph.UnionFind.new()
  for at, index in kept {
    invariant every done in kept[..at] {
      0 <= done < edges.size
        and sets.smallest_in_set(edges[done].from) == sets.smallest_in_set(edges[done].to)
    }

    invariant every sides: Sides {
      if sides.is_left.size == node_count and sides.cuts_none(edges, kept) {
        every k in 0..node_count { sides.is_left[sets.smallest_in_set(k)] == sides.is_left[k] }
      }
    }

    _ = sets.union(edges[index].from, edges[index].to)
  }

  // A set's root is its first node, so the root has a number before any other node asks for it.
  roots = sets.labels(node_count)
  var numbers = List<Int>(), count = 0
  for node, root in roots {
    invariant numbers.size == node
    invariant every k in 0..node {
      0 <= numbers[k] < count and roots[k] <= k and numbers[k] == numbers[roots[k]]
    }

    invariant every a in 0..node {
      every b in 0..node {
        if numbers[a] == numbers[b] { roots[a] == roots[b] }
      }
    }

    numbers.push(if root == node { count } else { numbers[root] })
    if root == node { count += 1 }
  }

  numbers
}
