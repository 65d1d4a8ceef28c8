// A part of the caller's graph, numbered from 0 so that it can be worked on by itself.

import graph
import ./implied { implied_edges }
import ./input { Edge, are_in_range }

pub data Part {
  // The caller's index for each of the part's nodes, in ascending order.
  node_ids: List<Int> = [],
  // These name their ends by position in node_ids. They're in the caller's order, and each has a
  // tag.
  edges: List<Edge> = [],
  tags: List<EdgeTag> = [],
}

pub data EdgeTag {
  // The caller's index for the edge.
  id: u32,
  // Whether it's known to say nothing that the unflagged edges don't.
  is_implied: Bool = false,
}

pub fn Part.of_all(node_count: Size, edges: [Edge]) -> Part {
  Part {
    node_ids: List.filled_by(node_count, id => id),
    edges: copy edges,
    tags: List.filled_by(edges.size, id => EdgeTag { id: u32(id) }),
  }
}

// The flags stay true of any piece that holds every path between its nodes, as the sides of a cut
// do, so they only have to be found once.
pub fn Part.with_implied_edges_flagged(take self) -> Part {
  for at, is_implied in implied_edges(@node_ids.size, @edges) { @tags[at].is_implied = is_implied }
  self
}

// Where one of the part's nodes is in node_ids. They ascend, so it can be found by halving.
pub fn Part.position_of(self, id: Int) -> Int { @node_ids.partition_point(other => other < id) }

// The same part, with every edge turned around.
pub fn Part.reversed(self) -> Part {
  Part { ..self, edges: @edges.map(edge => Edge { from: edge.to, to: edge.from }) }
}

// Drops the edges that don't pass `should_keep`, and returns the connected pieces that are left, in
// the order of their first nodes. A piece with no edges has nothing to fit, so it's left out.
pub fn Part.split(self, should_keep: fn(Edge) -> Bool) -> List<Part> {
  var kept = List<Int>()
  for index, edge in @edges {
    if should_keep(edge) { kept.push(index) }
  }

  piece_of = number_pieces(@node_ids.size, @edges, kept)
  var pieces = List<Part>(), positions = List<Int>()
  for node, number in piece_of {
    if number == pieces.size { pieces.push(Part {}) }
    edit piece = pieces[number]
    positions.push(piece.node_ids.size)
    piece.node_ids.push(@node_ids[node])
  }

  for index in kept {
    edge = @edges[index]
    edit piece = pieces[piece_of[edge.from]]
    piece.edges.push(Edge { from: positions[edge.from], to: positions[edge.to] })
    piece.tags.push(@tags[index])
  }

  pieces.retain(piece => not piece.edges.is_empty())
  pieces
}

// Any way of putting each node on one of two sides.
pub spec data Sides { is_left: List<Bool> }

// Whether each of these edges has both of its ends on one side.
pub spec fn Sides.cuts_none(self, edges: [Edge], kept: [Int]) -> Bool {
  are_in_range(edges, @is_left.size) and every index in kept {
    0 <= index < edges.size and @is_left[edges[index].from] == @is_left[edges[index].to]
  }
}

// Whether nodes with the same number are always on the same side.
pub spec fn Sides.divides_none(self, numbers: [Int]) -> Bool {
  @is_left.size == numbers.size and every a in 0..numbers.size {
    every b in 0..numbers.size {
      if numbers[a] == numbers[b] { @is_left[a] == @is_left[b] }
    }
  }
}

// Numbers the pieces that the edges with the `kept` indexes join, from 0 and in the order of their
// first nodes. Returns the number of each node's piece.
pub fn number_pieces(node_count: Size, edges: [Edge], kept: [Int]) -> List<Int> {
  claim result.size == node_count
  claim if are_in_range(edges, node_count) {
    every index in kept {
      0 <= index < edges.size and result[edges[index].from] == result[edges[index].to]
    }
  }

  // A piece can't be divided without cutting one of those edges.
  claim every sides: Sides {
    if sides.is_left.size == node_count and sides.cuts_none(edges, kept) {
      sides.divides_none(result)
    }
  }

  var sets = graph.UnionFind.new()
  for at, index in kept {
    invariant every done in kept[..at] {
      0 <= done < edges.size
        and sets.smallest_in_set(edges[done].from) == sets.smallest_in_set(edges[done].to)
    }

    invariant every sides: Sides {
      if sides.is_left.size == node_count and sides.cuts_none(edges, kept) {
        every k in 0..node_count { sides.is_left[sets.smallest_in_set(k)] == sides.is_left[k] }
      }
    }

    _ = sets.union(edges[index].from, edges[index].to)
  }

  // A set's root is its first node, so the root has a number before any other node asks for it.
  roots = sets.labels(node_count)
  var numbers = List<Int>(), count = 0
  for node, root in roots {
    invariant numbers.size == node
    invariant every k in 0..node {
      0 <= numbers[k] < count and roots[k] <= k and numbers[k] == numbers[roots[k]]
    }

    invariant every a in 0..node {
      every b in 0..node {
        if numbers[a] == numbers[b] { roots[a] == roots[b] }
      }
    }

    numbers.push(if root == node { count } else { numbers[root] })
    if root == node { count += 1 }
  }

  numbers
}
