// Finds edges that only say what other edges already do, and would keep a graph from being peeled.
//
// Finding all of them could take quadratic time. This finds those that repeat an edge, skip ahead
// on a chain, or cut across a square of a table. It leaves the edges on cycles alone.

import ./graphs { network_of }
import ./input { Edge }

const no_node: u32 = 0xffff_ffff

// What's known of where one node leads.
data Place {
  // Nodes are strung into lines, in which each leads to the next. A line is named by its last node.
  line: u32,
  is_first_in_line: Bool = true,
  // Where its first two needed edges go. A node in a table has no more.
  first: u32? = none,
  second: u32? = none,
}

// What's been learned so far of where all the nodes lead.
type Survey {
  places: List<Place>,
  // The latest node that was found to lead into each line, and to reach each node by two edges.
  line_visitors: List<u32>,
  node_visitors: List<u32>,
}

// Returns a flag for each edge. Without the flagged ones, each node still leads to all that it did.
pub fn implied_edges(node_count: Size, edges: [Edge]) -> List<Bool> {
  network = network_of(node_count, edges, :upward)
  var survey = Survey {
    places: List.filled_by(node_count, node => Place { line: u32(node) }),
    line_visitors: List.filled(node_count, no_node),
    node_visitors: List.filled(node_count, no_node),
  }

  // A component comes after all those that it reaches, and has a greater label.
  components = network.graph.strongly_connected_components()
  var is_implied = List.filled(edges.size, false), exits = List<(u32, u32)>()
  for from in components.order {
    exits.clear()
    for at, to in network.successors(from) {
      if components.labels[to] != components.labels[from] {
        exits.push((to, network.out_edges(from)[at]))
      }
    }

    exits.sort_by(((to, _)) => components.labels[to])
    for (to, index) in reverse exits {
      is_implied[index] = survey.has_reached(from, to)
      if not is_implied[index] { survey.keep(from, to) }
      survey.visit(from, to)
    }
  }

  is_implied
}

// Whether the edges that were visited from a node already lead to another. They have to be visited
// nearest first, so that the first edge into a line leads to the ends of all the later ones.
fn Survey.has_reached(self, from: u32, to: u32) -> Bool {
  @line_visitors[@places[to].line] == from or @node_visitors[to] == from
}

fn Survey.visit(edit self, from: u32, to: u32) {
  place = @places[to]
  @line_visitors[place.line] = from
  if place.first is some(node) { @node_visitors[node] = from }
  if place.second is some(node) { @node_visitors[node] = from }
}

// Records a needed edge. A node goes at the front of its nearest successor's line, if that's free.
fn Survey.keep(edit self, from: u32, to: u32) {
  if @places[from].first is none {
    @places[from].first = to
    if @places[to].is_first_in_line {
      @places[from].line = @places[to].line
      @places[to].is_first_in_line = false
    }
  } else if @places[from].second is none {
    @places[from].second = to
  }
}
