// Finds, for every node at once, the best node that it leads to or that leads to it, and for one
// node, the way to another.

import graph
import ./graphs { graph_of, network_of }
import ./input { Edge }

pub type Reach { graph: graph.Graph, components: graph.Components }

// Each node reaches itself, and the nodes that it must not exceed.
pub fn Reach.upward(node_count: Size, edges: [Edge]) -> Reach {
  Reach.along(graph_of(node_count, edges, :upward))
}

// Each node reaches itself, and the nodes that must not exceed it.
pub fn Reach.downward(node_count: Size, edges: [Edge]) -> Reach {
  Reach.along(graph_of(node_count, edges, :downward))
}

fn Reach.along(take links: graph.Graph) -> Reach {
  Reach { components: links.strongly_connected_components(), graph: links }
}

// Returns, for each node, one of the best nodes that it reaches. It takes linear time.
pub fn Reach.best(self, is_better: fn(Int, Int) -> Bool) -> List<Int> {
  var bests = List.filled_by(@graph.node_count, node => node)

  // A component comes after all those that it reaches, and its members all reach the same nodes.
  for component in 0..@components.count {
    members = @components.members(component)
    var best = Int(members[0])
    for member in members {
      for next in @graph.successors(member) {
        if is_better(bests[next], best) { best = bests[next] }
      }
    }

    for member in members { bests[member] = best }
  }

  bests
}

// The indexes of the fewest edges that lead from one node to another, which it has to reach.
pub fn shortest_path(node_count: Size, edges: [Edge], from: Size, to: Size) -> List<Int> {
  network = network_of(node_count, edges, :upward)
  path = network.shortest_path(from, to, List.filled(edges.size, u32(1)))
    else panic("edges lead from one node to the other")
  path.edges.map(index => Int(index))
}
