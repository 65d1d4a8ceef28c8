// Finds the closest fit by squared error.
//
// Take any part of the graph and its weighted mean. A minimum cut finds the nodes that belong at or
// above that mean. If that's all of them, they all take the mean. Otherwise no edge between the two
// sides can bind, so each side is fitted in the same way by itself.

import ./cut { minimum_cut }
import ./fraction { Fraction }
import ./input { Edge, Node, pull }
import ./part { Part }
import ./whole { Whole }

pub data Solution {
  values: List<Fraction>,
  // How hard each edge pushes its ends apart, times the denominator of their value.
  flows: List<Whole>,
}

pub fn solve(nodes: [Node], edges: [Edge]) -> Solution {
  var values = nodes.map(node => Fraction(node.value)), flows = List.filled(edges.size, Whole(0))

  // This list stands in for the recursion, whose depth would depend on the input.
  var pending = Part.of_all(nodes.size, edges).split(_ => true)
  while pending.pop() is some(part) {
    members = part.node_ids.map(id => nodes[id])
    if part.edges.all(edge => members[edge.from].value <= members[edge.to].value) { continue }

    mean = weighted_mean(members)
    cut = minimum_cut(members.map(node => pull(node, mean)), part.edges)
    if cut.is_upper.has(false) {
      pending.append(part.split(edge => cut.is_upper[edge.from] == cut.is_upper[edge.to]))
    } else {
      for id in part.node_ids { values[id] = mean }
      for index, id in part.edge_ids { flows[id] = cut.flows[index] }
    }
  }

  Solution { values, flows }
}

fn weighted_mean(nodes: [Node]) -> Fraction {
  var total = Whole(0), weight = Whole(0)
  for node in nodes {
    total = total.add(Whole(node.weight).mul(Whole(node.value)))
    weight = weight.add(Whole(node.weight))
  }

  Fraction.of_wholes(total, weight)
}
