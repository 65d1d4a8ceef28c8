// Finds a minimum cut in linear time, if the graph can be taken apart one node at a time.
//
// A node with at most one edge in and one edge out has no choice to make. A surplus can only go on
// to the next node, and a shortage can only be met by way of the previous one. So the node hands it
// to that neighbor, joins that neighbor's side, and is peeled off the graph.
//
// Chains and trees peel from their ends, tables peel from their corners, and so do the parts that
// cuts leave of them. That doesn't depend on the surpluses, or on how anything is numbered.

import ./cut { Cut }
import ./input { Edge }
import ./part { Part }
import ./whole { Whole }

// This keeps peeling linear. Missing a longer detour can only make it get stuck.
const longest_detour = 64

// The last edge into or out of a node that's peeled, and the node that was at its other end just
// then. The edge may have been stretched past earlier nodes, so that needn't be its original end.
data Link { edge: u32, neighbor: u32 }

// A node, and the edges that it still had when it was peeled.
data PeeledNode {
  node: u32,
  previous: Link?,
  next: Link?,
  // Whether the edge from the previous node was stretched to the next, and then stood for both.
  is_bypassed: Bool,
}

// The way that the node hands over this surplus or shortage, if it can.
fn PeeledNode.outlet(self, surplus: Whole) -> Link? {
  if surplus.sign() < 0 { @previous } else { @next }
}

// An order in which a whole graph can be peeled.
pub type Plan { order: List<PeeledNode>, edge_count: Size }

// Returns none if peeling gets stuck. It leaves out the edges that are implied by the others.
pub fn plan(part: Part) -> Plan? {
  node_count = part.node_ids.size
  var rest = Remainder { edges: part.edges, nodes: List.filled(node_count, Junction {}) }
  for index, tag in part.tags {
    if not tag.is_implied { rest.attach(u32(index)) }
  }

  var order = List<PeeledNode>(), pending = List<u32>()
  for start in 0..node_count {
    pending.push(u32(start))
    while pending.pop() is some(node) {
      if not rest.nodes[node].can_be_peeled() { continue }

      peeled = rest.peel(node)
      if peeled.previous is some(link) { pending.push(link.neighbor) }
      if peeled.next is some(link) { pending.push(link.neighbor) }
      order.push(peeled)
    }
  }

  if rest.nodes.any(node => node.outgoing.count > 0) { return none }
  Plan { order, edge_count: part.edges.size }
}

pub fn Plan.cut(self, take surpluses: List<Whole>) -> Cut {
  // This leaves each node with what it had gathered by the time that it was peeled.
  for peeled in @order {
    if peeled.outlet(surpluses[peeled.node]) is some(link) {
      surpluses[link.neighbor] = surpluses[link.neighbor].add(surpluses[peeled.node])
    }
  }

  var is_upper = surpluses.map(surplus => surplus.sign() >= 0)
  var flows = List.filled(@edge_count, Whole(0))
  for peeled in reverse @order {
    if peeled.is_bypassed and peeled.previous is some(previous) and peeled.next is some(next) {
      flows[next.edge] = copy flows[previous.edge]
    }

    if peeled.outlet(surpluses[peeled.node]) is some(link) {
      is_upper[peeled.node] = is_upper[link.neighbor]
      flows[link.edge] = flows[link.edge].add(surpluses[peeled.node].abs())
    }
  }

  Cut { is_upper, flows }
}

// The indexes of some edges, combined by exclusive or. That's enough to name the last one left.
data EdgeSet { count: u32 = 0, combined: u32 = 0 }

fn EdgeSet.add(edit self, index: u32) {
  @count += 1
  @combined ^= index
}

fn EdgeSet.remove(edit self, index: u32) {
  @count -= 1
  @combined ^= index
}

fn EdgeSet.only(self) -> u32? {
  if @count == 1 { @combined } else { none }
}

data Junction { incoming: EdgeSet = EdgeSet {}, outgoing: EdgeSet = EdgeSet {} }

fn Junction.can_be_peeled(self) -> Bool { max(@incoming.count, @outgoing.count) == 1 }

// What's left of a graph. Its nodes lead to each other just as they did in the whole graph.
data Remainder { edges: List<Edge>, nodes: List<Junction> }

fn Remainder.peel(edit self, node: u32) -> PeeledNode {
  Junction { incoming, outgoing } = @nodes[node]
  previous = incoming.only().map(edge => Link { edge, neighbor: u32(@detach(edge).from) })
  next = outgoing.only().map(edge => Link { edge, neighbor: u32(@detach(edge).to) })
  var peeled = PeeledNode { node, previous, next, is_bypassed: false }
  if previous is some(from) and next is some(to) and not @has_detour(from.neighbor, to.neighbor) {
    @edges[from.edge].to = to.neighbor
    @attach(from.edge)
    peeled.is_bypassed = true
  }

  peeled
}

// Whether one node still leads to another, by way of nodes that have no other way out or no other
// way in. In a table, that's the other way around the square whose corner was just peeled, or
// around several squares if the edges between them are missing.
//
// A long way around runs along the next line, whose nodes may have edges to or from a third. An
// edge to it stops the walk forward, and an edge from it stops the walk back, so both walks are
// needed.
fn Remainder.has_detour(self, from: u32, to: u32) -> Bool {
  first = @only_successor(from) else return false
  last = @only_predecessor(to) else return false
  arrives(first, last, node => @only_successor(node))
    or arrives(last, first, node => @only_predecessor(node))
}

fn arrives(start: Int, goal: Int, advance: fn(Int) -> Int?) -> Bool {
  var node = start
  for _ in 0..longest_detour {
    if node == goal { return true }
    node = advance(node) else return false
  }

  false
}

fn Remainder.only_successor(self, node: Int) -> Int? {
  @nodes[node].outgoing.only().map(index => @edges[index].to)
}

fn Remainder.only_predecessor(self, node: Int) -> Int? {
  @nodes[node].incoming.only().map(index => @edges[index].from)
}

// An edge from a node to itself, as a cycle shrinks to, says nothing and is left out.
fn Remainder.attach(edit self, index: u32) {
  edge = @edges[index]
  if edge.from == edge.to { return }
  @nodes[edge.from].outgoing.add(index)
  @nodes[edge.to].incoming.add(index)
}

fn Remainder.detach(edit self, index: u32) -> Edge {
  edge = @edges[index]
  @nodes[edge.from].outgoing.remove(index)
  @nodes[edge.to].incoming.remove(index)
  edge
}
