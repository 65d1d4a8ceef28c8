// Checks of an answer, which run on every call. The solvers that find an answer aren't proved, but
// these are, so a bug in a solver is a panic and never a wrong value.

part proofs/squares, proofs/worst_change

import ./fit { Block }
import ./fraction { Fraction }
import ./input { Edge, Node, are_in_range, is_valid, nearest_allowed, pull }
import ./rules { Rival }
import ./whole { Whole }

pub fn edges_hold(values: [Fraction], edges: [Edge]) -> Bool {
  proved require are_in_range(edges, values.size)

  claim result == rules.satisfies(values, edges)

  edges.all(edge => values[edge.from].compare(values[edge.to]) <= 0)
}

pub fn limits_hold(values: [Fraction], nodes: [Node]) -> Bool {
  claim result == rules.meets_limits(values, nodes)

  if values.size != nodes.size { return false }
  for index, node in nodes {
    if node.floor is some(floor) and values[index].compare_int(floor) < 0 { return false }
    if node.ceiling is some(ceiling) and values[index].compare_int(ceiling) > 0 { return false }
  }

  true
}

// The flow that keeps an edge's nodes from rising, where that isn't the one that keeps them from
// falling. The two only differ in a block that's at a limit.
pub data Restraint { edge: Int, flow: Whole }

// Whether the flows keep every node from falling, and from rising once the restraints replace them.
pub fn is_balanced(
  nodes: [Node],
  edges: [Edge],
  values: [Fraction],
  take flows: List<Whole>,
  restraints: [Restraint],
) -> Bool {
  proved require is_valid(nodes, edges)

  claim if result { rules.is_closest(values, nodes, edges) }

  if values.size != nodes.size or flows.size != edges.size { return false }

  // A node's pull, less what it sends out, plus what it takes in.
  var net_pulls = List.filled_by(nodes.size, at => pull(nodes[at], values[at]))
  for at, edge in edges {
    invariant are_net_pulls(net_pulls, nodes, edges, values, flows, at)

    if not can_carry(edge, flows[at], values) { return false }
    send(flows[at], edge, edit net_pulls)
  }

  if not is_held(nodes, values, net_pulls, -1) { return false }

  spec supports = flows
  prove holds_back(nodes, edges, values, supports, -1)  // No node can fall.
  for restraint in restraints {
    invariant are_net_pulls(net_pulls, nodes, edges, values, flows, edges.size)

    (at, flow) = (restraint.edge, restraint.flow)
    if not (0 <= at < edges.size and can_carry(edges[at], flow, values)) { return false }
    send(flow.sub(flows[at]), edges[at], edit net_pulls)
    spec before = flows
    flows[at] = flow
    proof one_flow_changes(edges, before, flows, at, nodes.size, edges.size)
  }

  if not is_held(nodes, values, net_pulls, 1) { return false }

  prove holds_back(nodes, edges, values, flows, 1)  // No node can rise.
  proof balanced_is_closest(nodes, edges, values, supports, flows)
  true
}

// Flow may only run forward, along an edge whose ends are level.
fn can_carry(edge: Edge, flow: Whole, values: [Fraction]) -> Bool {
  flow.sign() == 0 or (flow.sign() > 0 and values[edge.from] == values[edge.to])
}

fn send(amount: Whole, edge: Edge, edit net_pulls: [Whole]) {
  net_pulls[edge.from] = net_pulls[edge.from].sub(amount)
  net_pulls[edge.to] = net_pulls[edge.to].add(amount)
}

// Whether a limit stops every node that's still pulled in this direction, which is -1 for down and
// 1 for up.
fn is_held(nodes: [Node], values: [Fraction], net_pulls: [Whole], direction: Int) -> Bool {
  proved require nodes.size == values.size == net_pulls.size, direction == -1 or direction == 1

  claim if result {
    every at, net_pull in net_pulls { stays(nodes[at], values[at], net_pull.exact(), direction) }
  }

  for at, net_pull in net_pulls {
    if net_pull.sign() != direction { continue }

    limit = if direction < 0 { nodes[at].floor } else { nodes[at].ceiling }
    if not values[at].is_at(limit) { return false }
  }

  true
}

pub fn is_nearest_its_mean(block: Block, values: [Fraction], nodes: [Node]) -> Bool {
  claim result == rules.is_nearest_its_mean(block, values, nodes)

  if values.size != nodes.size or block.nodes.is_empty() { return false }
  if not block.nodes.all(id => 0 <= id < nodes.size and values[id] == block.value) { return false }

  var weight = Whole(0), total = Whole(0)
  for at, member in block.nodes {
    invariant weight.exact() == block.nodes[..at].sum(id => nodes[id].weight)
    invariant total.exact() == block.nodes[..at].sum(id => nodes[id].weight * nodes[id].value)

    weight = weight.add(Whole(nodes[member].weight))
    total = total.add(Whole(nodes[member].weight).mul(Whole(nodes[member].value)))
  }

  from_mean = block.value.top.mul(weight).compare(block.value.bottom.mul(total))
  from_mean == 0
    or (from_mean > 0 and block.nodes.any(id => block.value.is_at(nodes[id].floor)))
    or (from_mean < 0 and block.nodes.any(id => block.value.is_at(nodes[id].ceiling)))
}

// Whether `path`, which lists edges by index, leads between two nodes that can't meet with changes
// of less than `worst`. A worst change of 0 needs no path.
pub fn is_forced(worst: Fraction, nodes: [Node], edges: [Edge], path: [Int]) -> Bool {
  proved require is_valid(nodes, edges)

  claim if result { rules.is_unavoidable(worst, nodes, edges) }

  if worst.top.sign() == 0 { return true }
  if path.is_empty() or not path.all(index => 0 <= index < edges.size) { return false }

  (from, to) = (edges[path[0]].from, edges[path[path.size - 1]].to)
  if not is_path(path, edges, from, to) { return false }
  if not is_as_costly(worst, nodes[from], nodes[to]) { return false }

  proof conflict_is_unavoidable(worst, nodes, edges, path, from, to)
  true
}

fn is_as_costly(worst: Fraction, first: Node, second: Node) -> Bool {
  claim result == costs_at_least(worst, first, second)

  gap = Whole(first.value).sub(Whole(second.value))
  (a, b) = (Whole(first.weight), Whole(second.weight))
  gap.mul(a).mul(b).mul(worst.bottom).compare(worst.top.mul(a.add(b))) >= 0
}

// Whether some node has to change by at least `worst`, just to get within its limits.
pub fn is_forced_by_limit(worst: Fraction, nodes: [Node]) -> Bool {
  proved require every node in nodes { node.weight > 0 }

  claim if result {
    every rival: Rival {
      if rival.scale > 0 and rival.meets_limits(nodes) { not rival.changes_less_than(worst, nodes) }
    }
  }

  for at, node in nodes {
    distance = Whole(nearest_allowed(node)).sub(Whole(node.value)).abs()
    if distance.mul(Whole(node.weight)).mul(worst.bottom).compare(worst.top) >= 0 {
      proof limit_is_unavoidable(worst, nodes, at, distance.exact())
      return true
    }
  }

  false
}

pub fn is_path(path: [Int], edges: [Edge], from: Int, to: Int) -> Bool {
  claim if result { rules.is_path(path, edges, from, to) }

  var reached = from
  for at, index in path {
    invariant rules.is_path(path[..at], edges, from, reached)

    if not (0 <= index < edges.size) or edges[index].from != reached { return false }
    reached = edges[index].to
  }

  reached == to
}
