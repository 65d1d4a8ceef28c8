// Checks of an answer, which run on every call. The searches that find an answer aren't proved, but
// these are, so a bug in a search is a panic and never a wrong value.

part proofs/squares, proofs/worst_change

import ./fit { Block }
import ./fraction { Fraction }
import ./input { Edge, Node, are_in_range, is_valid, nearest_allowed, pull }
import ./rules { Rival }
import ./whole { Whole }

pub fn edges_hold(values: [Fraction], edges: [Edge]) -> Bool {
  proved require are_in_range(edges, values.size)

  claim result == rules.satisfies(values, edges)

  edges.all(edge => values[edge.from].compare(values[edge.to]) <= 0)
}

pub fn limits_hold(values: [Fraction], nodes: [Node]) -> Bool {
  claim result == rules.meets_limits(values, nodes)

  if values.size != nodes.size { return false }
  for index, node in nodes {
    if node.floor is some(floor) and values[index].compare_int(floor) < 0 { return false }
    if node.ceiling is some(ceiling) and values[index].compare_int(ceiling) > 0 { return false }
  }

  true
}

// Whether the first flows keep every node from falling, and the second keep every node from rising.
// If there are no second flows, the first have to do both.
pub fn is_balanced(
  nodes: [Node],
  edges: [Edge],
  values: [Fraction],
  supports: [Whole],
  restraints: List<Whole>?,
) -> Bool {
  proved require is_valid(nodes, edges)

  claim if result { rules.is_closest(values, nodes, edges) }

  proof balanced_is_closest(
    nodes,
    edges,
    values,
    supports,
    if restraints is some(flows) { flows[..] } else { supports },
  )
  if restraints is some(flows) {
    is_held(nodes, edges, values, supports, [-1]) and is_held(nodes, edges, values, flows, [1])
  } else {
    is_held(nodes, edges, values, supports, [-1, 1])
  }
}

// Whether the flows keep every node from moving in these directions, where -1 is down and 1 is up.
// What a node sends out less what it takes in has to make up for any pull that way, unless a limit
// stops it. Flow may only run forward, along edges whose ends are level.
fn is_held(
  nodes: [Node],
  edges: [Edge],
  values: [Fraction],
  flows: [Whole],
  directions: [Int],
) -> Bool {
  proved require is_valid(nodes, edges)

  claim if result and directions.has(-1) { holds_back(nodes, edges, values, flows, -1) }
  claim if result and directions.has(1) { holds_back(nodes, edges, values, flows, 1) }

  if values.size != nodes.size or flows.size != edges.size { return false }

  var sent = List.filled(nodes.size, Whole(0))
  for at, edge in edges {
    invariant every node in 0..nodes.size { sent[node].exact() == outflow(edges, flows, node, at) }
    invariant every done in 0..at {
      is_allowed_flow(flows[done], values[edges[done].from], values[edges[done].to])
    }

    flow = flows[at]
    if flow.sign() < 0 or (flow.sign() > 0 and values[edge.from] != values[edge.to]) {
      return false
    }

    sent[edge.from] = sent[edge.from].add(flow)
    sent[edge.to] = sent[edge.to].sub(flow)
  }

  for index, node in nodes {
    invariant every done in 0..index {
      (if directions.has(-1) {
        stays(nodes[done], values[done], sent[done].exact(), -1)
      } else {
        true
      })
        and (if directions.has(1) {
          stays(nodes[done], values[done], sent[done].exact(), 1)
        } else {
          true
        })
    }

    direction = pull(node, values[index]).compare(sent[index])
    limit = if direction < 0 { node.floor } else { node.ceiling }
    if directions.has(direction) and not values[index].is_at(limit) { return false }
  }

  true
}

pub fn is_nearest_its_mean(block: Block, values: [Fraction], nodes: [Node]) -> Bool {
  claim result == rules.is_nearest_its_mean(block, values, nodes)

  if values.size != nodes.size or block.nodes.is_empty() { return false }
  if not block.nodes.all(id => 0 <= id < nodes.size and values[id] == block.value) { return false }

  var weight = Whole(0), total = Whole(0)
  for at, member in block.nodes {
    invariant weight.exact() == block.nodes[..at].sum(id => nodes[id].weight)
    invariant total.exact() == block.nodes[..at].sum(id => nodes[id].weight * nodes[id].value)

    weight = weight.add(Whole(nodes[member].weight))
    total = total.add(Whole(nodes[member].weight).mul(Whole(nodes[member].value)))
  }

  side = block.value.top.mul(weight).compare(block.value.bottom.mul(total))
  side == 0
    or (side > 0 and block.nodes.any(id => block.value.is_at(nodes[id].floor)))
    or (side < 0 and block.nodes.any(id => block.value.is_at(nodes[id].ceiling)))
}

// Whether `path`, which lists edges by index, leads between two nodes that can't meet with changes
// of less than `worst`. A worst change of 0 needs no path.
pub fn is_forced(worst: Fraction, nodes: [Node], edges: [Edge], path: [Int]) -> Bool {
  proved require is_valid(nodes, edges)

  claim if result { rules.is_unavoidable(worst, nodes, edges) }

  if worst.top.sign() == 0 { return true }
  if path.is_empty() or not path.all(step => 0 <= step < edges.size) { return false }

  (from, to) = (edges[path[0]].from, edges[path[path.size - 1]].to)
  if not is_path(path, edges, from, to) { return false }
  if not is_as_costly(worst, nodes[from], nodes[to]) { return false }

  proof conflict_is_unavoidable(worst, nodes, edges, path, from, to)
  true
}

fn is_as_costly(worst: Fraction, first: Node, second: Node) -> Bool {
  claim result == costs_at_least(worst, first, second)

  gap = Whole(first.value).sub(Whole(second.value))
  (a, b) = (Whole(first.weight), Whole(second.weight))
  gap.mul(a).mul(b).mul(worst.bottom).compare(worst.top.mul(a.add(b))) >= 0
}

// Whether some node has to change by at least `worst`, just to get within its limits.
pub fn is_forced_by_limit(worst: Fraction, nodes: [Node]) -> Bool {
  proved require every node in nodes { node.weight > 0 }

  claim if result {
    every rival: Rival {
      if rival.scale > 0 and rival.meets_limits(nodes) { not rival.changes_less_than(worst, nodes) }
    }
  }

  for at, node in nodes {
    distance = Whole(nearest_allowed(node)).sub(Whole(node.value)).abs()
    if distance.mul(Whole(node.weight)).mul(worst.bottom).compare(worst.top) >= 0 {
      proof limit_is_unavoidable(worst, nodes, at, distance.exact())
      return true
    }
  }

  false
}

pub fn is_path(steps: [Int], edges: [Edge], from: Int, to: Int) -> Bool {
  claim if result { rules.is_path(steps, edges, from, to) }

  var reached = from
  for at, step in steps {
    invariant rules.is_path(steps[..at], edges, from, reached)

    if not (0 <= step < edges.size) or edges[step].from != reached { return false }
    reached = edges[step].to
  }

  reached == to
}
