// Finds a fit whose worst change is as small as it can be. A node's change is its weight times the
// distance that it moves.
//
// Two nodes conflict if edges lead from one to the other and the first has the greater value. They
// at least have to meet, and the least worst change is what the costliest such meeting takes. Many
// fits are that good, so this picks one that leaves alone what it can.
//
// Limits are applied to a fit that ignores them. That only moves a node back toward its own value,
// or as far as any fit would have to move it, so the worst change is still the least.

import ./fraction { Fraction }
import ./input { Edge, Node, nearest_allowed }
import ./part { Part }
import ./reach { Reach, shortest_path }
import ./whole { Whole }

// A fraction that isn't in lowest terms, since most of these are only compared and then dropped.
data Ratio { top: Whole, bottom: Whole }

fn Ratio.new(n: Int) -> Ratio { Ratio { top: Whole(n), bottom: Whole(1) } }

fn Ratio.exceeds(self, other: Ratio) -> Bool {
  @top.mul(other.bottom).compare(other.top.mul(@bottom)) > 0
}

fn Ratio.at_most(self, limit: Int) -> Ratio {
  if @exceeds(Ratio(limit)) { Ratio(limit) } else { self }
}

fn Ratio.at_least(self, limit: Int) -> Ratio {
  if Ratio(limit).exceeds(self) { Ratio(limit) } else { self }
}

fn Ratio.within(take self, node: Node) -> Ratio {
  if node.floor is some(floor) and Ratio(floor).exceeds(self) { return Ratio(floor) }
  if node.ceiling is some(ceiling) { @at_most(ceiling) } else { self }
}

// Two nodes, and the change that it takes for them to meet.
data Conflict { from: Int, to: Int, cost: Fraction }

pub data Solution {
  values: List<Fraction>,
  // The indexes of edges that lead through the costliest conflict, if there's any conflict.
  path: List<Int>,
}

// The nodes' limits have to be tightened.
pub fn solve(nodes: [Node], edges: [Edge]) -> Solution {
  // Unless a limit puts it there, no node ends up above the greatest value that leads to it, or
  // below the least that it leads to.
  peaks = Reach.downward(nodes.size, edges)
    .best((a, b) => nodes[a].value > nodes[b].value)
    .map(node => nodes[node].value)
  troughs = Reach.upward(nodes.size, edges)
    .best((a, b) => nodes[a].value < nodes[b].value)
    .map(node => nodes[node].value)

  // So an edge can only bind if it's on the way between two nodes that conflict. Each group that
  // such edges join is fitted by itself, and a large conflict in one doesn't loosen the others.
  var values = nodes.map(node => Fraction(nearest_allowed(node)))
  var worst = Fraction(0), path = List<Int>()
  groups = Part.of_all(nodes.size, edges).split(edge => peaks[edge.from] > troughs[edge.to])
  for group in groups {
    members = group.node_ids.map(id => nodes[id])
    downward = Reach.downward(members.size, group.edges)
    upward = Reach.upward(members.size, group.edges)
    conflict = costliest_conflict(members, downward)
    if conflict.cost.compare(worst) > 0 {
      worst = conflict.cost
      path = shortest_path(members.size, group.edges, conflict.from, conflict.to)
        .map(index => Int(group.tags[index].id))
    }

    (lows, highs) = (shifted(members, conflict.cost, -1), shifted(members, conflict.cost, 1))
    lifters = downward.best((a, b) => lows[a].exceeds(lows[b]))
    limiters = upward.best((a, b) => highs[b].exceeds(highs[a]))

    // Each of these three never decreases along an edge, so neither does their median.
    var draft = List<Ratio>()
    for node, id in group.node_ids {
      middle = Ratio { top: Whole(troughs[id]).add(Whole(peaks[id])), bottom: Whole(2) }
      draft.push(clamped(middle, lows[lifters[node]], highs[limiters[node]]).within(members[node]))
    }

    for node, value in moved_back(members, draft, downward, upward) {
      values[group.node_ids[node]] = Fraction.of_wholes(value.top, value.bottom)
    }
  }

  Solution { values, path }
}

// Brings each node back toward its own value, as far as the edges and limits allow. Those that were
// raised go first, and then those that were lowered. The draft has to satisfy every edge and limit.
fn moved_back(nodes: [Node], draft: [Ratio], downward: Reach, upward: Reach) -> List<Ratio> {
  lows = List.filled_by(nodes.size, node => draft[node].at_most(nearest_allowed(nodes[node])))
  lifters = downward.best((a, b) => lows[a].exceeds(lows[b]))
  highs =
    List.filled_by(nodes.size, node => lows[lifters[node]].at_least(nearest_allowed(nodes[node])))
  upward.best((a, b) => highs[b].exceeds(highs[a])).map(limiter => highs[limiter])
}

// This is Newton's method. Each round lets every node drop as far as the allowance so far permits,
// pairs each node with the one below it that's then the highest, and raises the allowance to what
// the costliest of those pairs needs. A few rounds are usually enough.
fn costliest_conflict(nodes: [Node], downward: Reach) -> Conflict {
  var allowance = Ratio(0), from = 0, to = 0
  loop {
    cost = Fraction.of_wholes(allowance.top, allowance.bottom)
    lows = shifted(nodes, cost, -1)
    var has_grown = false
    for node, lifter in downward.best((a, b) => lows[a].exceeds(lows[b])) {
      needed = cost_of_meeting(nodes[lifter], nodes[node])
      if needed.exceeds(allowance) {
        (allowance, from, to) = (needed, lifter, node)
        has_grown = true
      }
    }

    if not has_grown { return Conflict { from, to, cost } }
  }
}

// The change to each of two nodes when they meet at their weighted mean. It's only positive if the
// first has the greater value.
fn cost_of_meeting(first: Node, second: Node) -> Ratio {
  gap = Whole(first.value).sub(Whole(second.value))
  (a, b) = (Whole(first.weight), Whole(second.weight))
  Ratio { top: gap.mul(a).mul(b), bottom: a.add(b) }
}

// Where each node would be after a change of this size, downward for -1 and upward for 1.
fn shifted(nodes: [Node], change: Fraction, direction: Int) -> List<Ratio> {
  shift = change.top.mul(Whole(direction))
  nodes.map(node => {
    bottom = change.bottom.mul(Whole(node.weight))
    Ratio { top: Whole(node.value).mul(bottom).add(shift), bottom }
  })
}

fn clamped(value: Ratio, low: Ratio, high: Ratio) -> Ratio {
  if low.exceeds(value) { low } else if value.exceeds(high) { high } else { value }
}
