// Finds a fit whose worst change is as small as it can be. A node's change is its weight times the
// distance that it moves.
//
// Two nodes conflict if edges lead from one to the other and the first has the greater value. They
// at least have to meet, and the least worst change is what the costliest such meeting takes. Many
// fits are that good, so this picks one that leaves alone what it can.
//
// Limits are applied to a fit that ignores them. That only moves a node back toward its own value,
// or as far as any fit would have to move it, so the worst change is still the least.

import ./fraction { Fraction }
import ./input { Edge, Node, nearest_allowed }
import ./part { Part }
import ./reach { Reach, shortest_path }
import ./whole { Whole }

// A fraction that isn't in lowest terms, since most of these are only compared and then dropped.
data Ratio { top: Whole, bottom: Whole }

fn Ratio.new(n: Int) -> Ratio { Ratio { top: Whole(n), bottom: Whole(1) } }

fn Ratio.to_fraction(self) -> Fraction { Fraction.of_wholes(@top, @bottom) }

fn Ratio.exceeds(self, other: Ratio) -> Bool {
  @top.mul(other.bottom).compare(other.top.mul(@bottom)) > 0
}

fn Ratio.at_most(take self, limit: Ratio) -> Ratio {
  if @exceeds(limit) { limit } else { self }
}

fn Ratio.at_least(take self, limit: Ratio) -> Ratio {
  if limit.exceeds(self) { limit } else { self }
}

// Two members of a group, and the change that it takes for them to meet.
data Conflict { from: Int, to: Int, cost: Fraction }

pub data Solution {
  values: List<Fraction>,
  // The cost of the costliest conflict, and the indexes of edges that lead through it, if there's
  // any conflict.
  cost: Fraction = Fraction(0),
  path: List<Int> = [],
}

// The nodes' limits have to be tightened.
pub fn solve(nodes: [Node], edges: [Edge]) -> Solution {
  extremes = Extremes(nodes, edges)
  var solution = Solution { values: nodes.map(node => Fraction(nearest_allowed(node))) }

  // Each group is fitted by itself, so a large conflict in one doesn't loosen the others.
  for part in Part.of_all(nodes.size, edges).split(edge => extremes.can_bind(edge)) {
    group = Group(part, nodes)
    conflict = group.costliest_conflict()
    solution.keep_if_costlier(conflict, part)

    draft = group.draft(conflict.cost, at => extremes.halfway(part.node_ids[at]))
    for at, value in take group.moved_back(draft) { solution.values[part.node_ids[at]] = value }
  }

  solution
}

fn Solution.keep_if_costlier(edit self, conflict: Conflict, part: Part) {
  if conflict.cost.compare(@cost) <= 0 { return }

  @cost = conflict.cost
  @path = shortest_path(part.node_ids.size, part.edges, conflict.from, conflict.to)
    .map(at => Int(part.tags[at].id))
}

// For each node, the greatest value that leads to it, and the least that it leads to. Unless a
// limit puts it there, no node ends up above the first or below the second.
data Extremes { peaks: List<Int>, troughs: List<Int> }

fn Extremes.new(nodes: [Node], edges: [Edge]) -> Extremes {
  peaks = Reach.downward(nodes.size, edges)
    .best((a, b) => nodes[a].value > nodes[b].value)
    .map(node => nodes[node].value)
  troughs = Reach.upward(nodes.size, edges)
    .best((a, b) => nodes[a].value < nodes[b].value)
    .map(node => nodes[node].value)
  Extremes { peaks, troughs }
}

// An edge can only bind if it's on the way between two nodes that conflict.
fn Extremes.can_bind(self, edge: Edge) -> Bool { @peaks[edge.from] > @troughs[edge.to] }

fn Extremes.halfway(self, node: Int) -> Ratio {
  Ratio { top: Whole(@troughs[node]).add(Whole(@peaks[node])), bottom: Whole(2) }
}

// Nodes that are joined by edges that can bind.
data Group { members: List<Node>, downward: Reach, upward: Reach }

fn Group.new(part: Part, nodes: [Node]) -> Group {
  Group {
    members: part.node_ids.map(id => nodes[id]),
    downward: Reach.downward(part.node_ids.size, part.edges),
    upward: Reach.upward(part.node_ids.size, part.edges),
  }
}

// This is Newton's method. Each round lets every node drop as far as the allowance so far permits,
// pairs each node with the one below it that's then the highest, and raises the allowance to what
// the costliest of those pairs needs. A few rounds are usually enough.
fn Group.costliest_conflict(self) -> Conflict {
  var allowance = Ratio(0), from = 0, to = 0
  loop {
    cost = allowance.to_fraction()
    lows = shifted(@members, cost, -1)
    var has_grown = false
    for node, lifter in @downward.best((a, b) => lows[a].exceeds(lows[b])) {
      if lifter == node { continue }

      needed = cost_of_meeting(@members[lifter], @members[node])
      if needed.exceeds(allowance) {
        (allowance, from, to) = (needed, lifter, node)
        has_grown = true
      }
    }

    if not has_grown { return Conflict { from, to, cost } }
  }
}

// Puts each member as near to its target as changes within the allowance permit, and then within
// its limits. Neither the targets nor any of those bounds decrease along an edge, so nor does the
// draft.
fn Group.draft(self, allowance: Fraction, target_of: fn(Int) -> Ratio) -> List<Ratio> {
  (lows, highs) = (shifted(@members, allowance, -1), shifted(@members, allowance, 1))
  lifters = @downward.best((a, b) => lows[a].exceeds(lows[b]))
  limiters = @upward.best((a, b) => highs[b].exceeds(highs[a]))
  List.filled_by(@members.size, at => {
    var value = target_of(at).at_least(lows[lifters[at]]).at_most(highs[limiters[at]])
    if @members[at].floor is some(floor) { value = value.at_least(Ratio(floor)) }
    if @members[at].ceiling is some(ceiling) { value = value.at_most(Ratio(ceiling)) }
    value
  })
}

// Brings each node back toward its own value, as far as the edges and limits allow. Those that were
// raised go first, and then those that were lowered. The draft has to satisfy every edge and limit.
fn Group.moved_back(self, take draft: List<Ratio>) -> List<Fraction> {
  var lows = draft
  for at, edit low in lows { low = low.at_most(@nearest(at)) }
  lifters = @downward.best((a, b) => lows[a].exceeds(lows[b]))
  highs = List.filled_by(lows.size, at => @nearest(at).at_least(lows[lifters[at]]))
  @upward.best((a, b) => highs[b].exceeds(highs[a])).map(limiter => highs[limiter].to_fraction())
}

fn Group.nearest(self, at: Int) -> Ratio { Ratio(nearest_allowed(@members[at])) }

// The change to each of two nodes when they meet at their weighted mean. It's only positive if the
// first has the greater value.
fn cost_of_meeting(first: Node, second: Node) -> Ratio {
  gap = Whole(first.value).sub(Whole(second.value))
  (a, b) = (Whole(first.weight), Whole(second.weight))
  Ratio { top: gap.mul(a).mul(b), bottom: a.add(b) }
}

// Where each node would be after a change of this size, downward for -1 and upward for 1.
fn shifted(nodes: [Node], change: Fraction, direction: Int) -> List<Ratio> {
  shift = change.top.mul(Whole(direction))
  nodes.map(node => {
    bottom = change.bottom.mul(Whole(node.weight))
    Ratio { top: Whole(node.value).mul(bottom).add(shift), bottom }
  })
}
