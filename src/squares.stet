// Finds the closest fit by squared error.
//
// Take any part of the graph and its weighted mean. A minimum cut finds the nodes that belong at or
// above that mean. If that's all of them, they all take the mean. Otherwise no edge between the two
// sides can bind, so each side is fitted in the same way by itself.
//
// If limits are in the way of the mean, the part is split at one of those instead. Two cuts find
// the nodes that belong below it and above it, and the rest stay right at it.

import ./checks { Restraint }
import ./cut { Cut }
import ./fraction { Fraction }
import ./input { Edge, Node, nearest_allowed, pull }
import ./minimum_cut { minimum_cut }
import ./part { Part }
import ./whole { Whole }

pub data Solution {
  values: List<Fraction>,
  // How hard each edge pushes its ends apart, times the denominator of their value. These keep the
  // nodes from falling, and from rising too, except on the edges that have a restraint.
  flows: List<Whole>,
  restraints: List<Restraint> = [],
}

// The levels that a part's new values are known to lie strictly between. Its limits can only matter
// if they do too.
data Span { above: Int? = none, below: Int? = none }

fn Span.has(self, level: Int) -> Bool {
  not (@above is some(low) and level <= low) and not (@below is some(high) and level >= high)
}

data Task { part: Part, span: Span }

// The nodes' limits have to be tightened.
pub fn solve(nodes: [Node], edges: [Edge]) -> Solution {
  nearest = nodes.map(node => nearest_allowed(node))
  var solution = Solution {
    values: nearest.map(value => Fraction(value)),
    flows: List.filled(edges.size, Whole(0)),
  }

  // This list stands in for the recursion, whose depth would depend on the input.
  var pending = List<Task>()
  pieces = Part.of_all(nodes.size, edges).with_implied_edges_flagged().split(_ => true)
  add_tasks(edit pending, pieces, _ => Span {})
  while pending.pop() is some(task) {
    ids = task.part.node_ids
    if task.part.edges.all(edge => nearest[ids[edge.from]] <= nearest[ids[edge.to]]) { continue }

    members = ids.map(id => nodes[id])
    mean = weighted_mean(members)
    if middle_obstacle(members, mean, task.span) is some(level) {
      solution.split_at_limit(task, members, level, edit pending)
    } else {
      solution.split_at_mean(task, members, mean, edit pending)
    }
  }

  solution
}

fn add_tasks(edit pending: List<Task>, take pieces: List<Part>, span_of: fn(Part) -> Span) {
  for piece in take pieces { pending.push(Task { span: span_of(piece), part: piece }) }
}

// Settles the whole part at its mean, or else leaves each side of the cut to be fitted.
fn Solution.split_at_mean(
  edit self,
  task: Task,
  members: [Node],
  mean: Fraction,
  edit pending: List<Task>,
) {
  Task { part, span } = task
  cut = minimum_cut(members.map(node => pull(node, mean)), part)
  if cut.is_upper.has(false) {
    pieces = part.split(edge => cut.is_upper[edge.from] == cut.is_upper[edge.to])
    add_tasks(edit pending, pieces, _ => span)
    return
  }

  for id in part.node_ids { @values[id] = mean }
  for at, tag in part.tags { @flows[tag.id] = cut.flows[at] }
}

// Where a node belongs, compared with a level.
type Placement = below | at_level | above

// Settles the members that belong at this level, and leaves those below and above it to be fitted.
fn Solution.split_at_limit(
  edit self,
  task: Task,
  members: [Node],
  level: Int,
  edit pending: List<Task>,
) {
  Task { part, span } = task
  at_least = cut_at_least(level, part, members)
  at_most = cut_at_most(level, part, members, at_least)
  placements = List.filled_by(members.size, at => {
    if not at_least.is_upper[at] { return Placement.below }
    if at_most.is_upper[at] { :at_level } else { :above }
  })

  value = Fraction(level)
  for at, id in part.node_ids {
    if placements[at] is :at_level { @values[id] = value }
  }

  for at, edge in part.edges {
    if placements[edge.from] is :at_level and placements[edge.to] is :at_level {
      id = part.tags[at].id
      @flows[id] = at_least.flows[at]
      if at_most.flows[at] != @flows[id] {
        @restraints.push(Restraint { edge: id, flow: at_most.flows[at] })
      }
    }
  }

  // A piece's nodes all have the same placement, so its first node can speak for it.
  pieces = part.split(edge => {
    placements[edge.from] == placements[edge.to] and placements[edge.from] is not :at_level
  })

  add_tasks(edit pending, pieces, piece => {
    is_below = placements[part.position_of(piece.node_ids[0])] is :below
    if is_below { Span { ..span, below: level } } else { Span { ..span, above: level } }
  })
}

// The upper side of this cut is the members that belong at or above the level.
//
// A limit has to outweigh any pull, but that takes no large number, since limits are tightened. A
// floor that holds a node up also holds up all that it leads to, so none of those has a shortage to
// drag it down. A ceiling that holds a node down also holds down all that lead to it, so none of
// those has a surplus to send it. Then even a shortage of 1 is never filled, and keeps it below.
fn cut_at_least(level: Int, part: Part, members: [Node]) -> Cut {
  value = Fraction(level)
  surpluses = members.map(node => {
    if node.floor is some(floor) and floor >= level { return Whole(0) }
    if node.ceiling is some(ceiling) and ceiling < level { return Whole(-1) }
    pull(node, value)
  })

  minimum_cut(surpluses, part)
}

// The same cut upside down, so its upper side is the members that belong at or below the level. It
// needn't weigh again the ones that `at_least` has put below.
fn cut_at_most(level: Int, part: Part, members: [Node], at_least: Cut) -> Cut {
  value = Fraction(level)
  surpluses = List.filled_by(members.size, at => {
    node = members[at]
    if not at_least.is_upper[at] or node.ceiling == level { return Whole(0) }
    if node.floor is some(floor) and floor > level { return Whole(-1) }
    Whole(0).sub(pull(node, value))
  })

  minimum_cut(surpluses, part.reversed())
}

// The median of the limits that are in the way of the mean. A split there leaves each side with at
// most half of them, where a split at the furthest might only settle one node.
fn middle_obstacle(nodes: [Node], mean: Fraction, span: Span) -> Int? {
  var obstacles = List<Int>()
  for node in nodes {
    if node.floor is some(floor) and span.has(floor) and mean.compare_int(floor) <= 0 {
      obstacles.push(floor)
    }

    if node.ceiling is some(ceiling) and span.has(ceiling) and mean.compare_int(ceiling) >= 0 {
      obstacles.push(ceiling)
    }
  }

  obstacles.sort()
  obstacles.get(obstacles.size / 2)
}

fn weighted_mean(nodes: [Node]) -> Fraction {
  var total = Whole(0), weight = Whole(0)
  for node in nodes {
    total = total.add(Whole(node.weight).mul(Whole(node.value)))
    weight = weight.add(Whole(node.weight))
  }

  Fraction.of_wholes(total, weight)
}
