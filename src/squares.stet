// Finds the closest fit by squared error.
//
// Take any part of the graph and its weighted mean. A minimum cut finds the nodes that belong at or
// above that mean. If that's all of them, they all take the mean. Otherwise no edge between the two
// sides can bind, so each side is fitted in the same way by itself.
//
// If limits are in the way of the mean, the part is split at one of those instead. Two cuts find
// the nodes that belong below it and above it, and the rest stay right at it.

import ./cut { minimum_cut }
import ./fraction { Fraction }
import ./input { Edge, Node, nearest_allowed, pull }
import ./part { Part }
import ./whole { Whole }

pub data Solution {
  values: List<Fraction>,
  // How hard each edge pushes its ends apart, times the denominator of their value. The first flows
  // keep the nodes from falling, and the second keep them from rising. They only differ at a limit,
  // so until a part is split at one, the first do both jobs.
  supports: List<Whole>,
  restraints: List<Whole>? = none,
}

// The levels that a part's new values are known to lie strictly between. Its limits can only matter
// if they do too.
data Span { above: Int? = none, below: Int? = none }

fn Span.has(self, level: Int) -> Bool {
  not (@above is some(low) and level <= low) and not (@below is some(high) and level >= high)
}

data Task { part: Part, span: Span }

// The nodes' limits have to be tightened.
pub fn solve(nodes: [Node], edges: [Edge]) -> Solution {
  nearest = nodes.map(node => nearest_allowed(node))
  var solution = Solution {
    values: nearest.map(value => Fraction(value)),
    supports: List.filled(edges.size, Whole(0)),
  }

  // This list stands in for the recursion, whose depth would depend on the input.
  var pending = List<Task>()
  add_tasks(
    edit pending,
    Part.of_all(nodes.size, edges).with_implied_edges_flagged().split(_ => true),
    Span {},
  )
  while pending.pop() is some(Task { part, span }) {
    ids = part.node_ids
    if part.edges.all(edge => nearest[ids[edge.from]] <= nearest[ids[edge.to]]) { continue }

    members = ids.map(id => nodes[id])
    mean = weighted_mean(members)
    if middle_obstacle(members, mean, span) is some(level) {
      sides = solution.settle_at(level, part, members)
      for piece in take part.split(edge => sides[edge.from] == sides[edge.to]) {
        side = sides[ids.partition_point(id => id < piece.node_ids[0])]
        rest = if side < 0 { Span { ..span, below: level } } else { Span { ..span, above: level } }
        if side != 0 { pending.push(Task { part: piece, span: rest }) }
      }

      continue
    }

    cut = minimum_cut(members.map(node => pull(node, mean)), part)
    if cut.is_upper.has(false) {
      add_tasks(
        edit pending,
        part.split(edge => cut.is_upper[edge.from] == cut.is_upper[edge.to]),
        span,
      )
    } else {
      for id in ids { solution.values[id] = mean }
      for index, tag in part.tags {
        solution.supports[tag.id] = cut.flows[index]
        if edit solution.restraints is some(flows) { flows[tag.id] = cut.flows[index] }
      }
    }
  }

  solution
}

fn add_tasks(edit pending: List<Task>, take parts: List<Part>, span: Span) {
  for part in take parts { pending.push(Task { part, span }) }
}

// The median of the limits that are in the way of the mean. A split there leaves each side with at
// most half of them, where a split at the furthest might only settle one node.
fn middle_obstacle(nodes: [Node], mean: Fraction, span: Span) -> Int? {
  var obstacles = List<Int>()
  for node in nodes {
    if node.floor is some(floor) and span.has(floor) and mean.compare_int(floor) <= 0 {
      obstacles.push(floor)
    }

    if node.ceiling is some(ceiling) and span.has(ceiling) and mean.compare_int(ceiling) >= 0 {
      obstacles.push(ceiling)
    }
  }

  obstacles.sort()
  obstacles.get(obstacles.size / 2)
}

// Settles the members of a part that belong at this level. Returns -1, 0 or 1 for each member, as
// it belongs below, at or above the level.
fn Solution.settle_at(edit self, level: Int, part: Part, members: [Node]) -> List<Int> {
  value = Fraction(level)

  // A floor that holds a node up holds up all that it leads to, so none of those has a shortage.
  // In the same way, no surplus can get to the nodes that a ceiling holds down.
  at_least = minimum_cut(
    members.map(node => {
      if node.floor is some(floor) and floor >= level { return Whole(0) }
      if node.ceiling is some(ceiling) and ceiling < level { return Whole(-1) }
      pull(node, value)
    }),
    part,
  )

  // This is the same cut, upside down. It needn't look again at the nodes that belong lower.
  at_most = minimum_cut(
    List.filled_by(members.size, at => {
      node = members[at]
      if not at_least.is_upper[at] or node.ceiling == level { return Whole(0) }
      if node.floor is some(floor) and floor > level { return Whole(-1) }
      Whole(0).sub(pull(node, value))
    }),
    part.reversed(),
  )

  sides = List.filled_by(members.size, at => Int(at_least.is_upper[at]) - Int(at_most.is_upper[at]))
  for at, id in part.node_ids {
    if sides[at] == 0 { @values[id] = value }
  }

  var restraints = @restraints.take() else copy @supports
  for at, edge in part.edges {
    if sides[edge.from] == 0 and sides[edge.to] == 0 {
      @supports[part.tags[at].id] = at_least.flows[at]
      restraints[part.tags[at].id] = at_most.flows[at]
    }
  }

  @restraints = restraints
  sides
}

fn weighted_mean(nodes: [Node]) -> Fraction {
  var total = Whole(0), weight = Whole(0)
  for node in nodes {
    total = total.add(Whole(node.weight).mul(Whole(node.value)))
    weight = weight.add(Whole(node.weight))
  }

  Fraction.of_wholes(total, weight)
}
