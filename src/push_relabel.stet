// Finds a minimum cut of any graph, by the push-relabel method. It can take quadratic time.
//
// graph.Network.max_flow only takes 32-bit capacities, so it can't be used here.

import ./cut { Cut }
import ./input { Edge }
import ./whole { Whole }

// A way from a node to a neighbor, either along an edge or back against it. Each edge has an arc at
// both of its ends, and they never change, except to be turned around all at once.
data Arc { neighbor: u32, edge: u32, is_outgoing: Bool }

// The height of a node that can't reach a shortage.
const cut_off: u32 = 0xffff_ffff

// These only affect speed, and were chosen by timing. They're in units of one arc visited.
const lift_cost = 128
const fill_reward = 1024

// The wait before the next pull is the number of rounds so far, divided by this.
const pull_spacing = 4

type Flow {
  // A node's arcs are arcs[starts[node]..starts[node + 1]].
  starts: List<u32>,
  arcs: List<Arc>,
  // Where each node goes on looking for an arc that leads downhill.
  next_arcs: List<u32>,
  // A height is never more than the number of arcs between the node and the nearest shortage.
  heights: List<u32>,
  surpluses: List<Whole>,
  flows: List<Whole>,
  // Whether each flow is positive. This is read often, and it's much smaller than `flows`.
  is_used: List<Bool>,
  // Heights go stale as nodes are lifted one at a time, and a surplus then wanders. Lifting uses up
  // patience, filling a shortage earns some back, and when it runs out the heights are measured.
  patience: Int = 0,
}

pub fn cut(take surpluses: List<Whole>, edges: [Edge]) -> Cut {
  var flow = Flow(surpluses, edges), round = 0, next_pull = 0
  loop {
    active = flow.measure_heights()
    if active.is_empty() { break }

    // Pulling can undo what pushing has done, so it's tried less and less often. Pushing always
    // finishes once it's left alone for long enough.
    round += 1
    if not flow.push_surpluses(active) and round >= next_pull {
      flow.pull_shortages()
      next_pull = round + round / pull_spacing
    }
  }

  Cut { is_upper: flow.heights.map(height => height == cut_off), flows: take flow.flows }
}

fn Flow.new(take surpluses: List<Whole>, edges: [Edge]) -> Flow {
  var starts = List.filled(surpluses.size + 1, u32(0))
  for edge in edges {
    starts[edge.from] += 1
    starts[edge.to] += 1
  }

  // Each node's arcs are filled in from their end, which leaves `starts` at their start.
  for node in 1..starts.size { starts[node] += starts[node - 1] }
  var arcs = List.filled(2 * edges.size, Arc { neighbor: 0, edge: 0, is_outgoing: false })
  for index, edge in edges {
    starts[edge.from] -= 1
    arcs[starts[edge.from]] = Arc { neighbor: u32(edge.to), edge: u32(index), is_outgoing: true }
    starts[edge.to] -= 1
    arcs[starts[edge.to]] = Arc { neighbor: u32(edge.from), edge: u32(index), is_outgoing: false }
  }

  Flow {
    next_arcs: starts,
    starts,
    arcs,
    heights: List.filled(surpluses.size, cut_off),
    surpluses,
    flows: List.filled(edges.size, Whole(0)),
    is_used: List.filled(edges.size, false),
  }
}

// Sets each height to the true distance from a shortage. Returns the active nodes, which are those
// that have a surplus and aren't cut off.
fn Flow.measure_heights(edit self) -> List<u32> {
  var queue = List<u32>(), active = List<u32>()
  @heights.fill(cut_off)
  for node, surplus in @surpluses {
    if surplus.sign() < 0 {
      @heights[node] = 0
      queue.push(u32(node))
    }
  }

  var at = 0
  while at < queue.size {
    node = queue[at]
    at += 1
    if @surpluses[node].sign() > 0 { active.push(node) }
    for arc in @arcs[@starts[node]..@starts[node + 1]] {
      if @heights[arc.neighbor] == cut_off and (not arc.is_outgoing or @is_used[arc.edge]) {
        @heights[arc.neighbor] = @heights[node] + 1
        queue.push(arc.neighbor)
      }
    }
  }

  @next_arcs.copy_from(@starts)
  @patience = @arcs.size
  active
}

// Sweeps until patience runs out. Returns whether every surplus was used up or cut off by then.
fn Flow.push_surpluses(edit self, take active: List<u32>) -> Bool {
  while not active.is_empty() and @patience > 0 { active = @sweep(active) }
  active.is_empty()
}

// Moves the shortages toward the surpluses, and leaves the heights to be measured again.
//
// Surpluses merge as they're pushed. That can leave a large one to visit many small shortages in
// turn, which takes quadratic time. Pulling merges the shortages too.
fn Flow.pull_shortages(edit self) {
  @mirror()
  _ = @push_surpluses(@measure_heights())
  @mirror()
}

// Swaps surpluses with shortages, and turns every edge around. Each still carries the same flow.
fn Flow.mirror(edit self) {
  for edit surplus in @surpluses { surplus = Whole(0).sub(surplus) }
  for edit arc in @arcs { arc.is_outgoing = not arc.is_outgoing }
}

// Pushes each active node's surplus downhill, starting with the highest so that surpluses merge on
// their way. Returns the nodes that got stuck, were lifted, and are still active.
fn Flow.sweep(edit self, take active: List<u32>) -> List<u32> {
  active.sort_by_int(node => Int(@heights[node]))
  var lifted = List<u32>(), level = List<u32>(), below = List<u32>()
  while (below.last() else active.last()) is some(highest) {
    height = @heights[highest]
    swap(edit level, edit below)
    below.clear()
    while active.last() is some(node) and @heights[node] == height {
      level.push(node)
      _ = active.pop()
    }

    for node in level {
      if not @drain(node, edit below) and @lift(node) { lifted.push(node) }
    }
  }

  lifted
}

// Pushes a node's surplus to neighbors that are one lower in height, and adds those that this makes
// active to `below`. Returns whether all of it went.
fn Flow.drain(edit self, node: u32, edit below: List<u32>) -> Bool {
  for at in @next_arcs[node]..@starts[node + 1] {
    arc = @arcs[at]
    if Int(@heights[arc.neighbor]) + 1 != @heights[node] or not @is_open(arc) { continue }

    sign_before = @surpluses[arc.neighbor].sign()
    @push(node, arc)
    sign_after = @surpluses[arc.neighbor].sign()
    if sign_before < 0 and sign_after >= 0 { @patience = min(@patience + fill_reward, @arcs.size) }
    if sign_before <= 0 and sign_after > 0 { below.push(arc.neighbor) }
    if @surpluses[node].sign() == 0 {
      @next_arcs[node] = at
      return true
    }
  }

  false
}

fn Flow.is_open(self, arc: Arc) -> Bool { arc.is_outgoing or @is_used[arc.edge] }

// Moves as much of a node's surplus as the arc can take.
fn Flow.push(edit self, node: u32, arc: Arc) {
  edit flow = @flows[arc.edge]
  is_limited = not arc.is_outgoing and flow.compare(@surpluses[node]) <= 0
  amount = if is_limited { copy flow } else { copy @surpluses[node] }
  flow = if arc.is_outgoing { flow.add(amount) } else { flow.sub(amount) }
  @is_used[arc.edge] = not is_limited
  @surpluses[node] = @surpluses[node].sub(amount)
  @surpluses[arc.neighbor] = @surpluses[arc.neighbor].add(amount)
}

// Lifts a node to just above its lowest open neighbor. Returns false if it turns out to be cut off.
fn Flow.lift(edit self, node: u32) -> Bool {
  var lowest = cut_off
  for arc in @arcs[@starts[node]..@starts[node + 1]] {
    if @is_open(arc) { lowest = min(lowest, @heights[arc.neighbor]) }
  }

  @heights[node] = if lowest < @heights.size { lowest + 1 } else { cut_off }
  @next_arcs[node] = @starts[node]
  @patience -= lift_cost + Int(@starts[node + 1] - @starts[node])
  @heights[node] != cut_off
}
