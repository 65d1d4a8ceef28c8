import random
import ./input { Edge }
import /tests/model { Index, has_node, small_count }
import /tests/shapes { arrows, linked_lines, part_of_table, scrambled, tree }

type Shape = tree | part_of_table | linked_lines

// Flow runs forward and within a side, and leaves no shortage above the cut or surplus below it.
fn expect_settled(cut: Cut, take surpluses: List<Whole>, edges: [Edge]) {
  for index, edge in edges {
    flow = cut.flows[index]
    expect flow.sign() == 0
      or (flow.sign() > 0 and cut.is_upper[edge.from] == cut.is_upper[edge.to])
    surpluses[edge.from] = surpluses[edge.from].sub(flow)
    surpluses[edge.to] = surpluses[edge.to].add(flow)
  }

  for node, left in surpluses {
    expect left.sign() != (if cut.is_upper[node] { -1 } else { 1 })
  }
}

test "the upper side is the largest of the best sets that no edge leaves" (
  surpluses: [i8; small_count],
  pairs: List<(Index, Index)>,
) {
  var best = (0, 0)
  for set in 0..1 << small_count {
    if pairs.any(((from, to)) => has_node(set, from) and not has_node(set, to)) { continue }
    var total = 0
    for node, surplus in surpluses {
      if has_node(set, node) { total += surplus }
    }

    if (total, set) > best { best = (total, set) }
  }

  (wholes, edges) = (surpluses.map(n => Whole(n)), model.edges_of(pairs))
  for cut in [
    minimum_cut(wholes, Part.of_all(small_count, edges).with_implied_edges_flagged()),
    push_relabel.cut(wholes, edges),
  ] {
    expect cut.is_upper == List.filled_by(small_count, node => has_node(best.1, node))
    expect_settled(cut, wholes, edges)
  }
}

test "trees and parts of tables are peeled, and get the cut that push-relabel finds" (seed: u64) {
  var rng = random.new(seed)
  (width, size) = (rng.between(1, 12), rng.between(1, 100))
  shape = match each(Shape.all) {
    :tree => tree(size, edit rng)
    :part_of_table => part_of_table(size, width, edit rng)
    :linked_lines => linked_lines(size, width, edit rng)
  }

  edges = scrambled(size, shape, edit rng)
  spread = each(1, 1000)
  surpluses = List.filled_by(size, _ => Whole(rng.between(-spread, spread)))

  plan = peel.plan(Part.of_all(size, edges)) else panic("peeling got stuck")
  cut = plan.cut(surpluses)
  expect cut.is_upper == push_relabel.cut(surpluses, edges).is_upper
  expect_settled(cut, surpluses, edges)
}

test "flow is taken back to make room for a surplus that has only one way out" {
  edges = arrows([(0, 2), (0, 3), (1, each(2, 3))])
  cut = push_relabel.cut([5, 5, -5, -5].map(n => Whole(n)), edges)
  expect cut.is_upper == [true, true, true, true]
  expect cut.flows == (if edges[2].to == 2 { [0, 5, 5] } else { [5, 0, 5] }).map(n => Whole(n))
}
