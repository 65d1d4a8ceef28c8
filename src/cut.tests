const node_count = 6

type Index = Int where 0 <= it < node_count

fn has_node(set: Int, node: Int) -> Bool { ((set >> node) & 1) == 1 }

test "the upper side is the largest of the best sets that no edge leaves" (
  surpluses: [i8; node_count],
  pairs: List<(Index, Index)>,
) {
  var best = (0, 0)
  for set in 0..1 << node_count {
    if pairs.any(((from, to)) => has_node(set, from) and not has_node(set, to)) { continue }
    var total = 0
    for node, surplus in surpluses {
      if has_node(set, node) { total += surplus }
    }

    if (total, set) > best { best = (total, set) }
  }

  cut = minimum_cut(surpluses.map(n => Whole(n)), pairs.map(((from, to)) => Edge { from, to }))
  expect cut.is_upper == List.filled_by(node_count, node => has_node(best.1, node))
}

test "flow is taken back to make room for a surplus that has only one way out" {
  edges = [Edge { from: 0, to: 2 }, Edge { from: 0, to: 3 }, Edge { from: 1, to: each(2, 3) }]
  cut = minimum_cut([5, 5, -5, -5].map(n => Whole(n)), edges)
  expect cut.is_upper == [true, true, true, true]
  expect cut.flows == (if edges[2].to == 2 { [0, 5, 5] } else { [5, 0, 5] }).map(n => Whole(n))
}
