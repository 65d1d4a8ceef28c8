// Rounding to a step, in both modes.

import isotonic { Clash, Edge, Fraction, Node }
import random
import ./helpers { Mode, larger_count, random_limited_graph, shown, unweighted, weighted }
import ./model { Pairs, SmallNode, small_count }
import ./shapes { arrows, chain }

test "a price list comes in steps of 5 or 10" {
  nodes = weighted([(600, 8), (1150, 4), (1090, 1), (900, 3), (1050, 2), (1900, 1)])
  edges = arrows([(0, 1), (1, 2), (3, 4), (4, 5), (0, 3), (1, 4), (2, 5)])
  expect each(Mode.all).in_steps(nodes, edges, 5, :half_even).values
    == [600, 1115, 1115, 900, 1115, 1900]
  expect Mode.squares.in_steps(nodes, edges, 10, :half_even).values
    == [600, 1110, 1110, 900, 1110, 1900]
  expect Mode.worst_change.in_steps(nodes, edges, 10, :half_even).values
    == [600, 1120, 1120, 900, 1120, 1900]
}

test "the exact value is rounded once, and the fit stays as it is" {
  stepped = each(Mode.all).in_steps(weighted([(1117, 3), (1111, 2)]), chain(2), 10, :half_up)
  expect stepped.values == [1110, 1110]
  expect shown(stepped.exact) == "5573/5 5573/5" and stepped.exact.total_change() == Fraction(0)
}

test "a tie goes to an even number of steps, away from 0 or toward it" {
  (mode, nodes) = (each(Mode.all), unweighted([-25, -15, 5, 15, 25]))
  expect mode.in_steps(nodes, [], 10, :half_even).values == [-20, -20, 0, 20, 20]
  expect mode.in_steps(nodes, [], 10, :half_up).values == [-30, -20, 10, 20, 30]
  expect mode.in_steps(nodes, [], 10, :half_down).values == [-20, -10, 0, 10, 20]
}

test "values can be rounded in each of four directions" {
  (mode, nodes) = (each(Mode.all), unweighted([-7, 10, 13]))
  expect mode.in_steps(nodes, chain(3), 5, :floor).values == [-10, 10, 10]
  expect mode.in_steps(nodes, chain(3), 5, :ceiling).values == [-5, 10, 15]
  expect mode.in_steps(nodes, chain(3), 5, :down).values == [-5, 10, 10]
  expect mode.in_steps(nodes, chain(3), 5, :up).values == [-10, 10, 15]
}

test "a step of 1 gives whole numbers" {
  nodes = weighted([(3, 1), (8, 2), (6, 1)])
  expect each(Mode.all).in_steps(nodes, chain(3), 1, :ceiling).values == [3, 8, 8]
}

test "a step below 1 is refused, even with no nodes" {
  (mode, rounding) = (each(Mode.all), each(Round.all))
  expect mode.in_steps([], [], 5, rounding).values.is_empty()
  expect mode.in_steps([], [], each(0, -5), rounding) fails :step_not_positive
}

test "the fit's own failures come before a bad step" {
  mode = each(Mode.all)
  expect mode.in_steps(weighted([(1, 0)]), [], 0, :floor) fails :weight_not_positive(0)
  expect mode.in_steps(unweighted([1]), chain(2), 0, :floor) fails :edge_out_of_range(0)
  expect mode.in_steps(
    [Node { value: 1, floor: 2, ceiling: 1 }],
    [],
    0,
    :floor,
  ) fails :limits_clash(_)
}

test "a rounded value has to fit in 64 bits" {
  (mode, nodes) = (each(Mode.all), unweighted([0, Int.max_value(), Int.max_value()]))
  expect mode.in_steps(nodes, [], 10, :down).values == [0, 9223372036854775800, 9223372036854775800]
  expect mode.in_steps(
    nodes,
    [],
    10,
    each(:half_even, :half_up, :half_down),
  ) fails :rounded_out_of_range(1)
}

test "a price that's held at its cost isn't rounded below it" {
  nodes = [Node { value: 1120, floor: 1112 }, Node { value: 1000 }, Node { value: 1112 }]
  stepped = each(Mode.all).in_steps(nodes, chain(2), 5, :half_even)
  expect shown(stepped.exact) == "1112 1112 1112"
  expect stepped.values == [1115, 1115, 1110]
}

test "a ceiling outranks rounding toward 0, for the nodes that it holds down" {
  nodes = [Node { value: -8 }, Node { value: -14, ceiling: -11 }, Node { value: -11 }]
  stepped = each(Mode.all).in_steps(nodes, chain(2), 5, :down)
  expect shown(stepped.exact) == "-11 -11 -11"
  expect stepped.values == [-15, -15, -10]
}

test "a price that's fixed between two multiples is refused" {
  (mode, nodes) = (each(Mode.all), [Node { value: 1100, floor: 1112, ceiling: 1112 }])
  expect mode.in_steps(nodes, [], 2, :half_even).values == [1112]
  expect mode.in_steps(nodes, [], 5, :half_even) fails :no_multiple_between(Clash {
    floor_node: 0,
    floor: 1112,
    ceiling_node: 0,
    ceiling: 1112,
    path: [],
  })
}

test "a floor outranks rounding toward negative infinity" {
  (mode, node) = (each(Mode.all), Node { value: 1100, floor: 1112 })
  expect mode.in_steps([node], [], 5, :floor).values == [1115]
  expect mode.in_steps([Node { ..node, ceiling: 1112 }], [], 5, :floor) fails :no_multiple_between(
    _
  )
}

type SmallStep = Int where 1 <= it <= 5

test "without limits, the values agree with the model" (
  small: [SmallNode; small_count],
  pairs: Pairs,
  mode: Mode,
  step: SmallStep,
) {
  (nodes, edges) = (small.map(drawn => drawn.node()), model.edges_of(pairs))
  rounding = each(Round.all)
  stepped = mode.in_steps(nodes, edges, step, rounding)
  expect stepped.exact == mode.fit(nodes, edges)
  expect model.in_steps(stepped.exact.values, nodes, edges, step, rounding) == stepped.values
}

test "with limits, the values agree with the model, and are refused just when it finds none" (
  small: [SmallNode; small_count],
  pairs: Pairs,
  seed: u64,
  mode: Mode,
) {
  var rng = random.new(seed)
  edges = model.edges_of(pairs)
  nodes = helpers.with_random_limits(edit rng, small.map(drawn => drawn.node())[..], edges, 9)
  fit = mode.fit(nodes, edges)
  for step in 1..=5 {
    for rounding in Round.all {
      expected = model.in_steps(fit.values, nodes, edges, step, rounding)
      stepped = mode.in_steps(nodes, edges, step, rounding) catch :no_multiple_between(clash) {
        expect expected is none
        expect_clash(clash, nodes, edges, step)
        continue
      }

      expect stepped.exact == fit and expected == stepped.values
    }
  }
}

// The clash has to be the one that the limits would have if they were moved inward to multiples.
fn expect_clash(clash: Clash, nodes: [Node], edges: [Edge], step: Int) {
  narrowed = nodes.map(node => Node {
    ..node,
    floor: node.floor.map(n => n + (-n).floor_mod(step)),
    ceiling: node.ceiling.map(n => n - n.floor_mod(step)),
  })

  expect model.clash(narrowed, edges) == (clash.floor_node, clash.ceiling_node)
  expect nodes[clash.floor_node].floor == clash.floor
  expect nodes[clash.ceiling_node].ceiling == clash.ceiling
  expect clash.path.size == model.distance(edges, clash.floor_node, clash.ceiling_node)
}

test "larger graphs get near multiples that break no edge or limit" (
  seed: u64,
  mode: Mode,
  rounding: Round,
) {
  var rng = random.new(seed)
  (drawn, edges) = random_limited_graph(edit rng, larger_count)

  // There's no clash with one kind of limit, or with room for a multiple between the two kinds.
  nodes = match rng.below(3) {
    0 => drawn.map(node => Node { ..node, floor: none })
    1 => drawn.map(node => Node { ..node, ceiling: none })
    else => drawn.map(node => Node { ..node, ceiling: node.ceiling.map(n => n + 9) })
  }

  has_both =
    nodes.any(node => node.floor is not none) and nodes.any(node => node.ceiling is not none)
  step = rng.between(1, if has_both or rng.below(2) == 0 { 10 } else { 1 << 61 })
  stepped = mode.in_steps(nodes, edges, step, rounding)
  expect model.satisfy_edges_and_limits(stepped.values, nodes, edges)
  for at, value in stepped.exact.values {
    multiple = stepped.values[at]
    expect multiple % step == 0
    expect Fraction(multiple - step).compare(value) < 0
    expect Fraction(multiple + step).compare(value) > 0
  }
}
