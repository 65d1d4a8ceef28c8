// What floors and ceilings do in both modes.

import isotonic { Block, Clash, Fraction, Node }
import random
import ./helpers { Mode, larger_count, random_limited_graph, shown, unweighted, weighted }
import ./model { Pairs, Ratio, small_count }
import ./shapes { arrows, chain }

test "a floor holds up its whole block" {
  fit = each(Mode.all).fit([Node { value: 10, floor: 8 }, Node { value: 4 }], chain(2))
  expect shown(fit) == "8 8"
  expect fit.blocks == [Block { value: Fraction(8), nodes: [0, 1], edges: [0], at_floor: [0] }]
  expect fit.worst_change == Fraction(4) and fit.total_change() == Fraction(2)
}

test "a chain can have blocks at a floor, at their mean and at a ceiling" {
  var nodes = unweighted([4, 0, 9, 6, 20, 16])
  nodes[0].floor = 3
  nodes[5].ceiling = 15
  fit = each(Mode.all).fit(nodes, chain(6))
  expect shown(fit) == "3 3 15/2 15/2 15 15"
  expect fit.block_changes == [2, 0, -6].map(n => Fraction(n)) and fit.worst_change == Fraction(5)
}

test "a fixed node fixes its cycle" {
  nodes = weighted([(1, 1), (5, 3)]) + [Node { value: 9, floor: 4, ceiling: 4 }]
  fit = each(Mode.all).fit(nodes, arrows([(0, 1), (1, 2), (2, 0)]))
  expect shown(fit) == "4 4 4"
  expect fit.blocks.map(block => (block.at_floor, block.at_ceiling)) == [([2], [2])]
  expect fit.worst_change == Fraction(5) and fit.total_change() == Fraction(-5)
}

test "a limit that a node's own value breaks needn't change the fit" {
  nodes = [
    Node { value: 3, floor: 3 },
    Node { value: 8, weight: 2, ceiling: 8 },
    Node { value: 6, floor: 7 },
  ]
  fit = each(Mode.all).fit(nodes, chain(3))
  expect shown(fit) == "3 22/3 22/3" and fit.total_change() == Fraction(0)
  expect fit.blocks.map(block => (block.at_floor, block.at_ceiling)) == [([0], []), ([], [])]
}

test "limits that can't be met are refused, after any other fault" {
  mode = each(Mode.all)
  edges = arrows([(0, 1), (1, 2), (2, 3), (1, 3)])
  var nodes = unweighted([0, 0, 0, 0])
  nodes[0].floor = 7
  nodes[1].floor = 9
  nodes[3].ceiling = 5
  expect mode.fit(nodes, edges) fails :limits_clash(Clash {
    floor_node: 1,
    floor: 9,
    ceiling_node: 3,
    ceiling: 5,
    path: [3],
  })

  nodes[2] = Node { value: 0, floor: 10, ceiling: 9 }
  expect mode.fit(nodes, edges) fails :limits_clash(Clash {
    floor_node: 2,
    floor: 10,
    ceiling_node: 2,
    ceiling: 9,
    path: [],
  })

  expect mode.fit(nodes, edges + arrows([(0, 4)])) fails :edge_out_of_range(4)

  nodes[3].weight = 0
  expect mode.fit(nodes, edges) fails :weight_not_positive(3)
}

test "a clash is found by way of a cycle" {
  nodes = [Node { value: 0, ceiling: 4 }, Node { value: 0, floor: 5 }, Node { value: 0 }]
  _ = each(Mode.all).fit(nodes, arrows([(0, 1), (1, 2), (2, 0)])) catch problem {
    expect "{problem}" == "node 1's floor of 5 is above node 0's ceiling of 4"
    expect problem is :limits_clash(clash) and clash.path == [1, 2]
    return
  }

  panic("the limits were accepted")
}

test "the furthest limits are exact" {
  (mode, low, high) = (each(Mode.all), Int.min_value(), Int.max_value())
  bottom = Node { value: low, weight: high }
  raised = mode.fit([Node { ..bottom, floor: high }, bottom], chain(2))
  expect shown(raised) == "{high} {high}"
  expect "{raised.worst_change}" == "170141183460469231704017187605319778305"
  expect "{raised.total_change()}" == "340282366920938463408034375210639556610"

  top = Node { value: high, weight: high }
  lowered = mode.fit([top, Node { ..top, ceiling: low }], chain(2))
  expect shown(lowered) == "{low} {low}" and lowered.worst_change == raised.worst_change
  expect "{lowered.total_change()}" == "-{raised.total_change()}"
}

type SmallLimit = Int where 0 <= it <= 3

test "limits are refused just when the model finds a clash, and for that clash" (
  limits: [(SmallLimit?, SmallLimit?); small_count],
  pairs: Pairs,
  mode: Mode,
) {
  nodes =
    limits.map(((floor, ceiling)) => Node { value: 1, floor, ceiling: ceiling.map(n => 4 - n) })
  edges = model.edges_of(pairs)
  _ = mode.fit(nodes, edges) catch :limits_clash(clash) {
    expect model.clash(nodes, edges) == (clash.floor_node, clash.ceiling_node)
    expect nodes[clash.floor_node].floor == clash.floor
    expect nodes[clash.ceiling_node].ceiling == clash.ceiling
    expect clash.path.size == model.distance(edges, clash.floor_node, clash.ceiling_node)
    expect clash.path.map(at => edges[at].from) + [clash.ceiling_node]
      == [clash.floor_node] + clash.path.map(at => edges[at].to)
    return
  }

  expect model.clash(nodes, edges) is none
}

test "limits that the fit already meets change no value" (seed: u64, mode: Mode) {
  var rng = random.new(seed)
  (drawn, edges) = random_limited_graph(edit rng, larger_count)
  var nodes = drawn.map(node => Node { value: node.value, weight: node.weight })
  values = mode.fit(nodes, edges).values
  for at, value in values {
    if rng.below(2) == 0 { nodes[at].floor = value.to_int(:floor) }
    if rng.below(2) == 0 { nodes[at].ceiling = value.to_int(:ceiling) }
  }

  expect mode.fit(nodes, edges).values == values
}

test "the nodes at limits and the total change agree with the values" (seed: u64, mode: Mode) {
  var rng = random.new(seed)
  (nodes, edges) = random_limited_graph(edit rng, larger_count)
  fit = mode.fit(nodes, edges)
  expect Ratio.of(fit.total_change()).compare(model.total_change(nodes, fit.values)) == 0
  for block in fit.blocks {
    expect block.at_floor
      == block.nodes.filter(id => nodes[id].floor.map(n => Fraction(n)) == fit.values[id])
    expect block.at_ceiling
      == block.nodes.filter(id => nodes[id].ceiling.map(n => Fraction(n)) == fit.values[id])
  }
}
