// Why blocks that all take their means keep the weighted total: it can be added up block by block.

part of rules

// How much each node adds to the weighted total, times scale.
spec fn gains(nodes: [Node], values: [Fraction], scale: Int) -> [Int] {
  require values.size == nodes.size

  range_list(0, nodes.size)
    .map(at => nodes[at].weight * (numerators(values, scale)[at] - nodes[at].value * scale))
}

proof fn gains_add_up(nodes: [Node], units: [Int], terms: [Int], scale: Int, count: Int) {
  require units.size == nodes.size, terms.size == nodes.size, 0 <= count <= nodes.size
  require every at, node in nodes { terms[at] == node.weight * (units[at] - node.value * scale) }

  claim range_list(0, count).sum(at => terms[at])
    == range_list(0, count).sum(at => nodes[at].weight * units[at])
      - nodes[..count].sum(node => node.weight * node.value) * scale

  if count > 0 { gains_add_up(nodes, units, terms, scale, count - 1) }
}

proof fn gains_of_one_level(
  nodes: [Node],
  values: [Fraction],
  scale: Int,
  level: Fraction,
  ids: [Int],
) {
  require values.size == nodes.size, scale % level.bottom.exact() == 0
  require every id in ids { 0 <= id < nodes.size and values[id] == level }

  claim ids.sum(id => gains(nodes, values, scale)[id])
    == scale / level.bottom.exact() * gain(level, ids, nodes)

  if ids.last() is some(last) {
    (rest, node, factor) = (ids[..ids.size - 1], nodes[last], scale / level.bottom.exact())
    gains_of_one_level(nodes, values, scale, level, rest)
    own = node.weight * (level.top.exact() - node.value * level.bottom.exact())
    prove gain(level, ids, nodes) == gain(level, rest, nodes) + own
    prove gains(nodes, values, scale)[last] == factor * own
  }
}

// The sum of the terms of the first `count` nodes, for those that are in a block before `number`.
spec fn sum_before(number: Int, block_of: [Int], terms: [Int], count: Int) -> Int {
  require count <= terms.size, terms.size == block_of.size

  range_list(0, count).sum(id => if block_of[id] < number { terms[id] } else { 0 })
}

proof fn one_more_block(number: Int, block_of: [Int], terms: [Int], count: Int) {
  require 0 <= count <= terms.size, terms.size == block_of.size

  claim sum_before(number + 1, block_of, terms, count)
    == sum_before(number, block_of, terms, count)
      + range_list(0, count).filter(id => block_of[id] == number).sum(id => terms[id])

  if count > 0 { one_more_block(number, block_of, terms, count - 1) }
}

proof fn blocks_add_up_to_zero(blocks: [Block], block_of: [Int], terms: [Int], count: Int) {
  require lists_each_node_once(blocks, block_of), terms.size == block_of.size
  require 0 <= count <= blocks.size, every block in blocks { block.nodes.sum(id => terms[id]) == 0 }

  claim sum_before(count, block_of, terms, terms.size) == 0

  if count > 0 {
    blocks_add_up_to_zero(blocks, block_of, terms, count - 1)
    one_more_block(count - 1, block_of, terms, terms.size)
  }
}

pub proof fn means_keep_total(fit: Fit, nodes: [Node], edges: [Edge]) {
  require has_right_blocks(fit, edges), fit.values.size == nodes.size

  claim if all_take_their_means(fit, nodes) { keeps_total(fit.values, nodes) }

  prove every common: Denominator {
    if all_take_their_means(fit, nodes) and is_common_denominator(common.scale, fit.values) {
      total(nodes, numerators(fit.values, common.scale))
        == nodes.sum(node => node.weight * node.value) * common.scale
    }
  } by {
    terms = gains(nodes, fit.values, common.scale)
    prove every block in fit.blocks { block.nodes.sum(id => terms[id]) == 0 } by {
      prove fit.values[block.nodes[0]] == block.value
      gains_of_one_level(nodes, fit.values, common.scale, block.value, block.nodes)
    }

    blocks_add_up_to_zero(fit.blocks, fit.block_of, terms, fit.blocks.size)
    gains_add_up(nodes, numerators(fit.values, common.scale), terms, common.scale, nodes.size)
  }
}
