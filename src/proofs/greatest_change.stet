// Why keeping the greater of two changes, node by node, finds the worst one.

part of fit

// How far a node's change is above top / bottom, times both denominators.
spec fn excess(node: Node, value: Fraction, top: Int, bottom: Int) -> Int {
  rules.change(node, value.top.exact(), value.bottom.exact()) * bottom - top * value.bottom.exact()
}

spec fn is_worst_so_far(
  top: Int,
  bottom: Int,
  nodes: [Node],
  values: [Fraction],
  count: Int,
) -> Bool {
  bottom > 0
    and 0 <= count <= values.size
    and values.size == nodes.size
    and (every at in 0..count { excess(nodes[at], values[at], top, bottom) <= 0 })
    and (top == 0 or any at in 0..count { excess(nodes[at], values[at], top, bottom) == 0 })
}

// A change that's within a / b is also within any c / d that's no smaller.
proof fn stays_within(node: Node, value: Fraction, a: Int, b: Int, c: Int, d: Int) {
  require b > 0, d > 0, a * d <= c * b

  claim if excess(node, value, a, b) <= 0 { excess(node, value, c, d) <= 0 }

  prove excess(node, value, c, d) * b
    == excess(node, value, a, b) * d - (c * b - a * d) * value.bottom.exact()
}

proof fn one_more_change(
  top: Int,
  bottom: Int,
  change: Int,
  nodes: [Node],
  values: [Fraction],
  at: Int,
) {
  require is_worst_so_far(top, bottom, nodes, values, at), at < values.size
  require change == rules.change(nodes[at], values[at].top.exact(), values[at].bottom.exact())

  claim if change * bottom > top * values[at].bottom.exact() {
    is_worst_so_far(change, values[at].bottom.exact(), nodes, values, at + 1)
  } else {
    is_worst_so_far(top, bottom, nodes, values, at + 1)
  }

  next = values[at].bottom.exact()
  if change * bottom > top * next {
    prove every done in 0..at { excess(nodes[done], values[done], change, next) <= 0 } by {
      stays_within(nodes[done], values[done], top, bottom, change, next)
    }
  }
}
