// Why two fractions that are rounded in the same way stay in order.

part of fraction

proof fn rounded_in_order(a: Int, b: Int, low: Fraction, high: Fraction, rounding: Round) {
  require low.is_at_most(high)
  require big.is_rounded_quotient(a, low.top.exact(), low.bottom.exact(), rounding)
  require big.is_rounded_quotient(b, high.top.exact(), high.bottom.exact(), rounding)

  claim a <= b

  // Write both over one denominator.
  (p, q) = (low.top.exact(), low.bottom.exact())
  (r, s) = (high.top.exact(), high.bottom.exact())
  scaling_keeps_rounding(a, p, q, s, rounding)
  scaling_keeps_rounding(b, r, s, q, rounding)
}

proof fn scaling_keeps_rounding(n: Int, top: Int, bottom: Int, factor: Int, rounding: Round) {
  require bottom > 0, factor > 0, big.is_rounded_quotient(n, top, bottom, rounding)

  claim big.is_rounded_quotient(n, top * factor, bottom * factor, rounding)
}
