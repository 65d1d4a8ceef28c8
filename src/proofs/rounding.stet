// Why two fractions that are rounded in the same way stay in order.

part of fraction

// Here a is p/q rounded, and b is r/s rounded.
proof fn rounded_in_order(a: Int, b: Int, p: Int, q: Int, r: Int, s: Int, rounding: Round) {
  require q > 0, s > 0, p * s <= r * q
  require big.is_rounded_quotient(a, p, q, rounding), big.is_rounded_quotient(b, r, s, rounding)

  claim a <= b

  // Write both over one denominator.
  scaling_keeps_rounding(a, p, q, s, rounding)
  scaling_keeps_rounding(b, r, s, q, rounding)  // That denominator is q * s.
}

proof fn scaling_keeps_rounding(n: Int, top: Int, bottom: Int, factor: Int, rounding: Round) {
  require bottom > 0, factor > 0, big.is_rounded_quotient(n, top, bottom, rounding)

  claim big.is_rounded_quotient(n, top * factor, bottom * factor, rounding)
}

pub proof fn multiples_keep_order(
  a: Int,
  b: Int,
  low: Fraction,
  high: Fraction,
  step: Int,
  rounding: Round,
) {
  require low.is_at_most(high), low.rounds_to(a, step, rounding), high.rounds_to(b, step, rounding)

  claim a <= b

  (p, q) = (low.top.exact(), low.bottom.exact())
  (r, s) = (high.top.exact(), high.bottom.exact())
  rounded_in_order(a / step, b / step, p, q * step, r, s * step, rounding)
}

// A fraction rounds to just one multiple.
proof fn only_multiple(value: Fraction, count: Int, step: Int, rounding: Round) {
  require step > 0
  require big.is_rounded_quotient(count, value.top.exact(), value.bottom.exact() * step, rounding)

  claim every n: Int { value.rounds_to(n, step, rounding) == (n == count * step) }
  claim value.rounds_to(count * step, step, rounding)
}
