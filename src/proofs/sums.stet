// Why a sum of two fractions can only be reduced by a factor that their denominators share.
//
// It all follows from Bezout's identity: two numbers share no factor just when some multiples of
// them add up to 1.

part of whole

spec data Multipliers { x: Int, y: Int }

spec fn bezout(a: Int, b: Int) -> Multipliers {
  require a >= 0, b >= 0
  decreases b

  claim a * result.x + b * result.y == exact_gcd(a, b)

  if b == 0 { return Multipliers { x: 1, y: 0 } }
  next = bezout(b, a % b)
  Multipliers { x: next.y, y: next.x - a / b * next.y }
}

spec fn making_one(top: Int, bottom: Int) -> Multipliers {
  opaque

  require is_in_lowest_terms(top, bottom)

  claim top * result.x + bottom * result.y == 1

  found = bezout(max(top, -top), bottom)
  Multipliers { x: if top < 0 { -found.x } else { found.x }, y: found.y }
}

proof fn one_means_lowest_terms(top: Int, bottom: Int, x: Int, y: Int) {
  require bottom > 0, top * x + bottom * y == 1

  claim is_in_lowest_terms(top, bottom)

  size = max(top, -top)
  divisor = exact_gcd(size, bottom)
  gcd_divides(size, bottom)
  prove divisor * (size / divisor * (if top < 0 { -x } else { x }) + bottom / divisor * y) == 1
}

proof fn product_shares_no_factor(top: Int, first: Int, second: Int) {
  require is_in_lowest_terms(top, first), is_in_lowest_terms(top, second)

  claim is_in_lowest_terms(top, first * second)

  (p, q) = (making_one(top, first), making_one(top, second))
  one_means_lowest_terms(top, first * second, p.x + first * p.y * q.x, p.y * q.y)
}

proof fn sum_shares_no_factor(a: Int, b: Int, c: Int, d: Int, common: Int) {
  require is_in_lowest_terms(a, b * common), is_in_lowest_terms(d, b)

  claim is_in_lowest_terms(a * d + c * b, b)

  (p, q) = (making_one(a, b * common), making_one(d, b))
  one_means_lowest_terms(a * d + c * b, b, p.x * q.x, common * p.y + a * p.x * q.y - c * p.x * q.x)
}

proof fn reducing_adds_no_factor(sum: Int, common: Int, top: Int, rest: Int, other: Int) {
  require is_in_lowest_terms(sum, other), is_in_lowest_terms(top, rest), top * common == sum * rest

  claim is_in_lowest_terms(top, other)

  (p, q) = (making_one(sum, other), making_one(top, rest))
  factor = sum * q.x + common * q.y
  one_means_lowest_terms(top, other, factor * p.x, p.y)
}

// The two fractions are a / (b * common) and c / (d * common).
proof fn sum_is_reduced(a: Int, b: Int, c: Int, d: Int, common: Int, top: Int, rest: Int) {
  require is_in_lowest_terms(a, b * common), is_in_lowest_terms(c, d * common)
  require common == exact_gcd(b * common, d * common)
  require is_in_lowest_terms(top, rest), top * common == (a * d + c * b) * rest

  claim is_in_lowest_terms(top, b * (d * rest))

  gcd_scales(b, d, common)
  sum_shares_no_factor(a, b, c, d, common)
  sum_shares_no_factor(c, d, a, b, common)
  reducing_adds_no_factor(a * d + c * b, common, top, rest, b)
  reducing_adds_no_factor(a * d + c * b, common, top, rest, d)
  product_shares_no_factor(top, d, rest)

  // The top shares no factor with any of the three, so it shares none with their product.
  product_shares_no_factor(top, b, d * rest)
}
