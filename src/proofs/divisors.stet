// Why Euclid's method gives lowest terms, and why a fraction has only one such form.

part of whole

proof fn gcd_divides(a: Int, b: Int) {
  require a >= 0, b >= 0, a > 0 or b > 0
  decreases b

  claim a % exact_gcd(a, b) == 0 and b % exact_gcd(a, b) == 0

  if b > 0 { gcd_divides(b, a % b) }
}

proof fn gcd_scales(a: Int, b: Int, factor: Int) {
  require a >= 0, b >= 0, factor > 0
  decreases b

  claim exact_gcd(a * factor, b * factor) == exact_gcd(a, b) * factor

  if b > 0 {
    // Each of Euclid's rounds is scaled by the same factor.
    prove (a * factor) % (b * factor) == (a % b) * factor
    gcd_scales(b, a % b, factor)
  }
}

// This is what "lowest terms" means, without a word about Euclid.
pub proof fn lowest_terms_share_no_factor(top: Int, bottom: Int, factor: Int) {
  require is_in_lowest_terms(top, bottom), factor > 1

  claim top % factor != 0 or bottom % factor != 0

  if top % factor == 0 and bottom % factor == 0 {
    gcd_scales(max(top, -top) / factor, bottom / factor, factor)
  }
}

pub proof fn lowest_terms_are_unique(a: Int, b: Int, c: Int, d: Int) {
  require is_in_lowest_terms(a, b), is_in_lowest_terms(c, d), a * d == c * b

  claim a == c and b == d

  // Over the denominator b * d, the two are the same pair of numbers, whose gcd is both d and b.
  gcd_scales(max(a, -a), b, d)
  gcd_scales(max(c, -c), d, b)
}
