// The laws of arithmetic that other modules' proofs use.
part of ratio

proof fn same_whole_part(a: Int, b: Int, c: Int, d: Int) {
  require a >= 0, b > 0, d > 0, a * d == c * b
  claim c >= 0 and a / b == c / d and b * (c % d) == d * (a % b)

  quotient = a / b
  prove (c - quotient * d) * b == d * (a % b)
  prove 0 <= c - quotient * d < d
  prove c / d == quotient
}

proof fn lowest_is_unique(a: Int, b: Int, c: Int, d: Int) {
  require b > 0, d > 0, a * d == c * b
  claim lowest(a, b) == lowest(c, d)
  decreases (b, if a < 0 { 1 } else { 0 })

  if a < 0 {
    prove c < 0
    lowest_is_unique(-a, b, -c, d)
  } else {
    same_whole_part(a, b, c, d)
    prove (a % b == 0) == (c % d == 0)
    if a % b != 0 { lowest_is_unique(b, a % b, d, c % d) }
  }
}

pub proof fn equal_terms(a: Int, b: Int, c: Int, d: Int) {
  require b > 0, d > 0
  claim (ratio(a, b) == ratio(c, d)) == (a * d == c * b)

  if a * d == c * b {
    lowest_is_unique(a, b, c, d)
    unfold ratio(a, b)
    unfold ratio(c, d)
  } else {
    if ratio(a, b) == ratio(c, d) {
      same_as_third(a, b, c, d, ratio(a, b).top, ratio(a, b).bottom)
    }
  }
}

proof fn same_as_third(a: Int, b: Int, c: Int, d: Int, top: Int, bottom: Int) {
  require bottom > 0, top * b == a * bottom, top * d == c * bottom
  claim a * d == c * b
}

pub proof fn own_terms(x: Ratio) {
  claim ratio(x.top, x.bottom) == x

  unfold ratio(x.top, x.bottom)
}

// Arithmetic gives the same answers on any terms as on the lowest.
pub proof fn on_terms(a: Int, b: Int, c: Int, d: Int) {
  require b > 0, d > 0

  spec x = ratio(a, b)
  spec y = ratio(c, d)
  claim x.plus(y) == ratio(a * d + c * b, b * d)
  claim x.minus(y) == ratio(a * d - c * b, b * d)
  claim x.times(y) == ratio(a * c, b * d)
  claim x.is_at_most(y) == (a * d <= c * b)

  cross_terms(a, b, c, d, x.top, x.bottom, y.top, y.bottom)
  equal_terms(x.top * y.bottom + y.top * x.bottom, x.bottom * y.bottom, a * d + c * b, b * d)
  equal_terms(x.top * y.bottom - y.top * x.bottom, x.bottom * y.bottom, a * d - c * b, b * d)
  equal_terms(x.top * y.top, x.bottom * y.bottom, a * c, b * d)
  unfold x.plus(y)
  unfold x.minus(y)
  unfold x.times(y)
  unfold x.is_at_most(y)
}

proof fn cross_terms(a: Int, b: Int, c: Int, d: Int, p: Int, q: Int, r: Int, s: Int) {
  require b > 0, d > 0, q > 0, s > 0, p * b == a * q, r * d == c * s
  claim (p * s + r * q) * (b * d) == (a * d + c * b) * (q * s)
  claim (p * s - r * q) * (b * d) == (a * d - c * b) * (q * s)
  claim p * r * (b * d) == a * c * (q * s)
  claim (p * s <= r * q) == (a * d <= c * b)

  prove (p * s - r * q) * (b * d) == (a * d - c * b) * (q * s)

  scaling_keeps_order(p * s - r * q, 0, b * d)
  scaling_keeps_order(a * d - c * b, 0, q * s)
}

pub proof fn near_on_terms(a: Int, b: Int, c: Int, d: Int, top: Int, bottom: Int) {
  require b > 0, d > 0, bottom > 0
  claim ratio(a, b).is_near(ratio(c, d), ratio(top, bottom))
    == ((a * d - c * b).abs() * bottom <= top * (b * d))

  on_terms(a, b, c, d)
  on_terms(c, d, a, b)
  on_terms(a * d - c * b, b * d, top, bottom)
  on_terms(c * b - a * d, d * b, top, bottom)
}
