// The laws of arithmetic that other modules' proofs use.
part of ratio

proof fn same_whole_part(a: Int, b: Int, c: Int, d: Int) {
  require a >= 0, b > 0, d > 0, a * d == c * b
  claim c >= 0 and a / b == c / d and b * (c % d) == d * (a % b)

  quotient = a / b
  prove (c - quotient * d) * b == d * (a % b)
}

proof fn lowest_is_unique(a: Int, b: Int, c: Int, d: Int) {
  require b > 0, d > 0, a * d == c * b
  claim lowest(a, b) == lowest(c, d)
  decreases (b, if a < 0 { 1 } else { 0 })

  if a < 0 {
    lowest_is_unique(-a, b, -c, d)
  } else {
    same_whole_part(a, b, c, d)
    if a % b != 0 { lowest_is_unique(b, a % b, d, c % d) }
  }
}

pub proof fn equal_terms(a: Int, b: Int, c: Int, d: Int) {
  require b > 0, d > 0
  claim (ratio(a, b) == ratio(c, d)) == (a * d == c * b)

  if a * d == c * b { lowest_is_unique(a, b, c, d) }
}

proof fn own_terms(x: Ratio) { claim ratio(x.top, x.bottom) == x }

// Arithmetic gives the same answers on any terms as on the lowest.
pub proof fn on_terms(a: Int, b: Int, c: Int, d: Int) {
  require b > 0, d > 0

  spec x = ratio(a, b)
  spec y = ratio(c, d)
  claim x.plus(y) == ratio(a * d + c * b, b * d)
  claim x.minus(y) == ratio(a * d - c * b, b * d)
  claim x.times(y) == ratio(a * c, b * d)
  claim x.is_at_most(y) == (a * d <= c * b)

  equal_terms(x.top * y.bottom + y.top * x.bottom, x.bottom * y.bottom, a * d + c * b, b * d)
  equal_terms(x.top * y.bottom - y.top * x.bottom, x.bottom * y.bottom, a * d - c * b, b * d)
  equal_terms(x.top * y.top, x.bottom * y.bottom, a * c, b * d)
}

pub proof fn near_on_terms(a: Int, b: Int, c: Int, d: Int, top: Int, bottom: Int) {
  require b > 0, d > 0, bottom > 0
  claim ratio(a, b).is_near(ratio(c, d), ratio(top, bottom))
    == ((a * d - c * b).abs() * bottom <= top * (b * d))

  on_terms(a, b, c, d)
  on_terms(c, d, a, b)
  on_terms(a * d - c * b, b * d, top, bottom)
  on_terms(c * b - a * d, d * b, top, bottom)
}

// Any two numbers can be written over one bottom, where adding them is adding their tops.
proof fn rescaled(x: Ratio, factor: Int) {
  require factor > 0
  claim x == ratio(x.top * factor, x.bottom * factor)

  equal_terms(x.top, x.bottom, x.top * factor, x.bottom * factor)
}

pub proof fn on_tops(a: Int, b: Int, bottom: Int) {
  require bottom > 0

  claim ratio(a, bottom).plus(ratio(b, bottom)) == ratio(a + b, bottom)
  claim ratio(a, bottom).minus(ratio(b, bottom)) == ratio(a - b, bottom)
  claim ratio(a, bottom).is_at_most(ratio(b, bottom)) == (a <= b)

  on_terms(a, bottom, b, bottom)
  equal_terms(a * bottom + b * bottom, bottom * bottom, a + b, bottom)
  equal_terms(a * bottom - b * bottom, bottom * bottom, a - b, bottom)
}

spec data Shared { a: Int, b: Int, c: Int, bottom: Int }

// Writes three numbers over one bottom.
spec fn shared(a: Ratio, b: Ratio, c: Ratio) -> Shared {
  opaque

  claim result.bottom > 0
  claim a == ratio(result.a, result.bottom)
  claim b == ratio(result.b, result.bottom)
  claim c == ratio(result.c, result.bottom)

  proof {
    rescaled(a, b.bottom * c.bottom)
    rescaled(b, a.bottom * c.bottom)
    rescaled(c, a.bottom * b.bottom)
  }

  Shared {
    a: a.top * (b.bottom * c.bottom),
    b: b.top * (a.bottom * c.bottom),
    c: c.top * (a.bottom * b.bottom),
    bottom: a.bottom * (b.bottom * c.bottom),
  }
}

pub proof fn undoes(a: Ratio, b: Ratio) {
  claim a.plus(b).minus(b) == a and a.plus(b).minus(a) == b and a.minus(b).plus(b) == a

  s = shared(a, b, b)
  on_tops(s.a, s.b, s.bottom)
  on_tops(s.a + s.b, s.b, s.bottom)
  on_tops(s.a + s.b, s.a, s.bottom)
  on_tops(s.a - s.b, s.b, s.bottom)
}

pub proof fn commutes(a: Ratio, b: Ratio) {
  claim a.plus(b) == b.plus(a) and a.times(b) == b.times(a)
}

pub proof fn sums(a: Ratio, b: Ratio, c: Ratio) {
  claim a.plus(b).minus(c) == a.plus(b.minus(c))
  claim a.plus(c).minus(b.plus(c)) == a.minus(b)
  claim a.minus(c).minus(b.minus(c)) == a.minus(b)
  claim c.minus(b).minus(c.minus(a)) == a.minus(b)

  s = shared(a, b, c)
  on_tops(s.a, s.b, s.bottom)
  on_tops(s.a, s.c, s.bottom)
  on_tops(s.b, s.c, s.bottom)
  on_tops(s.c, s.a, s.bottom)
  on_tops(s.c, s.b, s.bottom)
  on_tops(s.a + s.b, s.c, s.bottom)
  on_tops(s.a, s.b - s.c, s.bottom)
  on_tops(s.a + s.c, s.b + s.c, s.bottom)
  on_tops(s.a - s.c, s.b - s.c, s.bottom)
  on_tops(s.c - s.b, s.c - s.a, s.bottom)
}

proof fn products(a: Ratio, b: Ratio, c: Ratio) {
  claim a.times(b).times(c) == a.times(b.times(c))
  claim a.minus(b).times(c) == a.times(c).minus(b.times(c))

  s = shared(a, b, c)
  square = s.bottom * s.bottom
  on_terms(s.a, s.bottom, s.b, s.bottom)
  on_terms(s.a, s.bottom, s.c, s.bottom)
  on_terms(s.b, s.bottom, s.c, s.bottom)
  on_terms(s.a * s.b, square, s.c, s.bottom)
  on_terms(s.a, s.bottom, s.b * s.c, square)
  on_tops(s.a, s.b, s.bottom)
  on_terms(s.a - s.b, s.bottom, s.c, s.bottom)
  on_tops(s.a * s.c, s.b * s.c, square)
}

pub proof fn scales(a: Ratio, b: Ratio, factor: Ratio) {
  claim if factor != whole(0) and a.times(factor) == b.times(factor) { a == b }
  claim if factor.is_positive() {
    a.times(factor).is_at_most(b.times(factor)) == a.is_at_most(b)
  }

  s = shared(a, b, factor)
  own_terms(factor)
  equal_terms(factor.top, factor.bottom, 0, 1)
  on_terms(s.a, s.bottom, factor.top, factor.bottom)
  on_terms(s.b, s.bottom, factor.top, factor.bottom)
  equal_terms(
    s.a * factor.top,
    s.bottom * factor.bottom,
    s.b * factor.top,
    s.bottom * factor.bottom,
  )
  on_tops(s.a, s.b, s.bottom)
  on_tops(s.a * factor.top, s.b * factor.top, s.bottom * factor.bottom)
}

// Two moves end at the same number if they differ by the gap between their starts.
pub proof fn ends_meet(start: Ratio, move: Ratio, other_start: Ratio, other_move: Ratio) {
  require move.minus(other_move) == other_start.minus(start)
  claim start.plus(move) == other_start.plus(other_move)

  sums(start, move, other_move)
  undoes(other_start, start)
  undoes(start.plus(move), other_move)
}

proof fn reorders(a: Ratio, b: Ratio, c: Ratio) {
  spec all = a.times(b).times(c)
  claim all == a.times(b.times(c)) and all == b.times(c).times(a) and all == c.times(b).times(a)
  claim all == a.times(c).times(b) and all == c.times(a).times(b)

  products(a, b, c)
  products(a, c, b)
}

// Solves (ah, av) * u - (bh, bv) * v == (x, y).
pub proof fn cramers_rule(
  ah: Ratio,
  av: Ratio,
  bh: Ratio,
  bv: Ratio,
  x: Ratio,
  y: Ratio,
  u: Ratio,
  v: Ratio,
) {
  spec turn = ah.times(bv).minus(av.times(bh))

  require turn != whole(0)
  require u.times(turn) == x.times(bv).minus(y.times(bh))
  require v.times(turn) == x.times(av).minus(y.times(ah))

  claim ah.times(u).minus(bh.times(v)) == x
  claim av.times(u).minus(bv.times(v)) == y

  prove ah.times(u).minus(bh.times(v)) == x by {
    multiplied_out(ah, u, turn, x, bv, y, bh)
    multiplied_out(bh, v, turn, x, av, y, ah)
    products(ah.times(u), bh.times(v), turn)
    reorders(y, bh, ah)
    sums(x.times(bv).times(ah), x.times(av).times(bh), y.times(bh).times(ah))
    products(ah.times(bv), av.times(bh), x)
    reorders(x, bv, ah)
    reorders(x, av, bh)
    scales(ah.times(u).minus(bh.times(v)), x, turn)
  }

  prove av.times(u).minus(bv.times(v)) == y by {
    multiplied_out(av, u, turn, x, bv, y, bh)
    multiplied_out(bv, v, turn, x, av, y, ah)
    products(av.times(u), bv.times(v), turn)
    reorders(x, bv, av)
    sums(y.times(ah).times(bv), y.times(bh).times(av), x.times(bv).times(av))
    products(ah.times(bv), av.times(bh), y)
    reorders(y, ah, bv)
    reorders(y, bh, av)
    scales(av.times(u).minus(bv.times(v)), y, turn)
  }
}

proof fn multiplied_out(k: Ratio, u: Ratio, turn: Ratio, a: Ratio, b: Ratio, c: Ratio, d: Ratio) {
  require u.times(turn) == a.times(b).minus(c.times(d))
  claim k.times(u).times(turn) == a.times(b).times(k).minus(c.times(d).times(k))

  reorders(k, u, turn)
  products(a.times(b), c.times(d), k)
}

pub proof fn zero_and_one(a: Ratio) {
  claim whole(0).times(a) == whole(0) and whole(1).times(a) == a

  own_terms(a)
  on_terms(0, 1, a.top, a.bottom)
  equal_terms(0, a.bottom, 0, 1)
}

pub proof fn signs(a: Ratio, factor: Ratio) {
  claim if factor.is_positive() { a.times(factor).is_positive() == a.is_positive() }
}

// Half of a number leaves the other half.
pub proof fn centers(a: Ratio) {
  claim a.minus(a.times(ratio(1, 2))) == a.times(ratio(1, 2))

  own_terms(a)
  rescaled(a, 2)
  on_terms(a.top, a.bottom, 1, 2)
  on_tops(a.top * 2, a.top, a.bottom * 2)
}

// Of two scales, the smaller makes neither side any longer.
pub proof fn fits_both(a: Ratio, b: Ratio, width: Ratio, height: Ratio) {
  require width.is_positive(), height.is_positive()

  spec least = if a.is_at_most(b) { a } else { b }
  claim width.times(least).is_at_most(a.times(width))
  claim height.times(least).is_at_most(b.times(height))
  claim width.times(least) == least.times(width) and height.times(least) == least.times(height)

  scales(least, a, width)
  scales(least, b, height)
}

// Scaling two numbers and moving them alike scales the distance between them.
pub proof fn scales_distance(a: Ratio, b: Ratio, distance: Ratio, scale: Ratio, shift: Ratio) {
  require scale.is_positive()
  claim a.times(scale).plus(shift).is_near(b.times(scale).plus(shift), distance.times(scale))
    == a.is_near(b, distance)

  sums(a.times(scale), b.times(scale), shift)
  sums(b.times(scale), a.times(scale), shift)
  products(a, b, scale)
  products(b, a, scale)
  scales(a.minus(b), distance, scale)
  scales(b.minus(a), distance, scale)
}
