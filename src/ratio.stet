// Rational numbers of any size, for claims. Nothing here is built or run. Each number has just one
// Ratio, so a claim can say `==` of two, and a proof can put one in place of the other.
part ratio_laws

pub spec type Ratio { pub readonly top: Int, pub readonly bottom: Int }
  claim @bottom > 0 and lowest(@top, @bottom) == Terms { top: @top, bottom: @bottom }

// The number top / bottom, where `bottom` is positive.
pub spec fn ratio(top: Int, bottom: Int) -> Ratio {
  opaque

  claim if bottom > 0 { result.top * bottom == top * result.bottom }

  terms = lowest(top, bottom)
  proof if bottom > 0 { lowest_is_unique(terms.top, terms.bottom, top, bottom) }
  Ratio { top: terms.top, bottom: terms.bottom }
}

pub spec fn whole(number: Int) -> Ratio { ratio(number, 1) }

pub spec fn Ratio.plus(self, other: Ratio) -> Ratio {
  opaque
  ratio(@top * other.bottom + other.top * @bottom, @bottom * other.bottom)
}

pub spec fn Ratio.minus(self, other: Ratio) -> Ratio {
  opaque
  ratio(@top * other.bottom - other.top * @bottom, @bottom * other.bottom)
}

pub spec fn Ratio.times(self, other: Ratio) -> Ratio {
  opaque
  ratio(@top * other.top, @bottom * other.bottom)
}

pub spec fn Ratio.squared(self) -> Ratio { @times(self) }

pub spec fn Ratio.is_at_most(self, other: Ratio) -> Bool {
  opaque
  @top * other.bottom <= other.top * @bottom
}

pub spec fn Ratio.is_positive(self) -> Bool { @top > 0 }

// Whether the two are at most `distance` apart.
pub spec fn Ratio.is_near(self, other: Ratio, distance: Ratio) -> Bool {
  @minus(other).is_at_most(distance) and other.minus(self).is_at_most(distance)
}

spec data Terms { top: Int, bottom: Int }

// Reduces a fraction by way of its continued fraction, which depends only on its value.
spec fn lowest(top: Int, bottom: Int) -> Terms {
  opaque

  claim result.bottom > 0
  claim if bottom > 0 { result.top * bottom == top * result.bottom }
  decreases (max(bottom, 0), if top < 0 { 1 } else { 0 })

  if bottom <= 0 { return Terms { top: 0, bottom: 1 } }
  if top < 0 {
    size = lowest(-top, bottom)
    return Terms { top: -size.top, bottom: size.bottom }
  }

  if top % bottom == 0 { return Terms { top: top / bottom, bottom: 1 } }
  rest = lowest(bottom, top % bottom)
  Terms { top: top / bottom * rest.top + rest.bottom, bottom: rest.top }
}
