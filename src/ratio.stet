// Fractions as they're taught, for claims. These have no limits, and are never reduced.

pub spec data Ratio { top: Int, bottom: Int } where bottom > 0

// `every n: Int` only covers 64 bits, and a plan's numbers may be longer.
pub spec data Unbounded { value: Int }

pub spec fn Ratio.whole(top: Int) -> Ratio { Ratio { top, bottom: 1 } }

// The number with these digits, of which the last `places` are after the point.
pub spec fn Ratio.decimal(digits: Int, places: Int) -> Ratio {
  Ratio { top: digits, bottom: Int(10).power(places) }
}

pub spec fn Ratio.is_same(self, other: Ratio) -> Bool { @top * other.bottom == other.top * @bottom }

pub spec fn Ratio.is_at_most(self, other: Ratio) -> Bool {
  @top * other.bottom <= other.top * @bottom
}

pub spec fn Ratio.negated(self) -> Ratio { Ratio { top: -@top, bottom: @bottom } }

pub spec fn Ratio.plus(self, other: Ratio) -> Ratio {
  Ratio { top: @top * other.bottom + other.top * @bottom, bottom: @bottom * other.bottom }
}

pub spec fn Ratio.minus(self, other: Ratio) -> Ratio { @plus(other.negated()) }

pub spec fn Ratio.times(self, other: Ratio) -> Ratio {
  Ratio { top: @top * other.top, bottom: @bottom * other.bottom }
}

pub spec fn Ratio.power(self, exponent: Int) -> Ratio {
  if exponent <= 0 { Ratio.whole(1) } else { @power(exponent - 1).times(self) }
}

pub proof fn same_through(a: Ratio, b: Ratio, c: Ratio) {
  require a.is_same(b), b.is_same(c)
  claim a.is_same(c)
}

pub proof fn same_sums(a: Ratio, b: Ratio, c: Ratio, d: Ratio) {
  require a.is_same(c), b.is_same(d)
  claim a.plus(b).is_same(c.plus(d))
}

pub proof fn same_products(a: Ratio, b: Ratio, c: Ratio, d: Ratio) {
  require a.is_same(c), b.is_same(d)
  claim a.times(b).is_same(c.times(d))
}

pub proof fn same_signs(a: Ratio, b: Ratio) {
  require a.is_same(b)
  claim (a.top < 0) == (b.top < 0) and (a.top == 0) == (b.top == 0)
}
