// Fractions as they're taught, for claims. These have no limits, and are never reduced.

pub spec data Ratio { top: Int, bottom: Int } where bottom > 0

// `every n: Int` only covers 64 bits, and a plan's numbers may be longer.
pub spec data Unbounded { value: Int }

pub spec fn Ratio.whole(top: Int) -> Ratio { Ratio { top, bottom: 1 } }

// The number with these digits, of which the last `places` are after the point.
pub spec fn Ratio.decimal(digits: Int, places: Int) -> Ratio {
  Ratio { top: digits, bottom: Int(10).power(places) }
}

pub spec fn Ratio.is_same(self, other: Ratio) -> Bool { @top * other.bottom == other.top * @bottom }

pub spec fn Ratio.is_at_most(self, other: Ratio) -> Bool {
  @top * other.bottom <= other.top * @bottom
}

pub spec fn Ratio.negated(self) -> Ratio { Ratio { top: -@top, bottom: @bottom } }

pub spec fn Ratio.plus(self, other: Ratio) -> Ratio {
  Ratio { top: @top * other.bottom + other.top * @bottom, bottom: @bottom * other.bottom }
}

pub spec fn Ratio.minus(self, other: Ratio) -> Ratio { @plus(other.negated()) }

pub spec fn Ratio.times(self, other: Ratio) -> Ratio {
  Ratio { top: @top * other.top, bottom: @bottom * other.bottom }
}

pub spec fn Ratio.power(self, exponent: Int) -> Ratio {
  if exponent <= 0 { Ratio.whole(1) } else { @power(exponent - 1).times(self) }
}

pub proof fn same_through(a: Ratio, b: Ratio, c: Ratio) {
  require a.is_same(b), b.is_same(c)
  claim a.is_same(c)
}

pub proof fn same_sums(a: Ratio, b: Ratio, c: Ratio, d: Ratio) {
  require a.is_same(c), b.is_same(d)
  claim a.plus(b).is_same(c.plus(d))
}

pub proof fn same_differences(left: Ratio, a: Ratio, right: Ratio, b: Ratio, sum: Ratio) {
  require left.is_same(a), right.is_same(b.negated()), sum.is_same(left.plus(right))
  claim sum.is_same(a.minus(b))
}

pub proof fn same_products(a: Ratio, b: Ratio, c: Ratio, d: Ratio) {
  require a.is_same(c), b.is_same(d)
  claim a.times(b).is_same(c.times(d))
}

pub proof fn same_signs(a: Ratio, b: Ratio) {
  require a.is_same(b)
  claim (a.top < 0) == (b.top < 0) and (a.top == 0) == (b.top == 0)
}

pub proof fn at_most_through(a: Ratio, b: Ratio, c: Ratio) {
  claim if a.is_at_most(b) and b.is_at_most(c) { a.is_at_most(c) }
}

// In these two, `left` is `a` as a share of `whole`, and `right` is `b` as a share of it.
pub proof fn shares_add(left: Ratio, a: Int, right: Ratio, b: Int, whole: Int) {
  require left.top * whole == a * left.bottom, right.top * whole == b * right.bottom
  claim left.plus(right).top * whole == (a + b) * left.plus(right).bottom
}

pub proof fn shares_compare(left: Ratio, a: Int, right: Ratio, b: Int, whole: Int) {
  require whole > 0, left.top * whole == a * left.bottom, right.top * whole == b * right.bottom
  claim left.is_at_most(right) == (a <= b)
}
