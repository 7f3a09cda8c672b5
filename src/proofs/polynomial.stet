// A sum of fractions is easiest to follow over a common denominator.
part of polynomial

pub spec fn is_common_denominator(entries: [Entry], scale: Int) -> Bool {
  scale > 0 and every entry in entries { is_multiple(scale, entry.value.value().bottom) }
}

pub spec fn scaled(fraction: Fraction, scale: Int) -> Int {
  fraction.value().top * (scale / fraction.value().bottom)
}

pub spec fn scaled_sum(entries: [Entry], scale: Int, point: Point) -> Int {
  entries.sum(entry => scaled(entry.value, scale) * monomial(entry.key, point))
}

spec fn over(top: Int, scale: Int) -> Ratio {
  require scale > 0

  Ratio { top, bottom: scale }
}

proof fn fraction_over(fraction: Fraction, scale: Int) {
  require scale > 0, is_multiple(scale, fraction.value().bottom)
  claim fraction.value().is_same(over(scaled(fraction, scale), scale))
}

proof fn tops_add(a: Ratio, b: Ratio, top_a: Int, top_b: Int, scale: Int) {
  require scale > 0, a.is_same(over(top_a, scale)), b.is_same(over(top_b, scale))
  claim a.plus(b).is_same(over(top_a + top_b, scale))
}

proof fn sum_over(entries: [Entry], scale: Int, point: Point) {
  require is_common_denominator(entries, scale)
  claim sum_of(entries, point).is_same(over(scaled_sum(entries, scale, point), scale))

  if entries.last() is some(last) {
    rest = entries[..entries.size - 1]
    sum_over(rest, scale, point)
    top = scaled(last.value, scale) * monomial(last.key, point)
    tops_add(
      sum_of(rest, point),
      term_value(last.key, last.value, point),
      scaled_sum(rest, scale, point),
      top,
      scale,
    )
  }
}

// Scaling a polynomial until its coefficients are whole leaves its sign alone.
pub proof fn Polynomial.sign_is_kept(self, scale: Int, point: Point) {
  require is_common_denominator(@terms.entry_list(), scale)
  claim (scaled_sum(@terms.entry_list(), scale, point) >= 0) == (@value(point).top >= 0)

  sum_over(@terms.entry_list(), scale, point)
}

proof fn bottom_is_common(entries: [Entry], point: Point, factor: Int) {
  require factor > 0
  claim is_common_denominator(entries, sum_of(entries, point).bottom * factor)

  if entries.last() is some(last) {
    rest = entries[..entries.size - 1]
    bottom_is_common(rest, point, last.value.value().bottom * factor)
    divides_product(last.value.value().bottom, sum_of(rest, point).bottom * factor)
  }
}

proof fn same_tops(ratio: Ratio, other: Ratio, top: Int, other_top: Int, scale: Int) {
  require scale > 0, ratio.is_same(over(top, scale)), other.is_same(over(other_top, scale))
  claim ratio.is_same(other) == (top == other_top)
}

// True if `sum` is the coefficient plus any that's there, and `after` has it in that one's place.
spec fn is_term_added(
  before: [Entry],
  after: [Entry],
  powers: Powers,
  coefficient: Fraction,
  sum: Fraction,
) -> Bool {
  (if map_get(before, powers) is some(earlier) {
    sum.value().is_same(earlier.value().plus(coefficient.value()))
  } else {
    sum.value().is_same(coefficient.value())
  })
    and identical(
      after,
      if sum.value().top == 0 {
        map_without_key(before, powers)
      } else {
        map_with_entry(before, powers, sum)
      },
    )
}

proof fn adding_a_scaled_term(
  before: [Entry],
  after: [Entry],
  powers: Powers,
  coefficient: Fraction,
  sum: Fraction,
  scale: Int,
  point: Point,
) {
  require is_term_added(before, after, powers, coefficient, sum),
    is_common_denominator(before, scale)
  require is_multiple(scale, coefficient.value().bottom), is_multiple(scale, sum.value().bottom)
  claim scaled_sum(after, scale, point)
    == scaled_sum(before, scale, point) + scaled(coefficient, scale) * monomial(powers, point)

  map_sum_with(
    before,
    powers,
    sum,
    entry => scaled(entry.value, scale) * monomial(entry.key, point),
  )
  map_sum_without(before, powers, entry => scaled(entry.value, scale) * monomial(entry.key, point))
  fraction_over(coefficient, scale)
  if map_get(before, powers) is some(earlier) {
    tops_add(
      earlier.value(),
      coefficient.value(),
      scaled(earlier, scale),
      scaled(coefficient, scale),
      scale,
    )
    same_tops(
      sum.value(),
      earlier.value().plus(coefficient.value()),
      scaled(sum, scale),
      scaled(earlier, scale) + scaled(coefficient, scale),
      scale,
    )
  } else {
    same_tops(
      sum.value(),
      coefficient.value(),
      scaled(sum, scale),
      scaled(coefficient, scale),
      scale,
    )
  }
}

proof fn adding_a_term(
  before: [Entry],
  after: [Entry],
  powers: Powers,
  coefficient: Fraction,
  sum: Fraction,
  point: Point,
) {
  require is_term_added(before, after, powers, coefficient, sum)
  claim sum_of(after, point)
    .is_same(sum_of(before, point).plus(term_value(powers, coefficient, point)))

  (was, now, term) =
    (sum_of(before, point), sum_of(after, point), term_value(powers, coefficient, point))
  (a, b, c, d) = (was.bottom, now.bottom, coefficient.value().bottom, sum.value().bottom)
  scale = a * b * c * d
  bottom_is_common(before, point, b * c * d)
  divides_product(c, a * b * d)
  adding_a_scaled_term(before, after, powers, coefficient, sum, scale, point)
  sum_over(after, scale, point)
  tops_add(
    was,
    term,
    scaled_sum(before, scale, point),
    scaled(coefficient, scale) * monomial(powers, point),
    scale,
  )
}

proof fn one_more(before: Ratio, sum: Ratio, term: Ratio, after: Ratio) {
  require before.is_same(sum), after.is_same(before.plus(term))
  claim after.is_same(sum.plus(term))
}

proof fn product_of_terms(
  left: Entry,
  right: Entry,
  powers: Powers,
  coefficient: Fraction,
  point: Point,
) {
  require every axis in 0..axis_count { powers[axis] == left.key[axis] + right.key[axis] }
  require coefficient.value().is_same(left.value.value().times(right.value.value()))
  claim term_value(powers, coefficient, point).is_same(
    term_value(left.key, left.value, point).times(term_value(right.key, right.value, point))
  )

  power_of_sum(point[0], left.key[0], right.key[0])
  power_of_sum(point[1], left.key[1], right.key[1])
  power_of_sum(point[2], left.key[2], right.key[2])
  power_of_sum(point[3], left.key[3], right.key[3])
}

proof fn one_more_multiple(
  start: Ratio,
  before: Ratio,
  after: Ratio,
  factor: Ratio,
  sum: Ratio,
  term: Ratio,
  added: Ratio,
) {
  require before.is_same(start.plus(factor.times(sum))), added.is_same(factor.times(term))
  require after.is_same(before.plus(added))
  claim after.is_same(start.plus(factor.times(sum.plus(term))))
}
