// Why a scan's rounding stays within its allowance.
part of scan

spec fn Scan.has_reached(self, region: Region, next: Int, corner: Point) -> Bool {
  region.low[@axis] == @first
    and region.length(@axis) == @shares.size
    and every axis in 0..axis_count {
      if axis < next and axis != @axis {
        region.low[axis] == corner[axis] == region.high[axis]
      } else {
        corner[axis] == @fixed.spans[axis]
      }
    }
}

// True if `value` is within `slack` of the term's value at `corner`.
spec fn is_near(fixed: Fixed, term: Term, value: Int, corner: Point, slack: Int) -> Bool {
  error(value, one * term.exact.value() * monomial(term.powers, corner), fixed.size.value())
    <= slack * fixed.size.value()
}

spec fn are_near(fixed: Fixed, values: [Int], corner: Point, slack: Int) -> Bool {
  values.size == fixed.terms.size
    and every at, term in fixed.terms { is_near(fixed, term, values[at], corner, slack) }
}

// The term without its power on one axis.
spec fn rest_of(term: Term, corner: Point, axis: Axis) -> Int {
  one * term.exact.value() * monomial(term.powers.with_item_at(axis, 0), corner)
}

proof fn term_along(term: Term, corner: Point, axis: Axis, x: Int) {
  require 0 <= x < grid.max_points
  claim one * term.exact.value() * monomial(term.powers, corner.with_item_at(axis, x))
    == rest_of(term, corner, axis) * x.power(term.powers[axis])

  polynomial.monomial_along(term.powers, corner, axis, x)
}

proof fn product_is_near(
  value: Int,
  share: Share,
  x: Int,
  span: Int,
  factor: Int,
  slack: Int,
  size: Int,
) {
  require is_share(share, x, span), size > 0, Int.min_value() <= value <= Int.max_value()
  require error(value, factor * span, size) <= slack * size
  claim error(times(value, share), factor * x, size) <= (slack + product_error) * size

  fixed.error_of_product(value, share, x, span, factor, size)
  prove error(value, factor * span, size) * x <= slack * size * span
}

spec fn is_partly_multiplied(
  fixed: Fixed,
  term: Term,
  value: Int,
  corner: Point,
  axis: Axis,
  x: Int,
  slack: Int,
  count: Int,
) -> Bool {
  exact = rest_of(term, corner, axis) * x.power(count)
    * fixed.spans[axis].power(term.powers[axis] - count)
  error(value, exact, fixed.size.value()) <= (slack + product_error * count) * fixed.size.value()
}

proof fn before_multiplying(
  fixed: Fixed,
  term: Term,
  value: Int,
  corner: Point,
  axis: Axis,
  x: Int,
  slack: Int,
) {
  require is_near(fixed, term, value, corner, slack), corner[axis] == fixed.spans[axis]
  claim is_partly_multiplied(fixed, term, value, corner, axis, x, slack, 0)

  term_along(term, corner, axis, corner[axis])
}

proof fn multiplying_once(
  fixed: Fixed,
  term: Term,
  value: Int,
  corner: Point,
  axis: Axis,
  x: Int,
  slack: Int,
  count: Int,
  share: Share,
) {
  require is_partly_multiplied(fixed, term, value, corner, axis, x, slack, count),
    0 <= count < term.powers[axis]
  require is_share(share, x, fixed.spans[axis]), Int.min_value() <= value <= Int.max_value()
  claim is_partly_multiplied(fixed, term, times(value, share), corner, axis, x, slack, count + 1)

  span = fixed.spans[axis]
  factor = rest_of(term, corner, axis) * x.power(count) * span.power(term.powers[axis] - count - 1)
  prove factor * span
    == rest_of(term, corner, axis) * x.power(count) * span.power(term.powers[axis] - count)
  product_is_near(value, share, x, span, factor, slack + product_error * count, fixed.size.value())
}

proof fn after_multiplying(
  fixed: Fixed,
  term: Term,
  value: Int,
  corner: Point,
  axis: Axis,
  x: Int,
  slack: Int,
) {
  require is_partly_multiplied(fixed, term, value, corner, axis, x, slack, term.powers[axis]),
    0 <= x < grid.max_points
  claim is_near(fixed, term, value, corner.with_item_at(axis, x), slack + error_per_axis)

  term_along(term, corner, axis, x)
  prove term.powers[axis] * fixed.size.value() <= max_degree * fixed.size.value()
}

// The exact coefficient of one power along a line.
spec fn coefficient(terms: [Term], corner: Point, axis: Axis, power: Int) -> Int {
  terms.sum(term => if term.powers[axis] == power { rest_of(term, corner, axis) } else { 0 })
}

spec fn count_at(terms: [Term], axis: Axis, power: Int) -> Int {
  terms.count(term => term.powers[axis] == power)
}

spec fn Scan.is_coefficient(self, terms: [Term], value: Int, corner: Point, power: Int) -> Bool {
  error(
    value,
    coefficient(terms, corner, @axis, power) * @fixed.spans[@axis].power(power),
    @fixed.size.value(),
  ) <= count_at(terms, @axis, power) * term_error * @fixed.size.value()
}

spec fn Scan.is_line_of(self, terms: [Term], line: [Int], corner: Point) -> Bool {
  every power, value in line { @is_coefficient(terms, value, corner, power) }
}

proof fn Scan.adding_a_term(self, done: Int, line: [Int], value: Int, corner: Point) {
  require 0 <= done < @fixed.terms.size,
    line.size == max_degree + 1,
    corner[@axis] == @fixed.spans[@axis]
  require @is_line_of(@fixed.terms[..done], line, corner),
    is_near(@fixed, @fixed.terms[done], value, corner, term_error)

  spec power = @fixed.terms[done].powers[@axis]
  claim @is_line_of(@fixed.terms[..done + 1], line.with_item_at(power, line[power] + value), corner)

  (term, before, after) = (@fixed.terms[done], @fixed.terms[..done], @fixed.terms[..done + 1])
  term_along(term, corner, @axis, corner[@axis])
  prove after == before + [term]
  prove count_at(after, @axis, power) == count_at(before, @axis, power) + 1
  prove @is_coefficient(before, line[power], corner, power)
  prove @is_coefficient(after, line[power] + value, corner, power)
  prove every other in 0..line.size {
    other == power or @is_coefficient(after, line[other], corner, other)
  } by {
    prove @is_coefficient(before, line[other], corner, other)
    prove coefficient(after, corner, @axis, other) == coefficient(before, corner, @axis, other)
    prove count_at(after, @axis, other) == count_at(before, @axis, other)
  }
}

// The terms of this power or more, divided by x to that power.
spec fn upper_part(terms: [Term], corner: Point, axis: Axis, x: Int, power: Int) -> Int {
  terms.sum(term => if term.powers[axis] >= power {
    rest_of(term, corner, axis) * x.power(term.powers[axis] - power)
  } else {
    0
  })
}

spec fn count_from(terms: [Term], axis: Axis, power: Int) -> Int {
  terms.count(term => term.powers[axis] >= power)
}

proof fn upper_part_splits(terms: [Term], corner: Point, axis: Axis, x: Int, power: Int) {
  claim upper_part(terms, corner, axis, x, power)
    == coefficient(terms, corner, axis, power) + x * upper_part(terms, corner, axis, x, power + 1)
  claim count_from(terms, axis, power)
    == count_at(terms, axis, power) + count_from(terms, axis, power + 1)

  if terms.size > 0 {
    upper_part_splits(terms[..terms.size - 1], corner, axis, x, power)
  }
}

proof fn upper_part_is_value(terms: [Term], corner: Point, axis: Axis, x: Int) {
  require 0 <= x < grid.max_points
  claim upper_part(terms, corner, axis, x, 0) == one * value_of(terms, corner.with_item_at(axis, x))

  if terms.last() is some(last) {
    upper_part_is_value(terms[..terms.size - 1], corner, axis, x)
    term_along(last, corner, axis, x)
  }
}

spec fn Scan.is_horner_sum(self, value: Int, power: Int, x: Int, corner: Point) -> Bool {
  exact = upper_part(@fixed.terms, corner, @axis, x, power) * @fixed.spans[@axis].power(power)
  slack = count_from(@fixed.terms, @axis, power) * term_error + (@degree - power) * product_error
  error(value, exact, @fixed.size.value()) <= slack * @fixed.size.value()
}

proof fn Scan.horner_starts(self, line: Line, x: Int, corner: Point) {
  require @is_line_of(@fixed.terms, line, corner), @degree <= max_degree
  claim @is_horner_sum(line[@degree], @degree, x, corner)

  upper_part_splits(@fixed.terms, corner, @axis, x, @degree)
  prove upper_part(@fixed.terms, corner, @axis, x, @degree + 1) == 0
}

proof fn Scan.horner_steps(
  self,
  line: Line,
  value: Int,
  power: Int,
  share: Share,
  x: Int,
  corner: Point,
) {
  require @is_line_of(@fixed.terms, line, corner),
    @is_horner_sum(value, power + 1, x, corner),
    0 <= power < max_degree
  require is_share(share, x, @fixed.spans[@axis]), Int.min_value() <= value <= Int.max_value()
  claim @is_horner_sum(times(value, share) + line[power], power, x, corner)

  (span, size) = (@fixed.spans[@axis], @fixed.size.value())
  factor = upper_part(@fixed.terms, corner, @axis, x, power + 1) * span.power(power)
  slack =
    count_from(@fixed.terms, @axis, power + 1) * term_error + (@degree - power - 1) * product_error
  upper_part_splits(@fixed.terms, corner, @axis, x, power)
  prove factor * span
    == upper_part(@fixed.terms, corner, @axis, x, power + 1) * span.power(power + 1)
  product_is_near(value, share, x, span, factor, slack, size)
}

spec fn Scan.value_at(self, region: Region, k: Int) -> Int {
  require 0 <= k < word_bits

  value_of(@fixed.terms, region.low.with_item_at(@axis, region.low[@axis] + k))
}

proof fn Scan.shows_sign(self, region: Region, corner: Point, k: Int, value: Int, noise: Int) {
  require @has_reached(region, axis_count, corner),
    0 <= k < @shares.size,
    @is_horner_sum(value, 0, @first + k, corner)
  require noise == @fixed.terms.size * term_error + error_per_axis, @degree <= max_degree
  claim @fixed.shows_sign(value, noise, @value_at(region, k))
  claim region.has(region.low.with_item_at(@axis, @first + k))

  upper_part_is_value(@fixed.terms, corner, @axis, @first + k)
  prove corner.with_item_at(@axis, @first + k) == region.low.with_item_at(@axis, @first + k)
  prove (count_from(@fixed.terms, @axis, 0) * term_error + @degree * product_error)
      * @fixed.size.value()
    <= noise * @fixed.size.value()
  @fixed.sign_is_shown(value, noise, @value_at(region, k))
}

proof fn Scan.line_is_region(self, region: Region, corner: Point) {
  require @has_reached(region, axis_count, corner)
  claim is_met_in(@fixed.terms, region) == every k in 0..@shares.size { @value_at(region, k) >= 0 }

  prove every point: Point {
    if region.has(point) {
      value_of(@fixed.terms, point) == @value_at(region, point[@axis] - @first)
    }
  }
}
