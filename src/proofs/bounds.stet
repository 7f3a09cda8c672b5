// Why an estimate is right. The proof keeps exact coefficients beside the rounded ones, in half
// steps, and scaled until they're whole.
part of bounds

spec fn leaves_out(terms: [Term], axis: Axis) -> Bool {
  every term in terms { term.powers[axis] == 0 or term.exact.value() == 0 }
}

proof fn adding_to_a_term(terms: [Term], place: Int, term: Term, sum: Term) {
  require 0 <= place < terms.size, terms[place].powers == term.powers, sum.powers == term.powers
  require sum.exact.value() == terms[place].exact.value() + term.exact.value()
  claim every point: Point {
    value_of(terms.with_item_at(place, sum), point) == value_of(terms + [term], point)
  }
}

spec fn doubled(point: Point) -> Point {
  require every axis in 0..axis_count { 0 <= point[axis] < grid.max_points }

  [2 * point[0], 2 * point[1], 2 * point[2], 2 * point[3]]
}

spec fn center_of(region: Region) -> Point {
  Region { low, high } = region
  [low[0] + high[0], low[1] + high[1], low[2] + high[2], low[3] + high[3]]
}

spec fn offset_of(point: Point, region: Region) -> Point {
  require region.has(point)

  center = center_of(region)
  [
    2 * point[0] - center[0],
    2 * point[1] - center[1],
    2 * point[2] - center[2],
    2 * point[3] - center[3],
  ]
}

spec fn radius_of(region: Region) -> Point { offset_of(region.high, region) }

// Counting in half steps makes every value this many times as large.
const growth = 1 << max_degree

// An exact coefficient is about this many times its rounded one.
spec fn Expansion.scale(self) -> Int { growth * @fixed.size.value() }

spec fn in_half_steps(term: Term) -> Int {
  one * term.exact.value() * Int(2).power(max_degree - total_power(term.powers))
}

proof fn half_steps_keep_value(term: Term, point: Point) {
  require every axis in 0..axis_count { 0 <= point[axis] < grid.max_points }
  claim in_half_steps(term) * monomial(term.powers, doubled(point))
    == growth * one * term.exact.value() * monomial(term.powers, point)

  [a, b, c, d] = term.powers
  power_of_product(2, point[0], a)
  power_of_product(2, point[1], b)
  power_of_product(2, point[2], c)
  power_of_product(2, point[3], d)
  power_of_sum(2, a, b)
  power_of_sum(2, a + b, c)
  power_of_sum(2, a + b + c, d)
  power_of_sum(2, a + b + c + d, max_degree - (a + b + c + d))
  shift_is_power(max_degree)
  prove monomial(term.powers, doubled(point))
    == Int(2).power(a + b + c + d) * monomial(term.powers, point)
}

spec fn Expansion.exact_after(self, steps: [Step], region: Region) -> [Int] {
  recentered(@fixed.terms.map(term => in_half_steps(term)), steps, center_of(region))
}

// The exact terms that the rounded ones stand for.
spec fn Expansion.sizes_after(self, steps: [Step], region: Region) -> [Int] {
  values(
    @schedule.powers,
    steps,
    @exact_after(steps, region),
    radius_of(region),
    doubled(@fixed.spans),
  )
}

spec fn total_error(terms: [Int], exact: [Int], count: Int, scale: Int) -> Int {
  require count <= terms.size, count <= exact.size
  claim result >= 0

  if count <= 0 {
    0
  } else {
    total_error(terms, exact, count - 1, scale) + error(terms[count - 1], exact[count - 1], scale)
  }
}

proof fn total_error_of_change(
  terms: [Int],
  exact: [Int],
  count: Int,
  scale: Int,
  at: Int,
  term: Int,
  value: Int,
) {
  require count <= terms.size, terms.size == exact.size, 0 <= at < terms.size
  claim total_error(terms.with_item_at(at, term), exact.with_item_at(at, value), count, scale)
    == total_error(terms, exact, count, scale)
      + (if at < count {
        error(term, value, scale) - error(terms[at], exact[at], scale)
      } else {
        0
      })

  if count > 0 {
    total_error_of_change(terms, exact, count - 1, scale, at, term, value)
  }
}

proof fn total_error_at_most(terms: [Int], exact: [Int], count: Int, scale: Int) {
  require 0 <= count <= terms.size, terms.size == exact.size
  require every at in 0..count { error(terms[at], exact[at], scale) <= scale }
  claim total_error(terms, exact, count, scale) <= count * scale

  if count > 0 { total_error_at_most(terms, exact, count - 1, scale) }
}

spec fn Expansion.error_after(self, steps: [Step], terms: [Int], region: Region) -> Int {
  require terms.size == @schedule.powers.size

  total_error(terms, @sizes_after(steps, region), terms.size, @scale())
}

spec fn Expansion.are_terms_about(self, terms: [Int], region: Region) -> Bool {
  terms.size == @schedule.powers.size
    and @error_after(@schedule.steps, terms, region) <= @noise() * @scale()
}

proof fn Expansion.error_at_start(self, region: Region) {
  claim @error_after([], @fixed.coefficients, region) <= @schedule.powers.size * @scale()

  sizes = @sizes_after([], region)
  prove every at in 0..sizes.size {
    error(@fixed.coefficients[at], sizes[at], @scale()) <= @scale()
  } by {
    term = @fixed.terms[at]
    recenter.basis_at_start(term.powers, at, radius_of(region), doubled(@fixed.spans))
    half_steps_keep_value(term, @fixed.spans)
    prove sizes[at] == growth * one * term.exact.value() * monomial(term.powers, @fixed.spans)
  }

  total_error_at_most(@fixed.coefficients, sizes, sizes.size, @scale())
}

// The two parts of a term share its error.
proof fn error_of_split(
  value: Int,
  center: Share,
  radius: Share,
  c: Int,
  r: Int,
  span: Int,
  factor: Int,
  scale: Int,
) {
  require is_share(center, c, span), is_share(radius, r, span), c + r <= span, scale > 0
  require Int.min_value() <= value <= Int.max_value()
  claim error(times(value, center), factor * c, scale)
      + error(times(value, radius), factor * r, scale)
    <= error(value, factor * span, scale) + 2 * product_error * scale

  fixed.error_of_product(value, center, c, span, factor, scale)
  fixed.error_of_product(value, radius, r, span, factor, scale)
}

proof fn Expansion.error_of_step(
  self,
  region: Region,
  done: Int,
  terms: [Int],
  center: Share,
  radius: Share,
) {
  require 0 <= done < @schedule.steps.size, terms.size == @schedule.powers.size

  spec step = @schedule.steps[done]

  require step.from < terms.size, step.to < terms.size
  require region.high[step.axis] <= @fixed.spans[step.axis]
  require is_share(
    center,
    region.low[step.axis] + region.high[step.axis],
    2 * @fixed.spans[step.axis],
  )
  require is_share(
    radius,
    region.high[step.axis] - region.low[step.axis],
    2 * @fixed.spans[step.axis],
  )
  require Int.min_value() <= terms[step.from] <= Int.max_value()

  spec added = terms.with_item_at(step.to, terms[step.to] + times(terms[step.from], center))
  claim @error_after(
    @schedule.steps[..done + 1],
    added.with_item_at(step.from, times(terms[step.from], radius)),
    region,
  ) <= @error_after(@schedule.steps[..done], terms, region) + 2 * product_error * @scale()

  before = @schedule.steps[..done]
  (near, far) = (radius_of(region), doubled(@fixed.spans))
  exact = @exact_after(before, region)
  recenter.each_step_may_follow(@schedule.powers, @schedule.steps, done)
  recenter.step_splits(@schedule.powers, before, step, exact, center_of(region), near, far)

  was = @sizes_after(before, region)
  factor = exact[step.from] * basis(@schedule.powers[step.to], before, step.to, near, far)
  (c, r) = (center_of(region)[step.axis], near[step.axis])
  error_of_split(terms[step.from], center, radius, c, r, far[step.axis], factor, @scale())
  total_error_of_change(
    terms,
    was,
    terms.size,
    @scale(),
    step.to,
    added[step.to],
    was[step.to] + factor * c,
  )
  total_error_of_change(
    added,
    was.with_item_at(step.to, was[step.to] + factor * c),
    terms.size,
    @scale(),
    step.from,
    times(terms[step.from], radius),
    factor * r,
  )
}

// Each term's exact value at a point of the region.
spec fn Expansion.values_at(self, region: Region, point: Point) -> [Int] {
  require region.has(point)

  values(
    @schedule.powers,
    @schedule.steps,
    @exact_after(@schedule.steps, region),
    offset_of(point, region),
    doubled(point),
  )
}

proof fn sum_is_value(terms: [Term], parts: [Int], point: Point) {
  require parts.size == terms.size
  require every at, term in terms {
    parts[at] == growth * one * term.exact.value() * monomial(term.powers, point)
  }

  claim parts.sum() == growth * one * value_of(terms, point)

  if terms.size > 0 {
    sum_is_value(terms[..terms.size - 1], parts[..terms.size - 1], point)
  }
}

proof fn Expansion.values_add_up(self, region: Region, point: Point) {
  require region.has(point)
  claim @values_at(region, point).sum() == growth * one * value_of(@terms(), point)

  (start, offset) = (@exact_after([], region), offset_of(point, region))
  recenter.value_is_kept(
    @schedule.powers,
    @schedule.steps,
    start,
    center_of(region),
    offset,
    doubled(point),
  )
  parts = values(@schedule.powers, [], start, offset, doubled(point))
  prove every at, term in @fixed.terms {
    parts[at] == growth * one * term.exact.value() * monomial(term.powers, point)
  } by {
    recenter.basis_at_start(term.powers, at, offset, doubled(point))
    half_steps_keep_value(term, point)
  }

  sum_is_value(@fixed.terms, parts, point)
}

proof fn Expansion.term_at(self, region: Region, point: Point, at: Int) {
  require region.has(point), 0 <= at < @schedule.powers.size

  spec exact = @exact_after(@schedule.steps, region)[at]
  claim @values_at(region, point)[at]
    == exact * monomial(@schedule.powers[at], offset_of(point, region))
  claim @sizes_after(@schedule.steps, region)[at]
    == exact * monomial(@schedule.powers[at], radius_of(region))

  @schedule.basis_at_end(at, offset_of(point, region), doubled(point))
}

proof fn power_at_most(x: Int, radius: Int, power: Int) {
  require x.abs() <= radius
  claim x.power(power).abs() <= radius.power(power)

  if power > 0 { power_at_most(x, radius, power - 1) }
}

spec fn is_within(offset: Point, radius: Point) -> Bool {
  every axis in 0..axis_count { offset[axis].abs() <= radius[axis] }
}

proof fn monomial_at_most(powers: Powers, offset: Point, radius: Point) {
  require is_within(offset, radius)
  claim monomial(powers, offset).abs() <= monomial(powers, radius)

  power_at_most(offset[0], radius[0], powers[0])
  power_at_most(offset[1], radius[1], powers[1])
  power_at_most(offset[2], radius[2], powers[2])
  power_at_most(offset[3], radius[3], powers[3])
  (a, b, c, d) = (
    offset[0].power(powers[0]),
    offset[1].power(powers[1]),
    offset[2].power(powers[2]),
    offset[3].power(powers[3]),
  )
  (e, f, g, h) = (
    radius[0].power(powers[0]),
    radius[1].power(powers[1]),
    radius[2].power(powers[2]),
    radius[3].power(powers[3]),
  )
  product_at_most(a * b, c, e * f, g)
  product_at_most(a * b * c, d, e * f * g, h)
}

spec fn size_of(terms: [Int], count: Int) -> Int {
  require count <= terms.size

  if count <= 0 { 0 } else { size_of(terms, count - 1) + terms[count - 1].abs() }
}

proof fn sum_is_near_first(parts: [Int], sizes: [Int], terms: [Int], count: Int, scale: Int) {
  require 1 <= count <= parts.size, parts.size == sizes.size, parts.size == terms.size, scale > 0
  require parts[0] == sizes[0], every at in 0..count { parts[at].abs() <= sizes[at].abs() }
  claim error(terms[0], parts[..count].sum(), scale)
    <= (size_of(terms, count) - terms[0].abs()) * scale + total_error(terms, sizes, count, scale)

  if count > 1 { sum_is_near_first(parts, sizes, terms, count - 1, scale) }
}

proof fn Expansion.values_are_within_sizes(self, region: Region, point: Point) {
  require region.has(point)

  spec (parts, sizes) = (@values_at(region, point), @sizes_after(@schedule.steps, region))
  claim every at in 0..parts.size { parts[at].abs() <= sizes[at].abs() } by {
    @term_at(region, point, at)
    (powers, exact) = (@schedule.powers[at], @exact_after(@schedule.steps, region)[at])
    monomial_at_most(powers, offset_of(point, region), radius_of(region))
  }
}

proof fn Expansion.is_near_middle(self, region: Region, terms: [Int], point: Point) {
  require region.has(point), @are_terms_about(terms, region)
  claim error(terms[0], one * value_of(@terms(), point), @fixed.size.value())
    <= (size_of(terms, terms.size) - terms[0].abs() + @noise()) * @fixed.size.value()

  (parts, sizes) = (@values_at(region, point), @sizes_after(@schedule.steps, region))
  @values_are_within_sizes(region, point)
  @term_at(region, point, 0)
  prove parts[0] == sizes[0]
  sum_is_near_first(parts, sizes, terms, terms.size, @scale())
  @values_add_up(region, point)
}

proof fn Expansion.signs_follow(self, region: Region, terms: [Int], spread: Int) {
  require @are_terms_about(terms, region)
  require spread == size_of(terms, terms.size) - terms[0].abs() + @noise()
  claim if terms[0] + @fixed.unit > spread { is_met_in(@terms(), region) }
  claim if terms[0] < -spread { is_missed_in(@terms(), region) }

  prove every point: Point {
    if region.has(point) {
      @fixed.shows_sign(terms[0], spread, value_of(@terms(), point))
    }
  } by {
    @is_near_middle(region, terms, point)
    @fixed.sign_is_shown(terms[0], spread, value_of(@terms(), point))
  }
}

proof fn sum_is_above_form(
  parts: [Int],
  sizes: [Int],
  terms: [Int],
  z: [Int],
  count: Int,
  scale: Int,
) {
  require 0 <= count <= terms.size,
    first_powers.size <= terms.size,
    parts.size == terms.size,
    sizes.size == terms.size
  require scale > 0, valley.are_factors(z)

  spec (square, first) = (z[0] * z[0], min(count, first_powers.size))

  require every at in 0..first_powers.size {
    parts[at] * square == sizes[at] * valley.pair_product(z, at)
      and valley.pair_product(z, at).abs() <= square
  }

  require every at in 0..terms.size { parts[at].abs() <= sizes[at].abs() }

  claim parts[..count].sum() * square
    >= valley.form(terms, z, first) * scale
      - (
        (size_of(terms, count) - size_of(terms, first)) * scale
          + total_error(terms, sizes, count, scale)
      ) * square

  if count > 0 {
    at = count - 1
    off = error(terms[at], sizes[at], scale)
    sum_is_above_form(parts, sizes, terms, z, at, scale)
    prove parts[..count].sum() == parts[..at].sum() + parts[at]
    if at < first_powers.size {
      product_at_most(terms[at] * scale - sizes[at], valley.pair_product(z, at), off, square)
    } else {
      product_at_most(parts[at], square, terms[at].abs() * scale + off, square)
    }
  }
}

proof fn is_above_minus_one(
  value: Int,
  form: Int,
  square: Int,
  size: Int,
  unit: Int,
  higher: Int,
  noise: Int,
  off: Int,
) {
  require square > 0,
    size > 0,
    unit * size <= one,
    off <= noise * (growth * size),
    form > (higher + noise - unit) * square
  require growth * one * value * square
    >= form * (growth * size) - (higher * (growth * size) + off) * square
  claim value >= 0

  prove form * size > (higher + noise - unit) * square * size
}

// What the first terms have to add up to more than, whatever the others do.
spec fn Expansion.bar(self, terms: [Int]) -> Int {
  require terms.size >= first_powers.size

  size_of(terms, terms.size) - size_of(terms, first_powers.size) + @noise() - @fixed.unit
}

proof fn Expansion.is_met_above_floor(self, region: Region, terms: [Int], pivot: valley.Factor) {
  require @are_terms_about(terms, region), valley.is_floor_above(terms, pivot, @bar(terms))
  claim is_met_in(@terms(), region)

  prove every point: Point {
    if region.has(point) { value_of(@terms(), point) >= 0 }
  } by {
    (parts, sizes) = (@values_at(region, point), @sizes_after(@schedule.steps, region))
    (offset, radius) = (offset_of(point, region), radius_of(region))
    z = valley.shares_of(offset, radius)
    valley.shares_are_factors(offset, radius)
    valley.floor_holds(terms, pivot, @bar(terms), z)
    prove every at in 0..first_powers.size {
      parts[at] * (z[0] * z[0]) == sizes[at] * valley.pair_product(z, at)
        and valley.pair_product(z, at).abs() <= z[0] * z[0]
    } by {
      @term_at(region, point, at)
      valley.first_term_by_shares(at, offset, radius)
    }

    @values_are_within_sizes(region, point)
    @values_add_up(region, point)
    sum_is_above_form(parts, sizes, terms, z, terms.size, @scale())
    is_above_minus_one(
      value_of(@terms(), point),
      valley.form(terms, z, first_powers.size),
      z[0] * z[0],
      @fixed.size.value(),
      @fixed.unit,
      size_of(terms, terms.size) - size_of(terms, first_powers.size),
      @noise(),
      total_error(terms, sizes, terms.size, @scale()),
    )
  }
}

spec fn swing(terms: [Int], powers: [Powers], count: Int, axis: Axis) -> Int {
  require count <= terms.size, count <= powers.size

  if count <= 0 {
    0
  } else {
    swing(terms, powers, count - 1, axis) + terms[count - 1].abs() * powers[count - 1][axis]
  }
}

// Within the radius, a power's slope is at most what it is at the end.
proof fn power_changes_slowly(x: Int, y: Int, radius: Int, power: Int) {
  require -radius <= y <= x <= radius, power >= 0
  claim ((x.power(power) - y.power(power)) * radius).abs() <= power * radius.power(power) * (x - y)

  if power > 0 {
    power_changes_slowly(x, y, radius, power - 1)
    power_at_most(y, radius, power - 1)
    change = (x.power(power - 1) - y.power(power - 1)) * radius
    product_at_most(x, change, radius, (power - 1) * radius.power(power - 1) * (x - y))
    product_at_most((x - y) * radius, y.power(power - 1), (x - y) * radius, radius.power(power - 1))
  }
}

proof fn term_changes_slowly(
  exact: Int,
  powers: Powers,
  offset: Point,
  radius: Point,
  axis: Axis,
  y: Int,
) {
  require is_within(offset, radius), -radius[axis] <= y <= offset[axis]
  claim (
    (exact * monomial(powers, offset) - exact * monomial(powers, offset.with_item_at(axis, y)))
      * radius[axis]
  ).abs() <= powers[axis] * (exact * monomial(powers, radius)).abs() * (offset[axis] - y)

  (x, r, power, others) = (offset[axis], radius[axis], powers[axis], powers.with_item_at(axis, 0))
  polynomial.monomial_along(powers, offset, axis, x)
  polynomial.monomial_along(powers, offset, axis, y)
  polynomial.monomial_along(powers, radius, axis, r)
  monomial_at_most(powers, offset, radius)
  power_changes_slowly(x, y, r, power)
  product_at_most(exact, monomial(others, offset), exact.abs(), monomial(others, radius))
  product_at_most(
    exact * monomial(others, offset),
    (x.power(power) - y.power(power)) * r,
    exact.abs() * monomial(others, radius),
    power * r.power(power) * (x - y),
  )
  prove (exact * monomial(powers, radius)).abs()
    == exact.abs() * monomial(others, radius) * r.power(power)
}

proof fn one_change_at_most(
  change: Int,
  size: Int,
  term: Int,
  power: Int,
  distance: Int,
  scale: Int,
) {
  require 0 <= power <= max_degree,
    distance >= 0,
    scale > 0,
    change.abs() <= power * size.abs() * distance
  claim change.abs()
    <= (term.abs() * power * scale + max_degree * error(term, size, scale)) * distance
}

proof fn change_is_near_slope(
  upper: [Int],
  lower: [Int],
  sizes: [Int],
  terms: [Int],
  powers: [Powers],
  count: Int,
  axis: Axis,
  radius: Int,
  distance: Int,
  scale: Int,
) {
  require 0 <= count <= terms.size, 1 + axis < terms.size, scale > 0, distance >= 0
  require upper.size == terms.size,
    lower.size == terms.size,
    sizes.size == terms.size,
    powers.size == terms.size
  require (upper[1 + axis] - lower[1 + axis]) * radius == sizes[1 + axis] * distance,
    powers[1 + axis][axis] == 1
  require every at in 0..terms.size {
    powers[at][axis] <= max_degree
      and ((upper[at] - lower[at]) * radius).abs() <= powers[at][axis] * sizes[at].abs() * distance
  }

  spec slope = if count > 1 + axis { terms[1 + axis] } else { 0 }
  claim ((upper[..count].sum() - lower[..count].sum()) * radius - slope * scale * distance).abs()
    <= (
      (swing(terms, powers, count, axis) - slope.abs()) * scale
        + max_degree * total_error(terms, sizes, count, scale)
    ) * distance

  if count > 0 {
    at = count - 1
    change_is_near_slope(upper, lower, sizes, terms, powers, at, axis, radius, distance, scale)
    prove upper[..count].sum() == upper[..at].sum() + upper[at]
      and lower[..count].sum() == lower[..at].sum() + lower[at]
    if at == 1 + axis {
      product_at_most(
        terms[at] * scale - sizes[at],
        distance,
        max_degree * error(terms[at], sizes[at], scale),
        distance,
      )
    } else {
      one_change_at_most(
        (upper[at] - lower[at]) * radius,
        sizes[at],
        terms[at],
        powers[at][axis],
        distance,
        scale,
      )
    }
  }
}

spec fn Expansion.wobble(self, terms: [Int], axis: Axis) -> Int {
  require terms.size == @schedule.powers.size

  swing(terms, @schedule.powers, terms.size, axis) - terms[1 + axis].abs() + max_degree * @noise()
}

proof fn sign_of_change(
  change: Int,
  radius: Int,
  slope: Int,
  wobble: Int,
  scale: Int,
  distance: Int,
  bound: Int,
) {
  require radius > 0, scale > 0, distance > 0, bound <= wobble * scale
  require (change * radius - slope * scale * distance).abs() <= bound * distance
  claim if slope > wobble { change > 0 }
  claim if slope < -wobble { change < 0 }
}

// `y` is a lower coordinate than the point has on this axis.
proof fn Expansion.follows_slope(
  self,
  region: Region,
  terms: [Int],
  point: Point,
  axis: Axis,
  y: Int,
) {
  require region.has(point), region.low[axis] <= y < point[axis], @are_terms_about(terms, region)

  spec change = value_of(@terms(), point) - value_of(@terms(), point.with_item_at(axis, y))
  claim if terms[1 + axis] > @wobble(terms, axis) { change > 0 }
  claim if terms[1 + axis] < -@wobble(terms, axis) { change < 0 }

  other: Point = point.with_item_at(axis, y)
  (upper, lower, sizes) =
    (@values_at(region, point), @values_at(region, other), @sizes_after(@schedule.steps, region))
  (offset, radius, distance) = (offset_of(point, region), radius_of(region), 2 * (point[axis] - y))
  prove offset_of(other, region) == offset.with_item_at(axis, offset[axis] - distance)
  prove is_within(offset, radius) and -radius[axis] <= offset[axis] - distance and radius[axis] > 0
  prove every at in 0..terms.size {
    @schedule.powers[at][axis] <= max_degree
      and ((upper[at] - lower[at]) * radius[axis]).abs()
        <= @schedule.powers[at][axis] * sizes[at].abs() * distance
  } by {
    @term_at(region, point, at)
    @term_at(region, other, at)
    term_changes_slowly(
      @exact_after(@schedule.steps, region)[at],
      @schedule.powers[at],
      offset,
      radius,
      axis,
      offset[axis] - distance,
    )
  }

  @term_at(region, point, 1 + axis)
  @term_at(region, other, 1 + axis)
  linear_monomial(axis, offset_of(other, region))
  linear_monomial(axis, radius)
  prove (upper[1 + axis] - lower[1 + axis]) * radius[axis] == sizes[1 + axis] * distance
  change_is_near_slope(
    upper,
    lower,
    sizes,
    terms,
    @schedule.powers,
    terms.size,
    axis,
    radius[axis],
    distance,
    @scale(),
  )
  @values_add_up(region, point)
  bound = (swing(terms, @schedule.powers, terms.size, axis) - terms[1 + axis].abs()) * @scale()
    + max_degree * total_error(terms, sizes, terms.size, @scale())
  sign_of_change(
    upper.sum() - lower.sum(),
    radius[axis],
    terms[1 + axis],
    @wobble(terms, axis),
    @scale(),
    distance,
    bound,
  )
}

proof fn linear_monomial(axis: Axis, point: Point) {
  claim monomial(first_powers[1 + axis], point) == point[axis] and first_powers[1 + axis][axis] == 1
}

proof fn value_ignores(terms: [Term], point: Point, axis: Axis, y: Int) {
  require leaves_out(terms, axis), 0 <= y < grid.max_points
  claim value_of(terms, point.with_item_at(axis, y)) == value_of(terms, point)

  if terms.last() is some(last) {
    value_ignores(terms[..terms.size - 1], point, axis, y)
    polynomial.monomial_along(last.powers, point, axis, y)
    polynomial.monomial_along(last.powers, point, axis, point[axis])
  }
}

// A part of the region is met if its face at the low end of a slope is.
proof fn Expansion.is_least_at(
  self,
  region: Region,
  terms: [Int],
  part: Region,
  axis: Axis,
  end: Int,
) {
  require @are_terms_about(terms, region), region.covers(part)
  require (end == part.low[axis]
      and (terms[1 + axis] > @wobble(terms, axis) or @is_constant_on[axis]))
    or (end == part.high[axis] and terms[1 + axis] < -@wobble(terms, axis))
  claim is_met_in(@terms(), part.slice(axis, end, end)) == is_met_in(@terms(), part)

  face = part.slice(axis, end, end)
  prove every point: Point {
    if part.has(point) and is_met_in(@terms(), face) { value_of(@terms(), point) >= 0 }
  } by {
    other: Point = point.with_item_at(axis, end)
    prove face.has(other) and region.has(other) and region.has(point)
    if @is_constant_on[axis] { value_ignores(@terms(), point, axis, end) }
    if end < point[axis] { @follows_slope(region, terms, point, axis, end) }
    if end > point[axis] { @follows_slope(region, terms, other, axis, point[axis]) }
  }
}

// The most that a tilt adds at `x` steps along an axis that's `steps` long.
spec fn rise(tilt: Int, steps: Int, x: Int) -> Int {
  if steps <= 0 { tilt.abs() } else { (2 * tilt).ceil_div(steps) * x - tilt }
}

spec fn Shape.rise_at(self, region: Region, point: Point, axis: Axis) -> Int {
  rise(@tilts[axis], region.high[axis] - region.low[axis], point[axis] - region.low[axis])
}

pub spec fn Shape.ceiling_at(self, region: Region, point: Point) -> Int {
  @middle
    + @bend
    + @rise_at(region, point, 0)
    + @rise_at(region, point, 1)
    + @rise_at(region, point, 2)
    + @rise_at(region, point, 3)
}

proof fn term_is_under_rise(exact: Int, tilt: Int, steps: Int, x: Int, scale: Int) {
  require 0 <= x <= steps, scale > 0
  claim exact * (2 * x - steps) <= rise(tilt, steps, x) * scale + error(tilt, exact * steps, scale)

  if steps > 0 {
    (offset, off) = (2 * x - steps, error(tilt, exact * steps, scale))
    product_at_most(exact * steps - tilt * scale, offset, off, steps)
    prove tilt * offset <= rise(tilt, steps, x) * steps
  }
}

// The terms from `first` on add no more than their sizes.
proof fn rest_is_within_sizes(
  parts: [Int],
  sizes: [Int],
  terms: [Int],
  first: Int,
  count: Int,
  scale: Int,
) {
  require 0 <= first <= count <= parts.size, parts.size == sizes.size, parts.size == terms.size
  require scale > 0, every at in 0..count { parts[at].abs() <= sizes[at].abs() }
  claim parts[..count].sum() - parts[..first].sum()
    <= (size_of(terms, count) - size_of(terms, first)) * scale
      + total_error(terms, sizes, count, scale)
      - total_error(terms, sizes, first, scale)

  if count > first {
    rest_is_within_sizes(parts, sizes, terms, first, count - 1, scale)
  }
}

proof fn Expansion.tilt_is_under_rise(self, region: Region, tilt: Int, point: Point, axis: Axis) {
  require region.has(point)

  spec (steps, x) = (region.high[axis] - region.low[axis], point[axis] - region.low[axis])
  claim @values_at(region, point)[1 + axis]
    <= rise(tilt, steps, x) * @scale()
      + error(tilt, @sizes_after(@schedule.steps, region)[1 + axis], @scale())

  @term_at(region, point, 1 + axis)
  linear_monomial(axis, radius_of(region))
  term_is_under_rise(@exact_after(@schedule.steps, region)[1 + axis], tilt, steps, x, @scale())
}

proof fn Expansion.is_under_ceiling(
  self,
  region: Region,
  terms: [Int],
  shape: Shape,
  point: Point,
) {
  require region.has(point), @are_terms_about(terms, region), value_of(@terms(), point) >= 0
  require shape.middle == terms[0], shape.tilts == [terms[1], terms[2], terms[3], terms[4]]
  require shape.bend == size_of(terms, terms.size) - size_of(terms, 1 + axis_count) + @noise()
  claim shape.ceiling_at(region, point) >= 0

  (parts, sizes) = (@values_at(region, point), @sizes_after(@schedule.steps, region))
  @values_are_within_sizes(region, point)
  @values_add_up(region, point)
  @term_at(region, point, 0)
  prove parts[0] == sizes[0]
  @tilt_is_under_rise(region, terms[1], point, 0)
  @tilt_is_under_rise(region, terms[2], point, 1)
  @tilt_is_under_rise(region, terms[3], point, 2)
  @tilt_is_under_rise(region, terms[4], point, 3)
  rest_is_within_sizes(parts, sizes, terms, 1 + axis_count, terms.size, @scale())
  first_five_add_up(parts, sizes, terms, @scale())
  prove shape.ceiling_at(region, point) * @scale() >= 0
}

proof fn first_five_add_up(parts: [Int], sizes: [Int], terms: [Int], scale: Int) {
  require parts.size >= 5, sizes.size >= 5, terms.size >= 5
  claim parts[..5].sum() == parts[0] + parts[1] + parts[2] + parts[3] + parts[4]
  claim total_error(terms, sizes, 5, scale)
    == error(terms[0], sizes[0], scale)
      + error(terms[1], sizes[1], scale)
      + error(terms[2], sizes[2], scale)
      + error(terms[3], sizes[3], scale)
      + error(terms[4], sizes[4], scale)
}
