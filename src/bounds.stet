// Bounds a polynomial over a whole region at once, by expanding it about the region's center.
part proofs/bounds

import big { Integer }
import ./fixed {
  Fixed, Share, error, is_share, one, product_at_most, product_error, share_of, times,
}
import ./grid { Axis, Point, Region, axis_count }
import ./plane { Plane }
import ./polynomial { Powers, max_degree, monomial, total_power }
import ./recenter { Schedule, Step, basis, is_legal, recentered, stepped, values }
import ./valley { first_powers, has_floor_above, most_curved }
import ./whole { Term, is_met_in, is_missed_in, value_of }

// A polynomial with a term for each of its schedule's powers, some of which are zero.
pub type Expansion { fixed: Fixed, schedule: Schedule, is_constant_on: [Bool; axis_count] }
  claim @schedule.powers.size == @fixed.terms.size >= first_powers.size
  claim every place, term in @fixed.terms { term.powers == @schedule.powers[place] }
  claim every place in 0..first_powers.size { @schedule.powers[place] == first_powers[place] }
  claim every axis in 0..axis_count {
    if @is_constant_on[axis] { leaves_out(@fixed.terms, axis) }
  }

pub spec fn Expansion.terms(self) -> [Term] { @fixed.terms }

// It can be asked about any part of `region`.
pub fn Expansion.new(terms: [Term], region: Region) -> Expansion {
  claim every point: Point { value_of(result.terms(), point) == value_of(terms, point) }

  var dense = with_first_powers(terms)
  schedule = Schedule.new(dense.map(term => term.powers))
  for place in dense.size..schedule.powers.size {
    invariant dense.size == place
    invariant every at, term in dense { term.powers == schedule.powers[at] }
    invariant every point: Point { value_of(dense, point) == value_of(terms, point) }

    dense.push(zero_term(schedule.powers[place]))
  }

  var is_constant_on = [false; axis_count]
  for axis in 0..axis_count {
    is_constant_on[axis] = dense.all(term => term.powers[axis] == 0 or term.exact.is_zero())
  }

  Expansion { fixed: Fixed.new(dense, region), schedule, is_constant_on }
}

fn zero_term(powers: Powers) -> Term { Term { powers, exact: Integer.from_int(0) } }

fn with_first_powers(terms: [Term]) -> List<Term> {
  claim result.size >= first_powers.size
  claim every place in 0..first_powers.size { result[place].powers == first_powers[place] }
  claim every point: Point { value_of(result, point) == value_of(terms, point) }

  var dense = List<Term>()
  for place, powers in first_powers {
    invariant dense.size == place and every at, term in dense { term.powers == first_powers[at] }
    invariant every point: Point { value_of(dense, point) == 0 }

    dense.push(zero_term(powers))
  }

  for done, term in terms {
    invariant dense.size >= first_powers.size
    invariant every place in 0..first_powers.size { dense[place].powers == first_powers[place] }
    invariant every point: Point { value_of(dense, point) == value_of(terms[..done], point) }

    if first_powers.find(term.powers) is some(place) {
      sum = Term { powers: term.powers, exact: dense[place].exact.add(term.exact) }
      proof adding_to_a_term(dense, place, term, sum)
      dense[place] = sum
    } else {
      dense.push(term)
    }
  }

  dense
}

// Returns roughly how many multiplications an estimate takes.
pub fn Expansion.cost(self) -> Size { @schedule.steps.size + @schedule.powers.size }

// Returns the most that rounding moves the terms about a center, all together.
fn Expansion.noise(self) -> Int {
  @schedule.powers.size + 2 * product_error * @schedule.steps.size
}

// What's known of the polynomial's sign on a region. If that's `unsure`, its least value is
// somewhere in `lowest_part`, and it varies most along `steepest`.
pub type Estimate = met | missed | unsure(lowest_part: Region, steepest: Axis)

pub fn Expansion.estimate(self, region: Region) -> Estimate {
  claim if result is :met { is_met_in(@terms(), region) }
  claim if result is :missed { is_missed_in(@terms(), region) }
  claim if result is :unsure(lowest_part, _) {
    region.covers(lowest_part) and is_met_in(@terms(), lowest_part) == is_met_in(@terms(), region)
  }

  terms = @terms_about(region)

  // Each coordinate now runs from -1 to 1, so no term is larger than its coefficient.
  spread = total_size(terms, terms.size) - terms[0].abs() + @noise()
  proof @signs_follow(region, terms, spread)

  // A whole number is zero or more just when it's above -1, which leaves room for a tie.
  if terms[0] + @fixed.unit > spread { return :met }
  if terms[0] < -spread { return :missed }
  if @is_valley_met(terms, spread, proof_only(region)) { return :met }

  swings = swings_of(terms, @schedule.powers)
  var lowest_part = region, steepest: Axis = 0
  for axis in 0..axis_count {
    invariant region.covers(lowest_part)
      and is_met_in(@terms(), lowest_part) == is_met_in(@terms(), region)

    slope = terms[1 + axis]
    wobble = swings[axis] - slope.abs() + max_degree * @noise()
    if slope > wobble or @is_constant_on[axis] {
      proof @is_least_at(region, terms, lowest_part, axis, region.low[axis])
      lowest_part = lowest_part.slice(axis, region.low[axis], region.low[axis])
    } else if slope < -wobble {
      proof @is_least_at(region, terms, lowest_part, axis, region.high[axis])
      lowest_part = lowest_part.slice(axis, region.high[axis], region.high[axis])
    }

    if swings[axis] > swings[steepest] { steepest = axis }
  }

  :unsure(lowest_part, steepest)
}

// The polynomial's shape on a region, at the scale of `fixed`. While each coordinate runs from -1
// to 1, it's within `bend` of `middle` plus each coordinate times its tilt. A swing is the most
// that its slope on an axis can be.
pub data Shape { middle: Int, tilts: [Int; axis_count], bend: Int, swings: [i128; axis_count] }

pub fn Expansion.shape_on(self, region: Region) -> Shape {
  claim every point: Point {
    if region.has(point) and value_of(@terms(), point) >= 0 {
      result.ceiling_at(region, point) >= 0
    }
  }

  terms = @terms_about(region)
  shape = Shape {
    middle: terms[0],
    tilts: [terms[1], terms[2], terms[3], terms[4]],
    bend: total_size(terms, terms.size) - total_size(terms, 1 + axis_count) + @noise(),
    swings: swings_of(terms, @schedule.powers),
  }

  prove every point: Point {
    if region.has(point) and value_of(@terms(), point) >= 0 { shape.ceiling_at(region, point) >= 0 }
  } by {
    @is_under_ceiling(region, terms, shape, point)
  }

  shape
}

// The polynomial is at least this all over the region.
pub fn Shape.floor(self) -> Int { @middle - @tilts.sum(tilt => tilt.abs()) - @bend }

// Returns a plane that the polynomial is nowhere above. Halving the region leaves about a quarter
// of the gap between them.
pub fn Shape.ceiling(self, region: Region) -> Plane {
  claim result.origin == region.low
  claim every axis in 0..axis_count {
    if region.length(axis) == 1 { result.slopes[axis] == 0 }
  }

  claim every point: Point { result.at(point) == @ceiling_at(region, point) }

  (a, b, c, d) = (@line(region, 0), @line(region, 1), @line(region, 2), @line(region, 3))
  Plane {
    origin: region.low,
    height: i128(@middle) + @bend + a.start + b.start + c.start + d.start,
    slopes: [a.slope, b.slope, c.slope, d.slope],
  }
}

data Line { start: Int, slope: Int }

// Returns what the tilt on an axis adds at the region's low end, and with each step, rounded up.
fn Shape.line(self, region: Region, axis: Axis) -> Line {
  claim every point: Point {
    result.start + result.slope * (point[axis] - region.low[axis]) == @rise_at(region, point, axis)
  }

  (tilt, steps) = (@tilts[axis], region.length(axis) - 1)
  if steps == 0 { return Line { start: tilt.abs(), slope: 0 } }

  Line { start: -tilt, slope: (2 * tilt).ceil_div(steps) }
}

inline fn Expansion.is_valley_met(
  self,
  terms: [Int],
  spread: Int,
  region: ProofOnly<Region>,
) -> Bool {
  proved require @are_terms_about(terms, region)
    and spread == size_of(terms, terms.size) - terms[0].abs() + @noise()
  claim if result { is_met_in(@terms(), region) }

  // The terms of degree 2 at most have to outweigh the others.
  bar = spread - (total_size(terms, first_powers.size) - terms[0].abs()) - @fixed.unit
  pivot = most_curved(terms)
  if terms[0] <= bar or not has_floor_above(terms, pivot, bar) { return false }

  proof @is_met_above_floor(region, terms, pivot)
  true
}

// Adds up the sizes of the first `count` terms.
inline fn total_size(terms: [Int], count: Size) -> Int {
  require count <= terms.size
  claim result == size_of(terms, count)

  var total = 0
  for term in terms[..count] { total += term.abs() }
  total
}

// Returns the most that the terms can add to the slope on each axis.
fn swings_of(terms: [Int], powers: [Powers]) -> [i128; axis_count] {
  require terms.size == powers.size
  claim every axis in 0..axis_count { result[axis] == swing(terms, powers, terms.size, axis) }

  var swings = [i128(0); axis_count]
  for done, term in terms {
    for axis in 0..axis_count { swings[axis] += i128(term.abs()) * powers[done][axis] }
  }

  swings
}

// Returns the coefficients for coordinates that run from -1 to 1 across the region. A center can
// be halfway between two points, so it and the radius count in half steps.
fn Expansion.terms_about(self, region: Region) -> List<Int> {
  require every axis in 0..axis_count { region.high[axis] <= @fixed.spans[axis] }
  claim @are_terms_about(result, region)

  var center = [Share(0); axis_count], radius = [Share(0); axis_count]
  for axis in 0..axis_count {
    center[axis] = share_of(region.low[axis] + region.high[axis], 2 * @fixed.spans[axis])
    radius[axis] = share_of(region.high[axis] - region.low[axis], 2 * @fixed.spans[axis])
  }

  var terms = copy @fixed.coefficients
  proof @error_at_start(region)
  for done, step in @schedule.steps {
    invariant terms.size == @schedule.powers.size
    invariant @error_after(@schedule.steps[..done], terms, region)
      <= (terms.size + 2 * product_error * done) * @scale()

    proof @error_of_step(region, done, terms, center[step.axis], radius[step.axis])
    value = terms[step.from]
    terms[step.to] += times(value, center[step.axis])
    terms[step.from] = times(value, radius[step.axis])
  }

  terms
}
