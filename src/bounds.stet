// Bounds a polynomial over a whole region at once, by expanding it about the region's center.
import ./grid { Axis, Region, axis_count }
import ./polynomial { Powers, max_degree }

// Rounding moves a value or a slope here by less than 2^-34 of the sum of the terms' sizes. At
// degree 20, that allows for 10,626 terms, each of which counts up to 20 times in a slope.
const noise_exponent = -34

// Adds one coefficient, times the center's coordinate on `axis`, to another.
data Step { from: u16, to: u16, axis: u8 }

// A polynomial whose values on the grid are whole. With each term it holds all the lower ones,
// since moving the origin fills those in. `steps` is the work that such a move takes.
pub type Expansion {
  powers: List<Powers>,
  coefficients: List<F64>,
  steps: List<Step>,
  is_constant_on: [Bool; axis_count],
  noise: F64,
}

// `size` is at least the sum of the terms' sizes, at any point that will be asked about.
pub fn Expansion.new(terms: [(Powers, F64)], size: F64) -> Expansion {
  // The constant comes first, and then the term for each axis alone.
  var powers: List<Powers> = [[0, 0, 0, 0], [1, 0, 0, 0], [0, 1, 0, 0], [0, 0, 1, 0], [0, 0, 0, 1]]
  var places = Map<Powers, Size>(), is_constant_on = [true; axis_count]
  for place, each_powers in powers { places[each_powers] = place }

  var coefficients = List.filled(powers.size, 0.0)
  for (term_powers, coefficient) in terms {
    place = place_of(term_powers, edit powers, edit places)
    coefficients.grow_to(powers.size, 0.0)
    coefficients[place] = coefficient
    for axis, power in term_powers {
      if power > 0 { is_constant_on[axis] = false }
    }
  }

  steps = steps_to_move(edit powers, edit places)
  coefficients.grow_to(powers.size, 0.0)
  Expansion { powers, coefficients, steps, is_constant_on, noise: size.ldexp(noise_exponent) }
}

// Returns the term's position in `powers`, and adds it if it's new.
fn place_of(term: Powers, edit powers: List<Powers>, edit places: Map<Powers, Size>) -> Size {
  place = places.get_or_insert(term, powers.size)
  if place == powers.size { powers.push(term) }
  place
}

// Lists the steps of repeated synthetic division on each axis, and adds the terms that they need.
fn steps_to_move(edit powers: List<Powers>, edit places: Map<Powers, Size>) -> List<Step> {
  var by_power = List.filled(axis_count * (max_degree + 1), List<Step>()), from = 0
  while from < powers.size {
    term = powers[from]
    for axis, power in term {
      if power == 0 { continue }

      var lower = copy term
      lower[axis] -= 1
      to = place_of(lower, edit powers, edit places)
      step = Step { from: u16(from), to: u16(to), axis: u8(axis) }
      by_power[axis * (max_degree + 1) + power].push(step)
    }

    from += 1
  }

  var steps = List<Step>()
  for on_axis in by_power.chunks(max_degree + 1) {
    for lowest in 1..on_axis.size {
      for same_power in reverse on_axis[lowest..] { steps.extend(same_power) }
    }
  }

  steps
}

// Returns roughly how many multiplications an estimate takes.
pub fn Expansion.cost(self) -> Size { @steps.size + @powers.size }

// What's known of the polynomial's sign on a region. If that's `unsure`, its least value is
// somewhere in `lowest_part`, and it varies most along `steepest`.
pub type Estimate = met | missed | unsure(lowest_part: Region, steepest: Axis)

pub fn Expansion.estimate(self, region: Region) -> Estimate {
  terms = @terms_about(region)

  // Each coordinate now runs from -1 to 1, so no term is larger than its coefficient.
  var spread = @noise, swings = [0.0; axis_count]
  for place in 1..terms.size {
    size = terms[place].abs()
    spread += size
    for axis in 0..axis_count { swings[axis] += size * F64(@powers[place][axis]) }
  }

  // A whole number is zero or more just when it's above -0.5, which leaves room for a tie.
  middle = terms[0] + 0.5
  if middle > spread { return :met }
  if middle < -spread { return :missed }

  var low = region.low, high = region.high, steepest: Axis = 0
  for axis in 0..axis_count {
    slope = terms[1 + axis]
    wobble = swings[axis] - slope.abs() + @noise
    if slope > wobble or @is_constant_on[axis] { high[axis] = low[axis] }
    if slope < -wobble { low[axis] = high[axis] }
    if swings[axis] > swings[steepest] { steepest = axis }
  }

  :unsure(Region { low, high }, steepest)
}

// Returns the coefficients for coordinates that run from -1 to 1 across the region.
fn Expansion.terms_about(self, region: Region) -> List<F64> {
  var center = [0.0; axis_count], radius = [0.0; axis_count]
  for axis in 0..axis_count {
    center[axis] = F64(region.low[axis] + region.high[axis]) / 2.0
    radius[axis] = F64(region.high[axis] - region.low[axis]) / 2.0
  }

  var terms = copy @coefficients
  for step in @steps { terms[step.to] += terms[step.from] * center[step.axis] }

  var scales = [[1.0; axis_count]; max_degree + 1]
  for power in 1..scales.size {
    for axis in 0..axis_count { scales[power][axis] = scales[power - 1][axis] * radius[axis] }
  }

  for place, powers in @powers {
    [a, b, c, d] = powers
    terms[place] *= scales[a][0] * scales[b][1] * (scales[c][2] * scales[d][3])
  }

  terms
}
