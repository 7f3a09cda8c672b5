// A limit's margin, made ready to be evaluated at millions of points.
//
// Only the margin's sign matters, so it's scaled until its coefficients are whole. The sweep
// evaluates it in floats, and trusts a result that's at least `tolerance` from zero. The few points
// that are nearer are settled here, in exact integers.
import arrays
import big { Integer }
import ./bounds { Expansion }
import ./fixed { Fixed }
import ./grid { Axis, Point, Region }
import ./polynomial { Polynomial, total_power }
import ./whole { Term, degree_of, terms_of, times_monomial, value_of }

// A float holds every whole number of up to this many bits.
const exact_bits = 53

// A larger margin is scaled down to this size, so that no float overflows. That loses less than 1
// of each coefficient, and so less than 2^680 in all, which is nothing beside the tolerance.
const max_bits = 900

// The tolerance is 2^-43 of the sum of the terms' sizes, which covers 1,000 roundings of 2^-53.
// At degree 20, a strip rounds a term once as a coefficient, 22 times by its powers, and at most
// 231 times as it adds up the terms that differ only on two axes.
const tolerance_exponent = -43

// `rounded` has a float for each of the terms' coefficients. `noise` is what the tolerance would be
// if whole numbers weren't exact in floats.
pub type Margin {
  pub readonly terms: List<Term>,
  pub readonly rounded: List<F64>,
  pub readonly total_degree: Size,
  pub readonly tolerance: F64,
  pub readonly noise: F64,
  pub readonly fixed: Fixed,
  pub readonly expansion: Expansion,
}
  claim @fixed.terms == @terms
  claim every point: Point {
    value_of(@expansion.terms(), point) == value_of(@terms, point)
  }

// The tolerance holds for the points of `region`.
pub fn Margin.new(polynomial: Polynomial, region: Region) -> Margin {
  claim every point: Point { result.is_met(point) == (polynomial.value(point).top >= 0) }

  terms = terms_of(polynomial)

  // No step of an evaluation can give a number that's larger than this.
  var bound = Integer.from_int(0)
  farthest = arrays.map(region.high, high => max(high, 1))
  for term in terms {
    bound = bound.add(times_monomial(term.exact.abs(), term.powers, farthest))
  }

  bits = bound.magnitude.bit_length()
  shift = max(bits - max_bits, 0)
  noise = scaled(bound, shift).ldexp(tolerance_exponent)

  // Simple formulas are the ones that tie with a limit at many points, and floats get them exactly.
  Margin {
    rounded: terms.map(term => scaled(term.exact, shift)),
    total_degree: terms.map(term => total_power(term.powers)).max() else 0,
    tolerance: if bits <= exact_bits { 0.0 } else { noise },
    noise,
    fixed: Fixed.new(terms, region),
    expansion: Expansion.new(terms, region),
    terms,
  }
}

fn scaled(number: Integer, shift: Size) -> F64 {
  number.shr(shift).to_float() else panic("a scaled number is far below the largest float")
}

pub fn Margin.degree(self, axis: Axis) -> Size { degree_of(@terms, axis) }

pub spec fn Margin.is_met(self, point: Point) -> Bool { value_of(@terms, point) >= 0 }

pub spec fn Margin.is_met_in(self, region: Region) -> Bool { whole.is_met_in(@terms, region) }
