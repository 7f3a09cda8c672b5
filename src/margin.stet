// A limit's margin, made ready to be evaluated at millions of points.
//
// Only the margin's sign matters, so it's scaled until its coefficients are whole. The sweep
// evaluates it in floats, and trusts a result that's at least `tolerance` from zero. The few points
// that are nearer are settled in exact integers. Growing the range uses no floats, but `fixed`
// and `expansion`, whose rounding is proved.
import big { Integer }
import ./bounds { Expansion }
import ./fixed { Fixed }
import ./grid { Axis, Point, Region, axis_count, max_points }
import ./polynomial { Polynomial, max_degree, total_power, times_monomial }
import ./whole { Term, degree_of, terms_of, value_of }

// A float holds every whole number of up to this many bits.
const exact_bits = 53

claim F64(1 << exact_bits) * F64.epsilon() <= 2.0

// The tolerance is this power of two, times the sum of the terms' sizes.
const tolerance_exponent = -43

// A strip rounds a term once as a coefficient, then by its powers and twice more, and then as it
// adds up the terms that differ only on two axes. The tolerance covers twice that.
const max_roundings = 1 + (max_degree + 2) + (max_degree + 1) * (max_degree + 2) / 2

claim 2 * max_roundings <= 1 << (exact_bits + tolerance_exponent)

// A larger margin is scaled down to this size.
const max_bits = 900

// Then no float overflows, with room for the multiples that bounds take. Scaling loses less than 1
// of each coefficient, which is nothing beside the tolerance, even for every term at its largest.
claim max_bits + 64 < 1024
claim max_points <= 1 << 34 and (max_degree + 1).power(axis_count) <= 1 << 18
claim 34 * max_degree + 18 + 64 < max_bits + tolerance_exponent

// `rounded` has a float for each of the terms' coefficients. `noise` is what the tolerance would be
// if whole numbers weren't exact in floats.
pub type Margin {
  pub readonly terms: List<Term>,
  pub readonly rounded: List<F64>,
  pub readonly total_degree: Size,
  pub readonly tolerance: F64,
  pub readonly noise: F64,
  pub readonly fixed: Fixed,
  pub readonly expansion: Expansion,
}
  claim @fixed.terms == @terms
  claim every point: Point {
    value_of(@expansion.terms(), point) == value_of(@terms, point)
  }

// The tolerance holds for the points of `region`.
pub fn Margin.new(polynomial: Polynomial, region: Region) -> Margin {
  claim every point: Point { result.is_met(point) == (polynomial.value(point).top >= 0) }

  Margin.of_terms(terms_of(polynomial), region)
}

// Returns a margin that's met at the same points, but may leave less room between them for bounds
// to be unsure of.
pub fn Margin.tightened(self, region: Region) -> Margin {
  claim every point: Point { result.is_met(point) == @is_met(point) }

  Margin.of_terms(whole.tightened(@terms), region)
}

fn Margin.of_terms(take terms: List<Term>, region: Region) -> Margin {
  claim result.terms == terms

  fixed = Fixed.new(terms, region)

  // No step of an evaluation can give a number that's larger than this.
  var bound = Integer.from_int(0)
  for term in terms {
    bound = bound.add(times_monomial(term.exact.abs(), term.powers, fixed.spans))
  }

  bits = bound.magnitude.bit_length()
  shift = max(bits - max_bits, 0)
  noise = scaled(bound, shift).ldexp(tolerance_exponent)

  // Simple formulas are the ones that tie with a limit at many points, and floats get them exactly.
  Margin {
    rounded: terms.map(term => scaled(term.exact, shift)),
    total_degree: terms.map(term => total_power(term.powers)).max() else 0,
    tolerance: if bits <= exact_bits { 0.0 } else { noise },
    noise,
    fixed,
    expansion: Expansion.new(terms, region),
    terms,
  }
}

fn scaled(number: Integer, shift: Size) -> F64 {
  number.shr(shift).to_float() else panic("a scaled number is far below the largest float")
}

pub fn Margin.degree(self, axis: Axis) -> Size { degree_of(@terms, axis) }

pub spec fn Margin.is_met(self, point: Point) -> Bool { value_of(@terms, point) >= 0 }

pub spec fn Margin.is_met_in(self, region: Region) -> Bool { whole.is_met_in(@terms, region) }

// The sweep and the search list the margins that are still in doubt by index, starting with these.
pub fn all_indexes(margins: [Margin]) -> List<Size> {
  claim result.size == margins.size and every index in 0..margins.size { result[index] == index }

  List<Size>.filled_by(margins.size, index => index)
}
