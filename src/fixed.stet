// Polynomials in fixed point. Rounding in whole numbers is simple enough that its error is proved.
//
// Each coordinate is a share of its span, from 0 to 1, and the polynomial is scaled so that its
// terms' sizes add up to `one`. So nothing overflows, whatever the degree.
import big { Integer }
import ./grid { Point, Region, axis_count }
import ./polynomial { monomial, times_monomial }
import ./whole { Term }

pub const one = 1 << 61

const share_bits = 62

// The most that `times` is off by.
pub const product_error = 3

pub type Share = Int where 0 <= it <= 1 << share_bits

// True if `share` stands for x / span.
pub spec fn is_share(share: Int, x: Int, span: Int) -> Bool {
  0 <= x <= span and share * span <= x << share_bits < (share + 1) * span
}

pub inline fn share_of(x: Int, span: Int) -> Share {
  require 0 <= x <= span, span > 0
  claim is_share(result, x, span)

  Share((i128(x) << share_bits) / span)
}

pub inline fn times(value: Int, share: Share) -> Int { Int((i128(value) * share) >> share_bits) }

// How far a number is from `exact / size`, times the size.
pub spec fn error(number: Int, exact: Int, size: Int) -> Int { (number * size - exact).abs() }

pub proof fn product_at_most(a: Int, b: Int, most_a: Int, most_b: Int) {
  require a.abs() <= most_a, b.abs() <= most_b
  claim (a * b).abs() <= most_a * most_b
}

// A product keeps its share of the value's error, and adds a little.
pub proof fn error_of_product(value: Int, share: Share, x: Int, span: Int, factor: Int, size: Int) {
  require is_share(share, x, span), size > 0, Int.min_value() <= value <= Int.max_value()
  claim error(times(value, share), factor * x, size) * span
    <= error(value, factor * span, size) * x + product_error * size * span

  product = times(value, share)
  lost = (x << share_bits) - share * span
  prove (value * lost).abs() <= (1 << 63) * span
  prove (product * span - value * x).abs() <= product_error * span
}

// `unit` is what a value of 1 comes to, rounded down.
pub type Fixed {
  pub readonly terms: List<Term>,
  pub readonly spans: Point,
  pub readonly size: Integer,
  pub readonly coefficients: List<Int>,
  pub readonly unit: Int,
}
  claim every axis in 0..axis_count { 0 < @spans[axis] < grid.max_points }
  claim @size.value() > 0 and 0 <= @unit and @unit * @size.value() <= one
  claim @coefficients.size == @terms.size
  claim every place, term in @terms {
    error(
      @coefficients[place],
      one * term.exact.value() * monomial(term.powers, @spans),
      @size.value(),
    ) <= @size.value()
  }

// It can be evaluated from the origin up to the region's far corner.
pub fn Fixed.new(take terms: List<Term>, region: Region) -> Fixed {
  claim result.terms == terms

  var spans = region.high
  for axis in 0..axis_count { spans[axis] = max(spans[axis], 1) }

  largest = terms.map(term => times_monomial(term.exact, term.powers, spans))
  var size = Integer.from_int(1)
  for value in largest { size = size.add(value.abs()) }

  coefficients = largest.map(value => rescaled(value, size))
  Fixed { terms, spans, coefficients, unit: rescaled(Integer.from_int(1), size), size }
}

// A whole number is zero or more just when it's above -1, which leaves room for a tie.
pub spec fn Fixed.shows_sign(self, number: Int, noise: Int, value: Int) -> Bool {
  (if number + @unit > noise { value >= 0 }) and (if number < -noise { value < 0 })
}

pub proof fn Fixed.sign_is_shown(self, number: Int, noise: Int, value: Int) {
  require error(number, one * value, @size.value()) <= noise * @size.value()
  claim @shows_sign(number, noise, value)
}

fn rescaled(value: Integer, size: Integer) -> Int {
  proved require size.value() > 0
  claim result * size.value() <= one * value.value() < (result + 1) * size.value()

  division = value.mul_int(one).div_rem_floor(size) else panic("a size is above 0")
  division.quotient.to_int() else panic("no term is larger than all of them together")
}
