// Polynomials with whole coefficients, and what they come to at a point, in exact integers.
import big { Integer }
import masks
import ./grid { Axis, Point, Region }
import ./multiples { divides_product, exact_quotient, is_multiple, quotient_has_same_sign }
import ./polynomial {
  Entry, Polynomial, Powers, max_degree, monomial, scaled_sum, times_monomial, total_power,
}

pub data Term { powers: Powers, exact: Integer } where total_power(powers) <= max_degree

pub spec fn value_of(terms: [Term], point: Point) -> Int {
  terms.sum(term => term.exact.value() * monomial(term.powers, point))
}

pub spec fn is_met_in(terms: [Term], region: Region) -> Bool {
  every point: Point {
    if region.has(point) { value_of(terms, point) >= 0 }
  }
}

pub spec fn is_missed_in(terms: [Term], region: Region) -> Bool {
  every point: Point {
    if region.has(point) { value_of(terms, point) < 0 }
  }
}

// Returns the polynomial's terms, times their least common denominator.
pub fn terms_of(formula: Polynomial) -> List<Term> {
  claim every point: Point {
    (value_of(result, point) >= 0) == (formula.value(point).top >= 0)
  }

  entries = formula.terms.entry_list()
  scale = common_denominator(entries)
  var terms = List<Term>()
  for done, entry in entries {
    invariant every earlier in entries[..done] {
      is_multiple(scale.value(), earlier.value.value().bottom)
    }

    invariant every point: Point {
      value_of(terms, point) == scaled_sum(entries[..done], scale.value(), point)
    }

    factor = exact_quotient(scale, entry.value.denominator())
    proof divides_product(entry.value.value().bottom, factor.value())
    terms.push(Term { powers: entry.key, exact: entry.value.numerator().mul(factor) })
  }

  prove every point: Point {
    (value_of(terms, point) >= 0) == (formula.value(point).top >= 0)
  } by {
    formula.sign_is_kept(scale.value(), point)
  }

  terms
}

// Divides the terms by the factor that all but the constant share, and rounds the constant down.
// That changes no sign at a whole point, but it moves a limit that falls between such points onto
// them, so that 2a - 1 becomes a - 1.
pub fn tightened(terms: [Term]) -> List<Term> {
  claim every point: Point {
    (value_of(result, point) >= 0) == (value_of(terms, point) >= 0)
  }

  factor = shared_factor(terms)
  var quotients = List<Term>(), left_over = Integer.from_int(0)
  for done, term in terms {
    invariant left_over.value() >= 0
    invariant every point: Point {
      value_of(terms[..done], point)
        == factor.value() * value_of(quotients, point) + left_over.value()
    }

    if total_power(term.powers) == 0 {
      division = term.exact.div_rem_floor(factor) else panic("a factor is above 0")
      left_over = left_over.add(division.remainder)
      quotients.push(Term { powers: term.powers, exact: division.quotient })
    } else {
      quotients.push(Term { powers: term.powers, exact: exact_quotient(term.exact, factor) })
    }
  }

  if left_over.compare(factor) >= 0 { panic("a polynomial has one constant term at most") }
  prove every point: Point {
    (value_of(quotients, point) >= 0) == (value_of(terms, point) >= 0)
  } by {
    quotient_has_same_sign(value_of(quotients, point), factor.value(), left_over.value())
  }

  quotients
}

fn shared_factor(terms: [Term]) -> Integer {
  claim result.value() > 0

  var factor = Integer.from_int(0)
  for term in terms {
    if total_power(term.powers) > 0 {
      factor = factor.magnitude.gcd(term.exact.magnitude).to_integer()
    }
  }

  if factor.sign() > 0 { factor } else { Integer.from_int(1) }
}

fn common_denominator(entries: [Entry]) -> Integer {
  claim result.value() > 0

  var scale = Integer.from_int(1)
  for entry in entries {
    denominator = entry.value.denominator()
    common = scale.magnitude.gcd(denominator.magnitude).to_integer()
    scale = scale.mul(exact_quotient(denominator, common))
  }

  scale
}

// The value at `x` of the polynomial with these coefficients, of which the constant is first.
spec fn line_value(line: [Integer], x: Int) -> Int {
  if line.is_empty() { 0 } else { line[0].value() + x * line_value(line[1..], x) }
}

proof fn changing_a_coefficient(line: [Integer], power: Int, coefficient: Integer, x: Int) {
  require 0 <= power < line.size
  claim line_value(line.with_item_at(power, coefficient), x)
    == line_value(line, x) + (coefficient.value() - line[power].value()) * x.power(power)

  if power > 0 { changing_a_coefficient(line[1..], power - 1, coefficient, x) }
}

proof fn zeros_are_zero(line: [Integer], x: Int) {
  require every coefficient in line { coefficient.value() == 0 }
  claim line_value(line, x) == 0
}

pub fn degree_of(terms: [Term], axis: Axis) -> Size {
  claim result <= max_degree and every term in terms { term.powers[axis] <= result }

  terms.map(term => term.powers[axis]).max() else 0
}

// Returns the polynomial in one coordinate that the terms make, on a line along `axis`.
fn line_through(terms: [Term], point: Point, axis: Axis) -> List<Integer> {
  claim every x: Int {
    line_value(result, x) == value_of(terms, point.with_item_at(axis, x))
  }

  var line = List.filled(degree_of(terms, axis) + 1, Integer.from_int(0))
  prove every x: Int { line_value(line, x) == 0 } by { zeros_are_zero(line, x) }
  for done, term in terms {
    invariant every x: Int {
      line_value(line, x) == value_of(terms[..done], point.with_item_at(axis, x))
    }

    var others = term.powers
    others[axis] = 0
    power = term.powers[axis]
    sum = line[power].add(times_monomial(term.exact, others, point))
    prove every x: Int {
      line_value(line.with_item_at(power, sum), x)
        == line_value(line, x)
          + term.exact.value() * monomial(term.powers, point.with_item_at(axis, x))
    } by {
      changing_a_coefficient(line, power, sum, x)
      polynomial.monomial_along(term.powers, point, axis, x)
    }

    line[power] = sum
  }

  line
}

fn is_met_at(line: [Integer], x: Int) -> Bool {
  claim result == (line_value(line, x) >= 0)

  var value = Integer.from_int(0)
  for power, coefficient in reverse line {
    invariant value.value() == line_value(line[power..], x)

    value = value.mul_int(x).add(coefficient)
  }

  value.sign() >= 0
}

// Bit k of `candidates` stands for the point that's k steps from `first` on `axis`. Returns the
// candidates where the terms add up to zero or more.
pub fn exactly_met(terms: [Term], first: Point, axis: Axis, candidates: u64) -> u64 {
  require 0 <= first[axis] < grid.max_points
  claim every bit in 0..64 {
    has_bit(result, bit)
      == (has_bit(candidates, bit)
        and value_of(terms, first.with_item_at(axis, first[axis] + bit)) >= 0)
  }

  line = line_through(terms, first, axis)
  var met: u64 = 0, left = candidates
  while left != 0 {
    invariant every bit in 0..64 {
      if has_bit(left, bit) { has_bit(candidates, bit) }
    }

    invariant every bit in 0..64 {
      has_bit(met, bit)
        == (has_bit(candidates, bit)
          and not has_bit(left, bit)
          and line_value(line, first[axis] + bit) >= 0)
    }

    bit = masks.first_set_bit(left)
    if is_met_at(line, first[axis] + bit) { met |= u64(1) << bit }
    left = masks.clear_first_set_bit(left)
  }

  met
}
