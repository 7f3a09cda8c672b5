// Exact polynomials in a grid point's four coordinates.
part proofs/polynomial

import ./fraction { Fraction }
import ./grid { Axis, Point, axis_count }
import ./ratio { Ratio, same_signs, same_sums, same_through }

// The bound on rounding errors in the sweep depends on this limit.
pub const max_degree = 20

// Without this limit, a few nested powers could make a number that fills the memory.
const max_coefficient_bits = 16_384

// The power of each coordinate in one term.
pub type Powers = [Size; axis_count]

pub fn total_power(powers: Powers) -> Int { powers[0] + powers[1] + powers[2] + powers[3] }

// The product of the point's coordinates, each to its power.
pub spec fn monomial(powers: Powers, point: Point) -> Int {
  point[0].power(powers[0]) * point[1].power(powers[1]) * point[2].power(powers[2])
    * point[3].power(powers[3])
}

pub proof fn monomial_along(powers: Powers, point: Point, axis: Axis, x: Int) {
  claim monomial(powers, point.with_item_at(axis, x))
    == monomial(powers.with_item_at(axis, 0), point) * x.power(powers[axis])
}

const no_powers: Powers = [0; axis_count]

// No coefficient is zero, and no term's powers add up to more than `max_degree`.
pub type Polynomial { pub readonly terms: Map<Powers, Fraction> }

pub type Entry = MapEntry<Powers, Fraction>

spec fn term_value(powers: Powers, coefficient: Fraction, point: Point) -> Ratio {
  coefficient.value().times(Ratio.whole(monomial(powers, point)))
}

spec fn sum_of(entries: [Entry], point: Point) -> Ratio {
  last = entries.last() else return Ratio.whole(0)
  sum_of(entries[..entries.size - 1], point).plus(term_value(last.key, last.value, point))
}

// What the polynomial comes to at a point, when it's worked out by hand.
pub spec fn Polynomial.value(self, point: Point) -> Ratio { sum_of(@terms.entry_list(), point) }

pub type TooLarge = degree | coefficient

pub fn Polynomial.constant(value: Fraction) -> Polynomial {
  claim every point: Point { result.value(point).is_same(value.value()) }

  var polynomial = Polynomial { terms: Map() }
  polynomial.add_term(no_powers, value)
  polynomial
}

// Returns `start` plus `step` times the coordinate on `axis`.
pub fn Polynomial.linear(axis: Axis, start: Fraction, step: Fraction) -> Polynomial {
  var polynomial = Polynomial.constant(start), powers = no_powers
  powers[axis] = 1
  polynomial.add_term(powers, step)
  polynomial
}

fn Polynomial.add_term(edit self, powers: Powers, coefficient: Fraction) {
  claim every point: Point {
    @value(point).is_same((old self).value(point).plus(term_value(powers, coefficient, point)))
  }

  spec before = @terms.entry_list()
  sum = if @terms.get(powers) is some(earlier) { earlier.add(coefficient) } else { coefficient }
  if sum.sign() == 0 { _ = @terms.swap_remove(powers) } else { @terms[powers] = sum }
  prove every point: Point {
    @value(point).is_same(sum_of(before, point).plus(term_value(powers, coefficient, point)))
  } by {
    adding_a_term(before, @terms.entry_list(), powers, coefficient, sum, point)
  }
}

// Returns the polynomial's one value, or none if that depends on the point.
pub fn Polynomial.as_constant(self) -> Fraction? {
  if @terms.all((powers, _) => powers == no_powers) { @at([0; axis_count]) } else { none }
}

pub fn Polynomial.neg(self) -> Polynomial {
  claim every point: Point { result.value(point).is_same(@value(point).negated()) }

  var negative = Polynomial { terms: Map() }
  entries = @terms.entry_list()
  for done, entry in entries {
    invariant every point: Point {
      negative.value(point).is_same(sum_of(entries[..done], point).negated())
    }

    spec before = negative
    negative.add_term(entry.key, entry.value.neg())
    prove every point: Point {
      negative.value(point).is_same(sum_of(entries[..done + 1], point).negated())
    } by {
      term = term_value(entry.key, entry.value, point).negated()
      one_more(
        before.value(point),
        sum_of(entries[..done], point).negated(),
        term,
        negative.value(point),
      )
    }
  }

  negative
}

pub fn Polynomial.add(take self, other: Polynomial) -> Polynomial {
  claim every point: Point {
    result.value(point).is_same(@value(point).plus(other.value(point)))
  }

  spec start = self
  entries = other.terms.entry_list()
  for done, entry in entries {
    invariant every point: Point {
      @value(point).is_same(start.value(point).plus(sum_of(entries[..done], point)))
    }

    spec before = self
    @add_term(entry.key, entry.value)
    prove every point: Point {
      @value(point).is_same(start.value(point).plus(sum_of(entries[..done + 1], point)))
    } by {
      (sum, term) = (sum_of(entries[..done], point), term_value(entry.key, entry.value, point))
      one_more(before.value(point), start.value(point).plus(sum), term, @value(point))
      prove start.value(point).plus(sum).plus(term) == start.value(point).plus(sum.plus(term))
    }
  }

  self
}

pub fn Polynomial.mul(self, other: Polynomial) -> Polynomial {
  var product = Polynomial { terms: Map() }
  for left_powers, left in @terms {
    for right_powers, right in other.terms {
      var powers = left_powers
      for axis, power in right_powers { powers[axis] += power }
      if total_power(powers) > max_degree { fail TooLarge.degree }

      coefficient = left.mul(right)
      if coefficient.bit_length() > max_coefficient_bits { fail TooLarge.coefficient }
      product.add_term(powers, coefficient)
    }
  }

  product
}

pub fn Polynomial.pow(self, exponent: Size) -> Polynomial {
  if exponent > max_degree { fail TooLarge.degree }

  var power = Polynomial.constant(Fraction.of(1))
  for _ in 0..exponent { power = power.mul(self) }
  power
}

pub fn Polynomial.at(self, point: Point) -> Fraction {
  var sum = Fraction.of(0)
  for powers, coefficient in @terms {
    var term = coefficient
    for axis, power in powers {
      for _ in 0..power { term = term.mul(Fraction.of(point[axis])) }
    }

    sum = sum.add(term)
  }

  sum
}
