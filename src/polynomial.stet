// Exact polynomials in a grid point's four coordinates.
part proofs/polynomial

import big { Integer }
import ./fraction { Fraction }
import ./grid { Axis, Point, axis_count }
import ./multiples { divides_product, is_multiple }
import ./ratio { Ratio, same_products, same_signs, same_sums, same_through }

// The bound on rounding errors in the sweep depends on this limit.
pub const max_degree = 20

// Without this limit, a few nested powers could make a number that fills the memory.
const max_coefficient_bits = 16_384

// The power of each coordinate in one term.
pub type Powers = [Size; axis_count]

pub fn total_power(powers: Powers) -> Int { powers[0] + powers[1] + powers[2] + powers[3] }

// The product of the point's coordinates, each to its power.
pub spec fn monomial(powers: Powers, point: Point) -> Int {
  point[0].power(powers[0]) * point[1].power(powers[1]) * point[2].power(powers[2])
    * point[3].power(powers[3])
}

pub proof fn monomial_along(powers: Powers, point: Point, axis: Axis, x: Int) {
  claim monomial(powers, point.with_item_at(axis, x))
    == monomial(powers.with_item_at(axis, 0), point) * x.power(powers[axis])
}

const no_powers: Powers = [0; axis_count]

// No coefficient is zero, and no term's powers add up to more than `max_degree`.
pub type Polynomial { pub readonly terms: Map<Powers, Fraction> }

pub type Entry = MapEntry<Powers, Fraction>

spec fn term_value(powers: Powers, coefficient: Fraction, point: Point) -> Ratio {
  coefficient.value().times(Ratio.whole(monomial(powers, point)))
}

spec fn sum_of(entries: [Entry], point: Point) -> Ratio {
  last = entries.last() else return Ratio.whole(0)
  sum_of(entries[..entries.size - 1], point).plus(term_value(last.key, last.value, point))
}

// What the polynomial comes to at a point, when it's worked out by hand.
pub spec fn Polynomial.value(self, point: Point) -> Ratio { sum_of(@terms.entry_list(), point) }

pub type TooLarge = degree | coefficient

pub fn Polynomial.constant(value: Fraction) -> Polynomial {
  claim every point: Point { result.value(point).is_same(value.value()) }

  var polynomial = Polynomial { terms: Map() }
  polynomial.add_term(no_powers, value)
  polynomial
}

// Returns `start` plus `step` times the coordinate on `axis`.
pub fn Polynomial.linear(axis: Axis, start: Fraction, step: Fraction) -> Polynomial {
  claim every point: Point {
    result.value(point).is_same(start.value().plus(step.value().times(Ratio.whole(point[axis]))))
  }

  var polynomial = Polynomial.constant(start), powers = no_powers
  powers[axis] = 1
  spec before = polynomial
  polynomial.add_term(powers, step)
  prove every point: Point {
    polynomial.value(point)
      .is_same(start.value().plus(step.value().times(Ratio.whole(point[axis]))))
  } by {
    prove monomial(powers, point) == point[axis]
    one_more(
      before.value(point),
      start.value(),
      term_value(powers, step, point),
      polynomial.value(point),
    )
  }

  polynomial
}

fn Polynomial.add_term(edit self, powers: Powers, coefficient: Fraction) {
  claim every point: Point {
    @value(point).is_same((old self).value(point).plus(term_value(powers, coefficient, point)))
  }

  spec before = @terms.entry_list()
  sum = if @terms.get(powers) is some(earlier) { earlier.add(coefficient) } else { coefficient }
  if sum.sign() == 0 { _ = @terms.swap_remove(powers) } else { @terms[powers] = sum }
  prove every point: Point {
    @value(point).is_same(sum_of(before, point).plus(term_value(powers, coefficient, point)))
  } by {
    adding_a_term(before, @terms.entry_list(), powers, coefficient, sum, point)
  }
}

// Returns the polynomial's one value, or none if that depends on the point.
pub fn Polynomial.as_constant(self) -> Fraction? {
  if @terms.all((powers, _) => powers == no_powers) { @at([0; axis_count]) } else { none }
}

pub fn Polynomial.neg(self) -> Polynomial {
  claim every point: Point { result.value(point).is_same(@value(point).negated()) }

  var negative = Polynomial { terms: Map() }
  entries = @terms.entry_list()
  for done, entry in entries {
    invariant every point: Point {
      negative.value(point).is_same(sum_of(entries[..done], point).negated())
    }

    spec before = negative
    negative.add_term(entry.key, entry.value.neg())
    prove every point: Point {
      negative.value(point).is_same(sum_of(entries[..done + 1], point).negated())
    } by {
      term = term_value(entry.key, entry.value, point).negated()
      one_more(
        before.value(point),
        sum_of(entries[..done], point).negated(),
        term,
        negative.value(point),
      )
    }
  }

  negative
}

pub fn Polynomial.add(take self, other: Polynomial) -> Polynomial {
  claim every point: Point {
    result.value(point).is_same(@value(point).plus(other.value(point)))
  }

  spec start = self
  entries = other.terms.entry_list()
  for done, entry in entries {
    invariant every point: Point {
      @value(point).is_same(start.value(point).plus(sum_of(entries[..done], point)))
    }

    spec before = self
    @add_term(entry.key, entry.value)
    prove every point: Point {
      @value(point).is_same(start.value(point).plus(sum_of(entries[..done + 1], point)))
    } by {
      (sum, term) = (sum_of(entries[..done], point), term_value(entry.key, entry.value, point))
      one_more(before.value(point), start.value(point).plus(sum), term, @value(point))
      prove start.value(point).plus(sum).plus(term) == start.value(point).plus(sum.plus(term))
    }
  }

  self
}

pub fn Polynomial.mul(self, other: Polynomial) -> Polynomial {
  claim if succeeds {
    every point: Point {
      result.value(point).is_same(@value(point).times(other.value(point)))
    }
  }

  var product = Polynomial { terms: Map() }
  (lefts, rights) = (@terms.entry_list(), other.terms.entry_list())
  for done, left in lefts {
    invariant every point: Point {
      product.value(point).is_same(sum_of(lefts[..done], point).times(sum_of(rights, point)))
    }

    spec before = product
    product.add_multiples(left, rights)
    prove every point: Point {
      product.value(point).is_same(sum_of(lefts[..done + 1], point).times(sum_of(rights, point)))
    } by {
      (sum, term, factor) = (
        sum_of(lefts[..done], point),
        term_value(left.key, left.value, point),
        sum_of(rights, point),
      )
      one_more(before.value(point), sum.times(factor), term.times(factor), product.value(point))
      same_through(
        product.value(point),
        sum.times(factor).plus(term.times(factor)),
        sum.plus(term).times(factor),
      )
    }
  }

  product
}

// Adds one term times each of some others.
fn Polynomial.add_multiples(edit self, left: Entry, rights: [Entry]) {
  claim if succeeds {
    every point: Point {
      @value(point).is_same(
        (old self).value(point)
          .plus(term_value(left.key, left.value, point).times(sum_of(rights, point)))
      )
    }
  }

  for done, right in rights {
    invariant every point: Point {
      @value(point).is_same(
        (old self).value(point)
          .plus(term_value(left.key, left.value, point).times(sum_of(rights[..done], point)))
      )
    }

    var powers = left.key
    for axis in 0..axis_count { powers[axis] += right.key[axis] }
    if total_power(powers) > max_degree { fail TooLarge.degree }

    coefficient = left.value.mul(right.value)
    if coefficient.bit_length() > max_coefficient_bits { fail TooLarge.coefficient }
    spec before = self
    @add_term(powers, coefficient)
    prove every point: Point {
      @value(point).is_same(
        (old self).value(point)
          .plus(term_value(left.key, left.value, point).times(sum_of(rights[..done + 1], point)))
      )
    } by {
      product_of_terms(left, right, powers, coefficient, point)
      one_more_multiple(
        (old self).value(point),
        before.value(point),
        @value(point),
        term_value(left.key, left.value, point),
        sum_of(rights[..done], point),
        term_value(right.key, right.value, point),
        term_value(powers, coefficient, point),
      )
    }
  }
}

pub fn Polynomial.pow(self, exponent: Size) -> Polynomial {
  claim if succeeds {
    every point: Point { result.value(point).is_same(@value(point).power(exponent)) }
  }

  if exponent > max_degree { fail TooLarge.degree }

  var power = Polynomial.constant(Fraction.of(1))
  for done in 0..exponent {
    spec before = power
    power = power.mul(self)
    prove every point: Point { power.value(point).is_same(@value(point).power(done + 1)) } by {
      same_products(before.value(point), @value(point), @value(point).power(done), @value(point))
      same_through(
        power.value(point),
        before.value(point).times(@value(point)),
        @value(point).power(done + 1),
      )
    }
  }

  power
}

pub fn Polynomial.at(self, point: Point) -> Fraction {
  claim result.value().is_same(@value(point))

  var sum = Fraction.of(0)
  entries = @terms.entry_list()
  for done, entry in entries {
    term = term_at(entry, point)
    spec before = sum
    sum = sum.add(term)
    proof {
      exact = term_value(entry.key, entry.value, point)
      same_sums(before.value(), term.value(), sum_of(entries[..done], point), exact)
      same_through(
        sum.value(),
        before.value().plus(term.value()),
        sum_of(entries[..done + 1], point),
      )
    }
  }

  sum
}

fn term_at(entry: Entry, point: Point) -> Fraction {
  claim result.value().is_same(term_value(entry.key, entry.value, point))

  factor = Fraction.from_decimal(times_monomial(Integer.from_int(1), entry.key, point), 0)
  term = entry.value.mul(factor)
  proof {
    same_products(
      entry.value.value(),
      factor.value(),
      entry.value.value(),
      Ratio.whole(monomial(entry.key, point)),
    )
  }

  term
}

// Returns `factor` times the point's coordinates, each to its power.
pub fn times_monomial(take factor: Integer, powers: Powers, point: Point) -> Integer {
  claim result.value() == factor.value() * monomial(powers, point)

  for axis in 0..axis_count { factor = times_power(factor, point[axis], powers[axis]) }
  factor
}

fn times_power(take factor: Integer, base: Int, power: Size) -> Integer {
  claim result.value() == factor.value() * base.power(power)

  for done in 0..power {
    invariant factor.value() == (old factor).value() * base.power(done)

    factor = factor.mul_int(base)
  }

  factor
}
