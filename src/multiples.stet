// Multiples and divisors of whole numbers.
import big { Division, Integer }

pub spec fn is_multiple(number: Int, unit: Int) -> Bool {
  if unit == 0 { number == 0 } else { number % unit == 0 }
}

pub fn common_multiple(a: Int, b: Int) -> Int {
  require a > 0, b > 0
  claim result > 0 and result % a == 0 and result % b == 0

  a / a.gcd(b) * b
}

// The library doesn't prove its greatest common divisors, so this checks what's left over.
pub fn exact_quotient(dividend: Integer, divisor: Integer) -> Integer {
  claim result.value() * divisor.value() == dividend.value() and divisor.value() != 0

  division = dividend.div_rem_floor(divisor) else panic("a denominator is never zero")
  if not division.remainder.is_zero() { panic("a common divisor leaves nothing over") }
  take division.quotient
}

// Euclid's algorithm. Returns the greatest common divisor, and how many of each number add up to
// it.
pub fn extended_gcd(a: Integer, b: Integer) -> (Integer, Integer, Integer) {
  proved require a.value() > 0 and b.value() > 0
  claim result.0.value() > 0
  claim result.0.value() == result.1.value() * a.value() + result.2.value() * b.value()

  (zero, one) = (Integer.from_int(0), Integer.from_int(1))
  var sum = (a, one, zero), next = (b, zero, one)
  loop {
    invariant sum.0.value() > 0 and next.0.value() >= 0
    invariant sum.0.value() == sum.1.value() * a.value() + sum.2.value() * b.value()
    invariant next.0.value() == next.1.value() * a.value() + next.2.value() * b.value()

    Division { quotient, remainder } = sum.0.div_rem_floor(next.0) else return sum
    (sum, next) =
      (next, (remainder, sum.1.sub(quotient.mul(next.1)), sum.2.sub(quotient.mul(next.2))))
  }
}

pub proof fn divides_product(unit: Int, factor: Int) {
  require unit > 0
  claim factor * unit / unit == factor
}

pub proof fn is_multiple_through(large: Int, middle: Int, small: Int) {
  require is_multiple(large, middle), is_multiple(middle, small), small > 0
  claim is_multiple(large, small)
}

pub proof fn is_no_multiple(divisor: Int, quotient: Int, remainder: Int, count: Int) {
  require 0 < remainder < divisor
  claim quotient * divisor + remainder != count * divisor
}

pub proof fn multiples_keep_remainder(start: Int, a: Int, b: Int, c: Int, d: Int, unit: Int) {
  require unit > 0, a % unit == 0, b % unit == 0, c % unit == 0, d % unit == 0
  require start + a + b + c + d >= 0
  claim start.floor_mod(unit) <= start + a + b + c + d
}

pub proof fn quotient_has_same_sign(quotient: Int, factor: Int, left_over: Int) {
  require 0 <= left_over < factor
  claim (quotient >= 0) == (factor * quotient + left_over >= 0)
}
