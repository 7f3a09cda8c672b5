// Exact numbers. A file's decimals are read into these, so 0.1 is exactly a tenth.
import big { Integer }

// A fraction is kept in its lowest terms, with a positive denominator, so `==` compares values.
pub type Fraction { pub readonly numerator: Integer, pub readonly denominator: Integer }

pub fn Fraction.of(whole: Int) -> Fraction {
  Fraction { numerator: Integer.from_int(whole), denominator: Integer.from_int(1) }
}

// Returns `digits` times ten to the power `exponent`.
pub fn Fraction.from_decimal(digits: Integer, exponent: Int) -> Fraction {
  reduced(digits.mul(power_of_ten(max(exponent, 0))), power_of_ten(max(-exponent, 0)))
}

fn power_of_ten(exponent: Size) -> Integer { Integer.from_int(10).pow(exponent) }

fn reduced(numerator: Integer, denominator: Integer) -> Fraction {
  require not denominator.is_zero()

  common = numerator.magnitude.gcd(denominator.magnitude)
  divisor = Integer.from_sign_and_magnitude(denominator.negative, common)
  Fraction {
    numerator: quotient(numerator, divisor, :down),
    denominator: quotient(denominator, divisor, :down),
  }
}

fn quotient(dividend: Integer, divisor: Integer, rounding: Round) -> Integer {
  dividend.div_rounded(divisor, rounding) else panic("a denominator is never zero")
}

pub fn Fraction.sign(self) -> Int { @numerator.sign() }

pub fn Fraction.is_whole(self) -> Bool { @denominator == Integer.from_int(1) }

pub fn Fraction.is_below(self, other: Fraction) -> Bool { @sub(other).sign() < 0 }

// Returns the size of the numerator or the denominator, whichever is longer.
pub fn Fraction.bit_length(self) -> Int {
  max(@numerator.magnitude.bit_length(), @denominator.magnitude.bit_length())
}

pub fn Fraction.neg(self) -> Fraction {
  Fraction { numerator: @numerator.neg(), denominator: @denominator }
}

pub fn Fraction.add(self, other: Fraction) -> Fraction {
  numerator = @numerator.mul(other.denominator).add(other.numerator.mul(@denominator))
  reduced(numerator, @denominator.mul(other.denominator))
}

pub fn Fraction.sub(self, other: Fraction) -> Fraction { @add(other.neg()) }

pub fn Fraction.mul(self, other: Fraction) -> Fraction {
  reduced(@numerator.mul(other.numerator), @denominator.mul(other.denominator))
}

// Returns one divided by this number, or none if it's zero.
pub fn Fraction.inverse(self) -> Fraction? {
  if @numerator.is_zero() { none } else { reduced(@denominator, @numerator) }
}

pub fn Fraction.floor(self) -> Integer { quotient(@numerator, @denominator, :floor) }

// Writes the number with exactly `places` digits after the point.
pub fn Fraction.to_fixed(self, places: Size, rounding: Round) -> Text {
  scaled = quotient(@numerator.mul(power_of_ten(places)), @denominator, rounding)
  sign = if scaled.negative { "-" } else { "" }
  digits = scaled.magnitude.decimal().pad_start(places + 1, '0')
  if places == 0 { return "{sign}{digits}" }

  point = digits.size - places
  "{sign}{digits[..point]}.{digits[point..]}"
}
