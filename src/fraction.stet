// Exact numbers. A file's decimals are read into these, so 0.1 is exactly a tenth.
import big { Integer }
import ./multiples { exact_quotient }
import ./ratio { Ratio, Unbounded }

// A fraction is kept in its lowest terms, with a positive denominator, and is `small` whenever both
// parts fit. So `==` compares values. A plan's numbers are nearly all small, and need no memory.
pub type Fraction { parts: Parts }
  claim match @parts {
    :small(_, denominator) => denominator > 0
    :large(_, denominator) => denominator.value() > 0
  }

pub spec fn Fraction.value(self) -> Ratio {
  match @parts {
    :small(top, bottom) => Ratio { top, bottom }
    :large(top, bottom) => Ratio { top: top.value(), bottom: bottom.value() }
  }
}

type Parts =
  | small(numerator: Word, denominator: Word)
  | large(numerator: Integer, denominator: Integer)

// This leaves out the most negative Int, which can't be negated.
type Word = Int where it > Int.min_value()

// The highest power of ten that's a Word.
const max_small_exponent = 18

pub fn Fraction.of(whole: Int) -> Fraction {
  claim result.value().is_same(Ratio.whole(whole))

  small(whole, 1) else reduced(Integer.from_int(whole), Integer.from_int(1))
}

// The parts have to be in their lowest terms. Returns none if one of them is missing or doesn't
// fit.
inline fn small(numerator: Int?, denominator: Int?) -> Fraction? {
  proved require if denominator is some(bottom) { bottom > 0 }
  claim if result is some(fraction) {
    numerator == fraction.value().top and denominator == fraction.value().bottom
  }

  Fraction { parts: :small(try Word.of(try numerator), try Word.of(try denominator)) }
}

// Returns `digits` times ten to the power `exponent`.
pub fn Fraction.from_decimal(digits: Integer, exponent: Int) -> Fraction {
  claim result.value().is_same(Ratio {
    top: digits.value() * Int(10).power(exponent),
    bottom: Int(10).power(-exponent),
  })

  if digits.to_int() is some(whole) and -max_small_exponent <= exponent <= 0 {
    return Fraction.of(whole).mul(Fraction { parts: :small(1, Int(10).pow(-exponent)) })
  }

  reduced(digits.mul(power_of_ten(max(exponent, 0))), power_of_ten(max(-exponent, 0)))
}

pub fn power_of_ten(exponent: Size) -> Integer {
  claim result.value() == Int(10).power(exponent)

  proof powers_agree(exponent)
  Integer.from_int(10).pow(exponent)
}

proof fn powers_agree(exponent: Int) {
  claim big.power(10, exponent) == Int(10).power(exponent)

  if exponent > 0 { powers_agree(exponent - 1) }
}

fn reduced(numerator: Integer, denominator: Integer) -> Fraction {
  require not denominator.is_zero()
  claim result.value().top * denominator.value() == numerator.value() * result.value().bottom

  common = numerator.magnitude.gcd(denominator.magnitude)
  divisor = Integer.from_sign_and_magnitude(denominator.negative, common)
  (top, bottom) = (exact_quotient(numerator, divisor), exact_quotient(denominator, divisor))
  small(top.to_int(), bottom.to_int()) else Fraction { parts: :large(top, bottom) }
}

fn quotient(dividend: Integer, divisor: Integer, rounding: Round) -> Integer {
  dividend.div_rounded(divisor, rounding) else panic("a denominator is never zero")
}

pub fn Fraction.numerator(self) -> Integer {
  claim result.value() == @value().top

  match @parts {
    :small(numerator, _) => Integer.from_int(numerator)
    :large(numerator, _) => numerator
  }
}

pub fn Fraction.denominator(self) -> Integer {
  claim result.value() == @value().bottom

  match @parts {
    :small(_, denominator) => Integer.from_int(denominator)
    :large(_, denominator) => denominator
  }
}

pub fn Fraction.sign(self) -> Int {
  claim result == @value().top.sign()

  match @parts {
    :small(numerator, _) => numerator.sign()
    :large(numerator, _) => numerator.sign()
  }
}

pub fn Fraction.is_whole(self) -> Bool { @denominator() == Integer.from_int(1) }

pub fn Fraction.is_below(self, other: Fraction) -> Bool { @sub(other).sign() < 0 }

// Returns the size of the numerator or the denominator, whichever is longer.
pub fn Fraction.bit_length(self) -> Int {
  match @parts {
    :small(numerator, denominator) => max(numerator.abs(), denominator).bit_width()
    :large(numerator, denominator) =>
      max(numerator.magnitude.bit_length(), denominator.magnitude.bit_length())
  }
}

pub fn Fraction.neg(self) -> Fraction {
  claim result.value() == @value().negated()

  match @parts {
    :small(numerator, denominator) => Fraction { parts: :small(-numerator, denominator) }
    :large(numerator, denominator) => Fraction { parts: :large(numerator.neg(), denominator) }
  }
}

pub fn Fraction.add(self, other: Fraction) -> Fraction {
  claim result.value().is_same(@value().plus(other.value()))

  if @parts is :small(a, b) and other.parts is :small(c, d) and small_sum(a, b, c, d) is some(sum) {
    return sum
  }

  numerator = @numerator().mul(other.denominator()).add(other.numerator().mul(@denominator()))
  reduced(numerator, @denominator().mul(other.denominator()))
}

// Returns a/b + c/d, or none if a step overflows. Only a factor that b and d share can cancel.
fn small_sum(a: Word, b: Word, c: Word, d: Word) -> Fraction? {
  proved require b > 0 and d > 0
  claim if result is some(sum) {
    sum.value().top * (b * d) == (a * d + c * b) * sum.value().bottom
  }

  shared_factor = b.gcd(d)
  (left, right) = (try a.checked_mul(d / shared_factor), try c.checked_mul(b / shared_factor))
  numerator = try Word.of(try left.checked_add(right))
  common = numerator.gcd(shared_factor)
  proof sum_is_kept(a, b, c, d, shared_factor, common)
  small(numerator / common, (b / shared_factor).checked_mul(d / common))
}

proof fn sum_is_kept(a: Int, b: Int, c: Int, d: Int, factor: Int, common: Int) {
  require b > 0,
    d > 0,
    factor > 0,
    common > 0,
    b % factor == 0,
    d % factor == 0,
    factor % common == 0

  spec numerator = a * (d / factor) + c * (b / factor)

  require numerator % common == 0

  claim b / factor * (d / common) > 0
  claim numerator / common * (b * d) == (a * d + c * b) * (b / factor * (d / common))

  (short_b, short_d, rest, top) = (b / factor, d / factor, factor / common, numerator / common)
  prove d / common == short_d * rest
}

pub fn Fraction.sub(self, other: Fraction) -> Fraction { @add(other.neg()) }

pub fn Fraction.mul(self, other: Fraction) -> Fraction {
  claim result.value().is_same(@value().times(other.value()))

  if @parts is :small(a, b)
      and other.parts is :small(c, d)
      and small_product(a, b, c, d) is some(product) {
    return product
  }

  reduced(@numerator().mul(other.numerator()), @denominator().mul(other.denominator()))
}

// Returns a/b times c/d, or none if that doesn't fit.
fn small_product(a: Word, b: Word, c: Word, d: Word) -> Fraction? {
  proved require b > 0 and d > 0
  claim if result is some(product) {
    product.value().top * (b * d) == a * c * product.value().bottom
  }

  (first, second) = (a.gcd(d), c.gcd(b))
  small((a / first).checked_mul(c / second), (b / second).checked_mul(d / first))
}

// Returns one divided by this number, or none if it's zero.
pub fn Fraction.inverse(self) -> Fraction? {
  claim (result is none) == (@value().top == 0)
  claim if result is some(inverse) { inverse.value().times(@value()).is_same(Ratio.whole(1)) }

  match @parts {
    :small(0, _) => none
    :small(numerator, denominator) => small(numerator.sign() * denominator, numerator.abs())
    :large(numerator, denominator) => reduced(denominator, numerator)
  }
}

pub fn Fraction.floor(self) -> Integer { quotient(@numerator(), @denominator(), :floor) }

// Returns the digits as far as `places` after the point, so 1.25 to one place is 12 or 13.
pub fn Fraction.digits(self, places: Size, rounding: Round) -> Integer {
  claim if rounding is :ceiling {
    every n: Unbounded {
      (result.value() <= n.value) == @value().is_at_most(Ratio.decimal(n.value, places))
    }
  }

  claim if rounding is :floor {
    every n: Unbounded {
      (n.value <= result.value()) == Ratio.decimal(n.value, places).is_at_most(@value())
    }
  }

  quotient(@numerator().mul(power_of_ten(places)), @denominator(), rounding)
}

// Writes the number with exactly `places` digits after the point.
pub fn Fraction.to_fixed(self, places: Size, rounding: Round) -> Text {
  scaled = @digits(places, rounding)
  sign = if scaled.negative { "-" } else { "" }
  digits = scaled.magnitude.decimal().pad_start(places + 1, '0')
  if places == 0 { return "{sign}{digits}" }

  point = digits.size - places
  "{sign}{digits[..point]}.{digits[point..]}"
}
