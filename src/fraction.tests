fn decimal(digits: Int, exponent: Int) -> Fraction {
  Fraction.from_decimal(Integer.from_int(digits), exponent)
}

fn ratio(numerator: Int, denominator: Int) -> Fraction {
  reduced(Integer.from_int(numerator), Integer.from_int(denominator))
}

test "decimals add up exactly" {
  expect decimal(1, -1).add(decimal(2, -1)) == decimal(3, -1)
  expect decimal(25, 2) == Fraction.of(2500)
  expect decimal(2500, -2).is_whole() and not decimal(2501, -2).is_whole()
}

test "arithmetic follows the school rules" (a: i8, b: i8, c: i8, d: i8) {
  if b == 0 or d == 0 { return }
  (x, y) = (ratio(a, b), ratio(c, d))
  expect x.add(y) == ratio(Int(a) * d + Int(c) * b, Int(b) * d)
  expect x.sub(y) == ratio(Int(a) * d - Int(c) * b, Int(b) * d)
  expect x.mul(y) == ratio(Int(a) * c, Int(b) * d)
  expect x.is_below(y) == (F64(a) / F64(b) < F64(c) / F64(d))
  expect x.inverse() == if a == 0 { none } else { ratio(b, a) }
}

test "a number is rounded in the direction that's asked for" {
  expect ratio(2, 3).to_fixed(2, :floor) == "0.66"
  expect ratio(-2, 3).to_fixed(2, :floor) == "-0.67"
  expect ratio(1, 3000).to_fixed(3, :ceiling) == "0.001"
  expect ratio(-1, 3000).to_fixed(3, :ceiling) == "0.000"
  expect Fraction.of(-120).to_fixed(0, :floor) == "-120"
  expect ratio(-7, 2).floor() == Integer.from_int(-4)
}
