import sim

fn decimal(digits: Int, exponent: Int) -> Fraction {
  Fraction.from_decimal(Integer.from_int(digits), exponent)
}

fn ratio(numerator: Int, denominator: Int) -> Fraction {
  reduced(Integer.from_int(numerator), Integer.from_int(denominator))
}

test "decimals add up exactly" {
  expect decimal(1, -1).add(decimal(2, -1)) == decimal(3, -1)
  expect decimal(25, 2) == Fraction.of(2500)
  expect decimal(2500, -2).is_whole() and not decimal(2501, -2).is_whole()
}

test "arithmetic follows the school rules" (a: i8, b: i8, c: i8, d: i8) {
  if b == 0 or d == 0 { return }
  (x, y) = (ratio(a, b), ratio(c, d))
  expect x.add(y) == ratio(Int(a) * d + Int(c) * b, Int(b) * d)
  expect x.sub(y) == ratio(Int(a) * d - Int(c) * b, Int(b) * d)
  expect x.mul(y) == ratio(Int(a) * c, Int(b) * d)
  expect x.is_below(y) == (F64(a) / F64(b) < F64(c) / F64(d))
  expect x.inverse() == if a == 0 { none } else { ratio(b, a) }
}

// Numbers of every length, with the factors of 2 and 5 that decimals have.
fn any_part() -> Int {
  sim.one_of([1, 10, 1 << Sim.below(31), Int(5).pow(Sim.below(14))])
    * (1 + Sim.below(sim.one_of([3, 1000, 1 << 32])))
}

test "words give the answers that long numbers do, up to where they overflow" (_seed: u8) {
  [a, b, c, d] = List.filled_by(4, _ => {
    Integer.from_int(sim.one_of([any_part(), -any_part(), Int.min_value(), Int.max_value()]))
  }) else panic("there are four")

  (x, y) = (reduced(a, b), reduced(c, d))
  expect x.add(y) == reduced(a.mul(d).add(c.mul(b)), b.mul(d))
  expect x.mul(y) == reduced(a.mul(c), b.mul(d))
  expect x.neg() == reduced(a.neg(), b) and x.inverse() == reduced(b, a)
  expect x.sub(x) == Fraction.of(0) and x.mul(Fraction.of(0)) == Fraction.of(0)
  expect x.bit_length()
    == max(x.numerator().magnitude.bit_length(), x.denominator().magnitude.bit_length())

  places = Sim.below(22)
  expect Fraction.from_decimal(a, -places) == reduced(a, power_of_ten(places))
}

test "a number is rounded in the direction that's asked for" {
  expect ratio(2, 3).to_fixed(2, :floor) == "0.66"
  expect ratio(-2, 3).to_fixed(2, :floor) == "-0.67"
  expect ratio(1, 3000).to_fixed(3, :ceiling) == "0.001"
  expect ratio(-1, 3000).to_fixed(3, :ceiling) == "0.000"
  expect Fraction.of(-120).to_fixed(0, :floor) == "-120"
  expect ratio(-7, 2).floor() == Integer.from_int(-4)
}
