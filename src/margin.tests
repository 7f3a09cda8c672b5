import ./helpers { polynomial_of }

fn margin_of(text: Str) -> Margin {
  Margin.new(polynomial_of(text), Region { low: [0, 0, 0, 0], high: [99, 99, 99, 99] })
}

test "coefficients are scaled to whole numbers" {
  expect margin_of("a / 6 - 0.25 * b + 1").terms.map(term => term.rounded) == [2.0, -3.0, 12.0]
  expect margin_of("a - a").terms.is_empty()
}

test "there's a tolerance just when floats might round" {
  expect margin_of("9007199254740892 + a").tolerance == 0.0
  expect margin_of("9007199254740893 + a").tolerance == 1024.0
  expect margin_of("9007199254740893 - a").tolerance == 1024.0
}

test "a huge margin is scaled into the range of floats" {
  margin = margin_of("1e400 * a^20 - 1e-400")
  expect margin.tolerance.is_finite() and margin.terms.all(term => term.rounded.is_finite())
}

test "exact arithmetic tells a tie from the smallest miss" {
  expect margin_of("0.1 * b * c - 0.6").exactly_met([0, 2, 1, 0], 2, 0b1111) == 0b1100
  expect margin_of("0.1 * b * c - 0.6 - 1e-300").exactly_met([0, 2, 1, 0], 2, 0b1111) == 0b1000
  expect margin_of("0").exactly_met([0, 0, 0, 0], 0, 0x8000_0000_0000_0005) == 0x8000_0000_0000_0005
}
