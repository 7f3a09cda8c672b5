import ./helpers { polynomial_of }

fn margin_of(text: Str) -> Margin {
  Margin.new(polynomial_of(text), Region { low: [0, 0, 0, 0], high: [99, 99, 99, 99] })
}

test "coefficients are scaled to whole numbers" {
  expect margin_of("a / 6 - 0.25 * b + 1").rounded == [2.0, -3.0, 12.0]
  expect margin_of("a - a").terms.is_empty()
}

test "there's a tolerance just when floats might round" {
  expect margin_of("9007199254740892 + a").tolerance == 0.0
  expect margin_of("9007199254740893 + a").tolerance == 1024.0
  expect margin_of("9007199254740893 - a").tolerance == 1024.0
}

test "a huge margin is scaled into the range of floats" {
  margin = margin_of("1e400 * a^20 - 1e-400")
  expect margin.tolerance.is_finite() and margin.rounded.all(value => value.is_finite())
}
