import ./grid { Region }
import ./helpers { polynomial_of }
import ./margin { Margin }

fn whole_of(text: Str) -> List<Term> {
  Margin.new(polynomial_of(text), Region { low: [0, 0, 0, 0], high: [99, 99, 99, 99] }).terms
}

test "exact arithmetic tells a tie from the smallest miss" {
  expect exactly_met(whole_of("0.1 * b * c - 0.6"), [0, 2, 1, 0], 2, 0b1111) == 0b1100
  expect exactly_met(whole_of("0.1 * b * c - 0.6 - 1e-300"), [0, 2, 1, 0], 2, 0b1111) == 0b1000
  expect exactly_met(whole_of("0"), [0, 0, 0, 0], 0, 0x8000_0000_0000_0005) == 0x8000_0000_0000_0005
}
