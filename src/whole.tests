import ./grid { Region }
import ./helpers { polynomial_of }
import ./margin { Margin }

fn whole_of(text: Str) -> List<Term> {
  Margin.new(polynomial_of(text), Region { low: [0, 0, 0, 0], high: [99, 99, 99, 99] }).terms
}

test "exact arithmetic tells a tie from the smallest miss" {
  expect exactly_met(whole_of("0.1 * b * c - 0.6"), [0, 2, 1, 0], 2, 0b1111) == 0b1100
  expect exactly_met(whole_of("0.1 * b * c - 0.6 - 1e-300"), [0, 2, 1, 0], 2, 0b1111) == 0b1000
  expect exactly_met(whole_of("0"), [0, 0, 0, 0], 0, 0x8000_0000_0000_0005) == 0x8000_0000_0000_0005
}

fn tightened_coefficients(text: Str) -> List<Int?> {
  tightened(whole_of(text))
    .sorted_by(term => total_power(term.powers))
    .map(term => term.exact.to_int())
}

test "a limit between whole points is moved onto them" {
  expect tightened_coefficients("2 * a - 4 * b^2 - 1") == [-1, 1, -2]
  expect tightened_coefficients("0.7 - 0.6 * a") == [1, -1]
  expect tightened_coefficients("2 * a - 3 * b^2 - 1") == [-1, 2, -3]
  expect tightened_coefficients("-5") == [-5]
}
