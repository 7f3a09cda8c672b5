import sim
import ./helpers { any_part_of, any_plain_margin, any_region, points_of, polynomial_of }

test "the first miss is the one that a walk through the strips comes to" (_seed: u8) {
  grid = any_region()
  plain = any_plain_margin(grid)
  region = if Sim.below(2) == 0 { grid } else { any_part_of(grid) }
  Layout { outer, inner, lanes, bits, .. } = Layout.of(region)
  expected = points_of(region).filter(point => not plain.is_met(point)).min_by(point => {
    (point[outer], point[inner], (point[bits] - region.low[bits]) / 64, point[lanes], point[bits])
  })

  margin = Margin.new(plain.polynomial(), grid)
  expect first_miss(margin, region) == expected
  expect is_met_throughout(margin, region) == (expected is none)
}

fn first_miss_of(text: Str, high: Point) -> Point? {
  region = Region { low: [0, 0, 0, 0], high }
  first_miss(Margin.new(polynomial_of(text), region), region)
}

test "a lone miss is found at either end of a word" {
  at = each(1, 63, 64, 127, 128)
  expect first_miss_of("(b - {at})^2 - 0.5", [0, 129, 0, 0]) == [0, at, 0, 0]
}

test "a lone miss is found in the largest grid" {
  formula = "(a - 7)^2 + (b - 99)^2 + (c - 500)^2 + (d - 123)^2 - 0.5"
  expect first_miss_of(formula, [99, 99, 999, 999]) == [7, 99, 500, 123]
}

test "a ridge that touches the limit is told from one that dips below it" {
  ridge = "(a + b - c - d)^2"
  expect first_miss_of(ridge, [9, 9, 9, 9]) is none
  expect first_miss_of("{ridge} + 1e-30 * (35.5 - a - b - c - d)", [9, 9, 9, 9]) == [9, 9, 9, 9]
}

test "a ridge that estimates can't settle is shared out and scanned" {
  ridge = "(a + b - c - d)^2 * (a + 1)^2"
  expect first_miss_of(ridge, [29, 29, 29, 29]) is none

  dip = "1e-30 * ((a - 3)^2 + (b - 24)^2 + (c - 20)^2 + (d - 7)^2 - 0.5)"
  expect first_miss_of("{ridge} + {dip}", [29, 29, 29, 29]) == [3, 24, 20, 7]
}
