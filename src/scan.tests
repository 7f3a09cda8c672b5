import ./helpers { any_part_of, any_plain_margin, any_region, points_of, polynomial_of }
import ./margin { Margin }

test "a scan agrees with whole-number arithmetic" (_seed: u8) {
  grid = any_region()
  plain = any_plain_margin(grid)
  part = any_part_of(grid)
  region = part.slices(part.longest_axis(), word_bits)[0]
  expect is_met_at_each_point(Margin.new(plain.polynomial(), grid).fixed, region)
    == points_of(region).all(point => plain.is_met(point))
}

test "a scan tells a tie from the smallest miss, at the highest degree and the longest axis" {
  region = Region { low: [0, 9_999_999_936, 0, 0], high: [0, 9_999_999_999, 0, 0] }
  dip = each("0", "1e-300")
  margin = Margin.new(polynomial_of("(b - 9999999999)^20 - {dip}"), region)
  expect is_met_at_each_point(margin.fixed, region) == (dip == "0")
}
