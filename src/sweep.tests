import sim
import ./helpers {
  any_part_of, any_plain_margin, any_region, plain_counts, points_of, polynomial_of,
}

// Small blocks make a small region go through every stage.
fn any_blocks(margins: [Margin], region: Region) -> Blocks {
  blocks = Blocks.of(margins, region)
  sim.one_of([
    blocks,
    Blocks { ..blocks, kernel: :strips },
    Blocks { ..blocks, longest: [5, 5, 5, 5], units: [1, 1, 1, 1] },
  ])
}

test "the sweep agrees with whole-number arithmetic, in a region and in its parts" (_seed: u8) {
  grid = any_region()
  plain = List.filled_by(1 + Sim.below(3), _ => any_plain_margin(grid))
  margins = plain.map(margin => Margin.new(margin.polynomial(), grid))
  for region in [grid, any_part_of(grid), any_part_of(grid)] {
    expect sweep_in_blocks(margins, region, any_blocks(margins, region))
      == plain_counts(region, plain.size, (index, point) => plain[index].is_met(point))
  }
}

// Checks the region's counts, and then each line on its own, so that two mistakes can't cancel.
fn expect_met_where(text: Str, region: Region, is_met: fn(Point) -> Bool) {
  margins = [Margin.new(polynomial_of(text), region)]
  along = region.longest_axis()
  starts = points_of(region.slice(along, region.low[along], region.low[along]))
  lines = starts.map(at => Region { low: at, high: at }.slice(along, at[along], region.high[along]))
  for part in [region] + lines {
    expect sweep(margins, part) == plain_counts(part, 1, (_, point) => is_met(point))
  }
}

const small = Region { low: [0, 0, 0, 0], high: [17, 1, 70, 1] }

test "a difference that's far too small for a float still decides" {
  tiny = each("1e-20", "1e-400")
  expect_met_where("0.1 * c - 0.3 * a + {tiny} * (b - d)", small, ([a, b, c, d]) => {
    c > 3 * a or (c == 3 * a and b >= d)
  })
}

test "terms that nearly cancel, at the highest degree" {
  expect_met_where("1 - (c - 2 * a - 30)^20", small, ([a, _, c, _]) => (c - 2 * a - 30).abs() <= 1)
}

test "coordinates at the far end of the longest axis" {
  region = Region { low: [0, 9_999_999_900, 0, 0], high: [0, 9_999_999_999, 0, 0] }
  expect_met_where("(b - 9999999950)^2 - 9", region, point => (point[1] - 9_999_999_950).abs() >= 3)
}

test "a margin of exactly zero is met everywhere" {
  expect sweep([Margin.new(polynomial_of("0"), small)], small)
    == Counts { passing: 5112, failing: 0, misses: [0] }
}
