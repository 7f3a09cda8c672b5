import ./helpers { any_part_of, any_plain_margin, any_region, points_of, polynomial_of }
import ./margin { Margin }

test "an estimate is never wrong" (_seed: u8) {
  grid = any_region()
  plain = any_plain_margin(grid)
  region = any_part_of(grid)
  misses = points_of(region).filter(point => not plain.is_met(point))
  match Margin.new(plain.polynomial(), grid).expansion.estimate(region) {
    :met => expect misses.is_empty()
    :missed => expect misses.size == region.point_count()
    :unsure(lowest_part, _) => {
      expect region.covers(lowest_part)
      expect misses.is_empty() or misses.any(point => lowest_part.has(point))
    }
  }
}

test "a ceiling is never below zero where the margin is met" (_seed: u8) {
  grid = any_region()
  plain = any_plain_margin(grid)
  region = any_part_of(grid)
  ceiling = Margin.new(plain.polynomial(), grid).expansion.shape_on(region).ceiling(region)
  for point in points_of(region).filter(point => plain.is_met(point)) {
    expect ceiling.highest_in(Region { low: point, high: point }) >= 0
  }
}

const cube = Region { low: [10, 10, 10, 10], high: [20, 20, 20, 20] }

fn estimate_of(text: Str) -> Estimate {
  Margin.new(polynomial_of(text), cube).expansion.estimate(cube)
}

test "a plane is bounded exactly, even where it ties" {
  expect estimate_of("a - b + 10") is :met
  expect estimate_of("a - b - 11") is :missed
  expect estimate_of("a - b + 9") is :unsure(..)
  expect estimate_of("a - b - 10") is :unsure(..)
}

test "the least value is looked for at the low end of each slope" {
  expect estimate_of("a^2 - b * a / 2 + 9 * (c - 15)^2 - 200")
    == :unsure(Region { low: [10, 20, 10, 10], high: [10, 20, 20, 10] }, 2)
}

test "a plane is bounded exactly when the center is between two points" {
  even = Region { low: [10, 10, 0, 0], high: [19, 11, 0, 0] }
  expect Margin.new(polynomial_of("a - b + 1"), cube).expansion.estimate(even) is :met
  expect Margin.new(polynomial_of("a - b - 10"), cube).expansion.estimate(even) is :missed
}

// The claims only cover calls that return.
test "nothing overflows at the highest degree, on the longest axis" {
  longest = Region { low: [0, 0, 0, 0], high: [9_999_999_999, 0, 0, 0] }
  size = each("1e-400", "1", "1e400")
  expansion = Margin.new(polynomial_of("{size} * (a^20 - 1e190)"), longest).expansion
  expect expansion.estimate(longest) is :unsure(..)
  expect expansion.estimate(longest.slice(0, 9_999_999_000, 9_999_999_999)) is :met
  expect expansion.estimate(longest.slice(0, 0, 1)) is :missed
}

test "a valley across the axes is bounded exactly, even where it ties" {
  expect estimate_of("(a + 2 * b - 3 * c + d - 7)^2") is :met
  expect estimate_of("(a + 2 * b - 3 * c + d - 7)^2 - 1") is :unsure(..)
  expect estimate_of("(a - b)^2 + (c - 15)^3 + 125") is :met
  expect estimate_of("(a - b)^2 + (c - 15)^3 + 124") is :unsure(..)
}

test "a linear margin's ceiling is below zero just where it's missed" {
  ceiling = Margin.new(polynomial_of("a - 2 * b + 15"), cube).expansion.shape_on(cube).ceiling(cube)
  for point in points_of(cube) {
    expect (ceiling.highest_in(Region { low: point, high: point }) < 0)
      == (point[0] - 2 * point[1] + 15 < 0)
  }
}
