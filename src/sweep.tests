import sim
import ./grid { Point }
import ./helpers { any_plain_margin, any_region, points_of, polynomial_of }

// Compares all of a survey with the plain version, which asks `is_met` about one point at a time.
fn expect_plain_answers(survey: Survey, margin_count: Size, is_met: fn(Int, Point) -> Bool) {
  var plain = Counts { misses: List.filled(margin_count, 0) }
  for point in points_of(survey.map.layout.region) {
    var passes = true
    for index in 0..margin_count {
      if is_met(index, point) { continue }
      plain.misses[index] += 1
      passes = false
    }

    if passes { plain.passing += 1 } else { plain.failing += 1 }
    expect survey.map.is_passing(point) == passes
  }

  expect survey.counts == plain
}

test "the sweep agrees with whole-number arithmetic at every point" (_seed: u8) {
  region = any_region()
  plain = List.filled_by(1 + Sim.below(3), _ => any_plain_margin(region))
  margins = plain.map(margin => Margin.new(margin.polynomial(), region))
  survey = sweep_in_jobs(margins, region, sim.one_of([1, 40, words_per_job]))
  expect_plain_answers(survey, plain.size, (index, point) => plain[index].is_met(point))
}

fn sweep_of(text: Str, region: Region) -> Survey {
  sweep([Margin.new(polynomial_of(text), region)], region)
}

const small = Region { low: [0, 0, 0, 0], high: [17, 1, 70, 1] }

test "a difference that's far too small for a float still decides" {
  tiny = each("1e-20", "1e-400")
  survey = sweep_of("0.1 * c - 0.3 * a + {tiny} * (b - d)", small)
  expect_plain_answers(survey, 1, (_, point) => {
    [a, b, c, d] = point
    c > 3 * a or (c == 3 * a and b >= d)
  })
}

test "terms that nearly cancel, at the highest degree" {
  survey = sweep_of("1 - (c - 2 * a - 30)^20", small)
  expect_plain_answers(survey, 1, (_, point) => (point[2] - 2 * point[0] - 30).abs() <= 1)
}

test "coordinates at the far end of the longest axis" {
  region = Region { low: [0, 9_999_999_900, 0, 0], high: [0, 9_999_999_999, 0, 0] }
  survey = sweep_of("(b - 9999999950)^2 - 9", region)
  expect_plain_answers(survey, 1, (_, point) => (point[1] - 9_999_999_950).abs() >= 3)
}

test "a margin of exactly zero is met everywhere" {
  expect sweep_of("0", small).counts == Counts { passing: 5112, failing: 0, misses: [0] }
}
