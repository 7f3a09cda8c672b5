import ./helpers { polynomial_of }
import ./margin { Margin }

const cube = Region { low: [0, 0, 0, 0], high: [99, 99, 99, 99] }

fn expansion_of(text: Str) -> Expansion { Margin.new(polynomial_of(text), cube).expansion }

test "the lowest point is found at a corner, in a bowl or beyond a dip" {
  expect lowest_point(expansion_of("a - b + c * d + c + d"), cube) == [0, 99, 0, 0]
  expect lowest_point(expansion_of("(a - 7)^2 + (b - 80)^2 - (c - 45)^2 - d"), cube)
    == [7, 80, 99, 99]
  expect lowest_point(expansion_of("-(a - 10) * (a - 40) * (a - 80)"), cube)[0] == 99
}

test "a miss is found at the far end of a long, thin hollow" {
  hollow = "20 * (a - b)^2 + 20 * (b - c)^2 + 20 * (c - d)^2 + (a - {each(0..100)})^2 - 0.5"
  point = lowest_point(expansion_of(hollow), cube)
  expect polynomial_of(hollow).at(point).sign() < 0
}

test "a probe moves with the set point down a slope, and stays in a hollow" {
  set_points = Region { low: [20, 20, 5, 5], high: [24, 24, 9, 5] }
  expect probes_for(expansion_of("(b - 23)^2 - a + c"), set_points, [22, 22, 7, 5], [5, 5, 0, 0])
    == [
      Region { low: [25, 23, 5, 5], high: [29, 23, 9, 5] },
      Region { low: [15, 21, 5, 5], high: [19, 21, 9, 5] },
    ]
}
