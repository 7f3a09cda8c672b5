import sim
import ./helpers {
  any_cubic_margin, any_plain_margin, any_point_in, margins_without, points_of, polynomial_of,
}
import ./lattice { Marks }

type FailureCount = Int where 0 <= it <= 12

// Its axes often have equal spans, so that distances tie.
fn any_grid() -> Region {
  var high =
    sim.one_of([[6, 6, 6, 6], [12, 4, 6, 3], [20, 20, 4, 0], [70, 7, 0, 2], [300, 0, 0, 0]])
  for axis in 1..axis_count { high.swap(axis, Sim.below(axis + 1)) }
  Region { low: [0; axis_count], high }
}

fn any_drift(grid: Region) -> Point {
  var drift = [0; axis_count]
  for axis in 0..axis_count { drift[axis] = Sim.below(1 + min(grid.length(axis) / 3, 6)) }
  drift
}

fn nearest(
  margins: [Margin],
  grid: Region,
  preferred: Point,
  drift: Point,
  lattice: Lattice = all_points,
) -> Point? {
  tight = margins.map(margin => margin.tightened(grid))
  search = Search { margins: tight, drift, lattice, ruler: Ruler.new(preferred, grid) }
  search.nearest_in(try set_points_in(grid, drift))
}

// The plain version tries each point of the grid, and each point within drift of it.
fn plain_nearest(
  grid: Region,
  preferred: Point,
  drift: Point,
  passes: fn(Point) -> Bool,
  lattice: Lattice = all_points,
) -> Point? {
  passing = Set.of(points_of(grid).filter(passes))
  offsets = points_of(Region {
    low: [0; axis_count],
    high: [2 * drift[0], 2 * drift[1], 2 * drift[2], 2 * drift[3]],
  })

  safe = points_of(grid).filter(
    point => lattice.has(point) and offsets.all(offset => {
      var reached = point
      for axis in 0..axis_count { reached[axis] += offset[axis] - drift[axis] }
      passing.has(reached)
    })
  )

  // The points are in order, and the first of those that tie is taken.
  spans = grid.high.map(steps => max(steps, 1))
  denominator = spans[0] * spans[1] * spans[2] * spans[3]
  safe.min_by(point => {
    [0, 1, 2, 3].sum(axis => (point[axis] - preferred[axis]).abs() * denominator / spans[axis])
  })
}

test "the nearest safe point is the plain version's, among lone failures" (count: FailureCount) {
  grid = any_grid()
  (preferred, drift) = (any_point_in(grid), any_drift(grid))
  failures = List.filled_by(count, _ => any_point_in(grid)) + [preferred]
  expect nearest(margins_without(grid, failures), grid, preferred, drift)
    == plain_nearest(grid, preferred, drift, point => not failures.has(point))
}

test "the nearest safe point is the plain version's, between curved limits" (_seed: u8) {
  grid = any_grid()
  (preferred, drift) = (any_point_in(grid), sim.one_of([any_drift(grid), [0; axis_count]]))
  plain = List.filled_by(1 + Sim.below(3), _ => {
    if Sim.below(2) == 0 { any_plain_margin(grid) } else { any_cubic_margin(grid) }
  })

  margins = plain.map(margin => Margin.new(margin.polynomial(), grid))
  expect nearest(margins, grid, preferred, drift)
    == plain_nearest(grid, preferred, drift, point => plain.all(margin => margin.is_met(point)))
}

fn any_marks(length: Size) -> Marks {
  stride = 1 + Sim.below(min(length, 5))
  Marks { first: Sim.below(stride), stride }
}

test "the nearest safe point on a lattice is the plain version's" (_seed: u8) {
  grid = any_grid()
  (preferred, drift) = (any_point_in(grid), any_drift(grid))
  var lattice = all_points
  for axis in 0..axis_count { lattice.marks[axis] = any_marks(grid.length(axis)) }

  (plain, failure) = (any_cubic_margin(grid), any_point_in(grid))
  margins = margins_without(grid, [failure]) + [Margin.new(plain.polynomial(), grid)]
  expect nearest(margins, grid, preferred, drift, lattice) == plain_nearest(
    grid,
    preferred,
    drift,
    point => point != failure and plain.is_met(point),
    lattice,
  )
}

test "of points that tie, the lowest first setting wins, and then the lowest second" {
  grid = Region { low: [0, 0, 0, 0], high: [4, 4, 4, 4] }
  (middle, still) = ([2, 2, 2, 2], [0, 0, 0, 0])
  expect nearest(margins_without(grid, [middle]), grid, middle, still) == [1, 2, 2, 2]
  expect nearest(margins_without(grid, [middle, [1, 2, 2, 2]]), grid, middle, still) == [2, 1, 2, 2]
}

test "one coarse step is wider than many fine ones, and is sampled at its nearer end" {
  ruler = Ruler.new([2, 0, 0, 0], Region { low: [0, 0, 0, 0], high: [2, 1000, 0, 0] })
  region = Region { low: [1, 100, 0, 0], high: [2, 500, 0, 0] }
  expect widest_axis(region, ruler) == 0
  expect sample_of(region, ruler) == [2, 300, 0, 0]
}

const largest = Region { low: [0, 0, 0, 0], high: [315, 315, 315, 315] }

fn nearest_in_largest(
  formulas: [Text],
  preferred: Point,
  drift: Point,
  lattice: Lattice = all_points,
) -> Point? {
  margins = formulas.map(text => Margin.new(polynomial_of(text), largest))
  nearest(margins, largest, preferred, drift, lattice)
}

test "millions of points that tie aren't looked at one by one" {
  expect nearest_in_largest(["a + b + c + d - 630"], [0; 4], [0; 4]) == [0, 0, 315, 315]
  expect nearest_in_largest(["630.5 - a - b - c - d"], [315; 4], [3; 4]) == [3, 3, 300, 312]
}

test "millions of points that tie on a lattice, a step past the limit, aren't each looked at" {
  evens = Lattice { marks: [Marks { first: 0, stride: 2 }; axis_count] }
  expect nearest_in_largest(["a + b + c + d - 629"], [0; 4], [0; 4], evens) == [0, 2, 314, 314]
}

test "a preferred value far from the lattice doesn't send the search all along a limit" {
  grid = Region { low: [0, 0, 0, 0], high: [2, 1600, 1500, 1300] }
  margins: List<Margin> = [Margin.new(polynomial_of("b + c + d - 2000"), grid)]
  var lattice = all_points
  lattice.marks[0] = Marks { first: 0, stride: 2 }
  expect nearest(margins, grid, [1, 0, 0, 0], [0; 4], lattice) == [0, 1600, 400, 0]
}

test "a band that's just wide enough for the drift is told from one that's a step narrower" {
  (low, drift) = ("a + b + c + d - 600", [2, 2, 2, 2])
  expect nearest_in_largest([low, "616 - a - b - c - d"], [157; 4], drift) == [137, 157, 157, 157]
  expect nearest_in_largest([low, "615 - a - b - c - d"], [157; 4], drift) is none
}

test "a band that has room for the drift only between the grid's points has no safe one" {
  band: List<Text> = ["a + b + c + d - 600.2", "616.7 - a - b - c - d"]
  expect nearest_in_largest(band, [157; 4], [2; 4]) is none
}

test "one failing point can rule out every set point of the largest grid" {
  hole = "(a - 157)^2 + (b - 150)^2 + (c - 160)^2 + (d - 155)^2 + (a - 157) * (b - 150) - 0.5"
  expect nearest_in_largest([hole], [157; 4], [100; 4]) is none
  expect nearest_in_largest([hole], [157; 4], [70; 4]) == [157, 221, 157, 157]
}
