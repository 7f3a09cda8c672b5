// Measures how far a point is from the preferred one: the sum of the four moves, each as a share of
// its setting's span on the grid.
import ./grid { Point, Region, axis_count }
import ./plane { Plane }

// A step on an axis counts as its weight. The weights are whole, so that ties are exact, and as
// small as they can be, so that rounding a bound up to a whole number gains the most.
pub data Ruler { origin: Point, weights: Point }

pub fn Ruler.new(origin: Point, grid: Region) -> Ruler {
  var multiple = 1
  for axis in 0..axis_count { multiple *= grid.span(axis) / multiple.gcd(grid.span(axis)) }

  var weights = [0; axis_count]
  for axis in 0..axis_count { weights[axis] = multiple / grid.span(axis) }
  Ruler { origin, weights }
}

pub fn Ruler.distance(self, point: Point) -> Int {
  @weights[0] * (point[0] - @origin[0]).abs()
    + @weights[1] * (point[1] - @origin[1]).abs()
    + @weights[2] * (point[2] - @origin[2]).abs()
    + @weights[3] * (point[3] - @origin[3]).abs()
}

pub fn Ruler.nearest_in(self, region: Region) -> Point {
  var point = @origin
  for axis in 0..axis_count {
    point[axis] = point[axis].clamp(region.low[axis], region.high[axis])
  }

  point
}

// No point of the region is nearer than this, if all the ceilings are zero or more there. Returns
// none if one of them is below zero throughout.
pub fn Ruler.least_distance(self, region: Region, ceilings: [Plane]) -> Int? {
  var least = @distance(@nearest_in(region))
  for ceiling in ceilings {
    if ceiling.highest_in(region) < 0 { return none }

    // Adding some of the ceiling to the nearness can only raise it at those points. The best amount
    // is one that leaves the sum level along some axis.
    nearness = @nearness(region, ceiling.origin)
    for axis in 0..axis_count {
      (slope, cost) = (ceiling.slopes[axis], nearness.slopes[axis])
      if slope.sign() * cost.sign() >= 0 { continue }

      highest = nearness.mixed(slope.abs(), ceiling, cost.abs()).highest_in(region)
      if -highest > least * slope.abs() { least = Int((-highest - 1) / slope.abs() + 1) }
    }
  }

  least
}

// Returns a plane that's at least minus the distance, all over the region.
fn Ruler.nearness(self, region: Region, origin: Point) -> Plane {
  var height: i128 = 0, slopes = [i128(0); axis_count]
  for axis in 0..axis_count {
    if region.low[axis] >= @origin[axis] {
      slopes[axis] = -@weights[axis]
    } else if region.high[axis] <= @origin[axis] {
      slopes[axis] = @weights[axis]
    }

    height += slopes[axis] * (origin[axis] - @origin[axis])
  }

  Plane { origin, height, slopes }
}

test "a move counts as its share of the span" {
  ruler = Ruler.new([5, 5, 0, 1], Region { low: [0, 0, 0, 0], high: [10, 30, 0, 4] })
  expect ruler.distance([5, 5, 0, 1]) == 0
  expect ruler.distance(each([0, 5, 0, 1], [5, 20, 0, 1], [5, 5, 0, 3], [6, 17, 0, 1])) == 30
}

test "a ceiling puts a region further away, or rules it out" {
  ruler = Ruler { origin: [0, 9, 0, 0], weights: [3, 2, 1, 1] }
  region = Region { low: [0, 0, 0, 0], high: [9, 9, 0, 0] }
  ceiling = Plane { origin: region.low, height: -3, slopes: [1, -1, 0, 0] }
  expect ruler.least_distance(region, []) == 0
  expect ruler.least_distance(region, [ceiling]) == ruler.distance([3, 0, 0, 0])
  expect ruler.least_distance(region.slice(0, 0, 2), [ceiling]) is none
}

test "a region's nearest point is the origin, moved into it" {
  ruler = Ruler { origin: [5, 5, 0, 1], weights: [1, 1, 1, 1] }
  expect ruler.nearest_in(Region { low: [7, 0, 0, 0], high: [9, 3, 0, 4] }) == [7, 3, 0, 1]
}
