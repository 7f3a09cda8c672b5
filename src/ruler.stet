// Measures how far a point is from the preferred one: the sum of the four moves, each as a share of
// its setting's span on the grid.
import ./grid { Point, Region, axis_count }

// A step on an axis counts as its weight. The weights are whole, so that ties are exact, and as
// small as they can be, so that rounding a bound up to a whole number gains the most.
pub data Ruler { origin: Point, weights: Point }

pub fn Ruler.new(origin: Point, grid: Region) -> Ruler {
  var multiple = 1
  for axis in 0..axis_count { multiple *= grid.span(axis) / multiple.gcd(grid.span(axis)) }

  var weights = [0; axis_count]
  for axis in 0..axis_count { weights[axis] = multiple / grid.span(axis) }
  Ruler { origin, weights }
}

pub fn Ruler.distance(self, point: Point) -> Int {
  @weights[0] * (point[0] - @origin[0]).abs()
    + @weights[1] * (point[1] - @origin[1]).abs()
    + @weights[2] * (point[2] - @origin[2]).abs()
    + @weights[3] * (point[3] - @origin[3]).abs()
}

pub fn Ruler.nearest_in(self, region: Region) -> Point {
  var point = @origin
  for axis in 0..axis_count {
    point[axis] = point[axis].clamp(region.low[axis], region.high[axis])
  }

  point
}

test "a move counts as its share of the span" {
  ruler = Ruler.new([5, 5, 0, 1], Region { low: [0, 0, 0, 0], high: [10, 30, 0, 4] })
  expect ruler.distance([5, 5, 0, 1]) == 0
  expect ruler.distance(each([0, 5, 0, 1], [5, 20, 0, 1], [5, 5, 0, 3], [6, 17, 0, 1])) == 30
}

test "a region's nearest point is the origin, moved into it" {
  ruler = Ruler { origin: [5, 5, 0, 1], weights: [1, 1, 1, 1] }
  expect ruler.nearest_in(Region { low: [7, 0, 0, 0], high: [9, 3, 0, 4] }) == [7, 3, 0, 1]
}
