// Linear functions of a point, which stand in for margins over a part of the grid.
import ./grid { Axis, Point, Region, axis_count }

// It's `height` at `origin`, and rises by a slope with each step on an axis.
pub data Plane { origin: Point, height: i128, slopes: [i128; axis_count] }

pub spec fn Plane.at(self, point: Point) -> Int {
  @height
    + @slopes[0] * (point[0] - @origin[0])
    + @slopes[1] * (point[1] - @origin[1])
    + @slopes[2] * (point[2] - @origin[2])
    + @slopes[3] * (point[3] - @origin[3])
}

pub fn Plane.highest_in(self, region: Region) -> i128 {
  claim every point: Point {
    if region.has(point) { @at(point) <= result }
  }

  var highest = @height
  for axis in 0..axis_count {
    end = if @slopes[axis] > 0 { region.high[axis] } else { region.low[axis] }
    highest += @slopes[axis] * (end - @origin[axis])
  }

  highest
}

// Returns this plane times `weight`, plus the other times `other_weight`.
fn Plane.mixed(self, weight: i128, other: Plane, other_weight: i128) -> Plane {
  require @origin == other.origin
  claim every point: Point {
    result.at(point) == weight * @at(point) + other_weight * other.at(point)
  }

  var slopes = @slopes
  for axis in 0..axis_count {
    slopes[axis] = weight * @slopes[axis] + other_weight * other.slopes[axis]
  }

  Plane { origin: @origin, height: weight * @height + other_weight * other.height, slopes }
}

// Bounds this plane on the points of the region where the ceiling is zero or more. Adding some of
// the ceiling can only raise it there, and the best amount leaves the sum level along some axis.
// Returns none if no amount does so along this one.
pub fn Plane.highest_under(self, ceiling: Plane, axis: Axis, region: Region) -> i128? {
  claim every point: Point {
    if result is some(highest) and region.has(point) and ceiling.at(point) >= 0 {
      @at(point) <= highest
    }
  }

  (slope, other_slope) = (@slopes[axis], ceiling.slopes[axis])
  if slope.sign() * other_slope.sign() >= 0 { return none }

  weight = other_slope.abs()
  @mixed(weight, ceiling, slope.abs()).highest_in(region).floor_div(weight)
}

// True if it's shown that no point of the region has both planes at zero or more.
pub fn Plane.excludes(self, other: Plane, region: Region) -> Bool {
  claim every point: Point {
    if result and region.has(point) { @at(point) < 0 or other.at(point) < 0 }
  }

  for axis in 0..axis_count {
    if @highest_under(other, axis, region) is some(highest) and highest < 0 { return true }
  }

  false
}

const square = Region { low: [2, 2, 0, 0], high: [9, 9, 0, 0] }

fn plane_of(height: Int, a: Int, b: Int) -> Plane {
  Plane { origin: square.low, height, slopes: [a, b, 0, 0] }
}

test "a plane is highest at a corner" {
  expect plane_of(5, 3, -2).highest_in(square) == 26
  expect plane_of(5, 3, -2).highest_in(square.slice(1, 4, 9)) == 22
}

test "two planes exclude each other if there's any gap between them" {
  expect plane_of(-7, 1, 1).excludes(plane_of(13, -2, -2), square)
  expect not plane_of(-7, 1, 1).excludes(plane_of(14, -2, -2), square)
}
