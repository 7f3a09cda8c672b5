// Measures how far a point is from the preferred one: the sum of the four moves, each as a share of
// its setting's span on the grid.
import ./grid { Axis, Point, Region, axis_count }
import ./lattice { Lattice }
import ./multiples { common_multiple, is_multiple, is_multiple_through, multiples_keep_remainder }
import ./plane { Plane }

// A step on an axis counts as its weight. The weights are whole, so that ties are exact, and as
// small as they can be, so that rounding a bound up to a whole number gains the most.
pub data Ruler { origin: Point, weights: Point }
  where every axis in 0..axis_count { weights[axis] > 0 }

pub fn Ruler.new(origin: Point, grid: Region) -> Ruler {
  claim result.origin == origin
  claim every axis in 0..axis_count {
    result.weights[axis] * grid.span(axis) == result.weights[0] * grid.span(0)
  }

  (a, b, c, d) = (grid.span(0), grid.span(1), grid.span(2), grid.span(3))
  (first, second) = (common_multiple(a, b), common_multiple(c, d))
  whole = common_multiple(first, second)
  proof {
    is_multiple_through(whole, first, a)
    is_multiple_through(whole, first, b)
    is_multiple_through(whole, second, c)
    is_multiple_through(whole, second, d)
  }

  Ruler { origin, weights: [whole / a, whole / b, whole / c, whole / d] }
}

pub spec fn Ruler.move(self, point: Point, axis: Axis) -> Int {
  @weights[axis] * (point[axis] - @origin[axis]).abs()
}

pub spec fn Ruler.measure(self, point: Point) -> Int {
  @move(point, 0) + @move(point, 1) + @move(point, 2) + @move(point, 3)
}

fn Ruler.distance(self, point: Point) -> Int {
  claim result == @measure(point)

  @weights[0] * (point[0] - @origin[0]).abs()
    + @weights[1] * (point[1] - @origin[1]).abs()
    + @weights[2] * (point[2] - @origin[2]).abs()
    + @weights[3] * (point[3] - @origin[3]).abs()
}

pub fn Ruler.nearest_in(self, region: Region) -> Point {
  claim region.has(result)
  claim every point: Point {
    if region.has(point) { @measure(result) <= @measure(point) }
  }

  var point = @origin
  for axis in 0..axis_count {
    point[axis] = point[axis].clamp(region.low[axis], region.high[axis])
  }

  point
}

pub spec fn is_allowed_by(ceilings: [Plane], point: Point) -> Bool {
  every ceiling in ceilings { ceiling.at(point) >= 0 }
}

// No point of the region is nearer than this, if all the ceilings are zero or more there. Returns
// none if one of them is below zero throughout.
pub fn Ruler.least_distance(self, region: Region, ceilings: [Plane]) -> Int? {
  claim every point: Point {
    if region.has(point) and is_allowed_by(ceilings, point) {
      result is some(least) and least <= @measure(point)
    }
  }

  claim if result is some(least) and region.low == region.high { least >= @measure(region.low) }

  var least = @distance(@nearest_in(region))
  for ceiling in ceilings {
    if ceiling.highest_in(region) < 0 { return none }

    nearness = @nearness(region, ceiling.origin)
    for axis in 0..axis_count {
      if nearness.highest_under(ceiling, axis, region) is some(highest) and -highest > least {
        least = Int(-highest)
      }
    }
  }

  least
}

// The distances of a region's points on a lattice differ by whole multiples of some spacing. This
// rounds a bound up to the next of those, so that parts which can only tie needn't be looked into.
pub fn Ruler.rounded_up(self, least: Int, region: Region, lattice: Lattice) -> Int {
  proved require lattice.has(region.low)
  claim result >= least
  claim every point: Point {
    if region.has(point) and lattice.has(point) and least <= @measure(point) {
      result <= @measure(point)
    }
  }

  (a, b) = (@spacing(region, lattice, 0), @spacing(region, lattice, 1))
  (c, d) = (@spacing(region, lattice, 2), @spacing(region, lattice, 3))
  spacing = a.gcd(b).gcd(c.gcd(d))
  if spacing == 0 { return least }

  corner = @distance(region.low)
  proof {
    is_multiple_through(a, a.gcd(b), spacing)
    is_multiple_through(b, a.gcd(b), spacing)
    is_multiple_through(c, c.gcd(d), spacing)
    is_multiple_through(d, c.gcd(d), spacing)
  }

  prove every point: Point {
    if region.has(point) and lattice.has(point) and least <= @measure(point) {
      least + (corner - least).floor_mod(spacing) <= @measure(point)
    }
  } by {
    (e, f) = (@move(point, 0) - @move(region.low, 0), @move(point, 1) - @move(region.low, 1))
    (g, h) = (@move(point, 2) - @move(region.low, 2), @move(point, 3) - @move(region.low, 3))
    is_multiple_through(e, a, spacing)
    is_multiple_through(f, b, spacing)
    is_multiple_through(g, c, spacing)
    is_multiple_through(h, d, spacing)
    multiples_keep_remainder(corner - least, e, f, g, h, spacing)
  }

  least + (corner - least).floor_mod(spacing)
}

fn Ruler.spacing(self, region: Region, lattice: Lattice, axis: Axis) -> Int {
  proved require lattice.has(region.low)
  claim result >= 0
  claim every point: Point {
    if region.has(point) and lattice.has(point) {
      is_multiple(@move(point, axis) - @move(region.low, axis), result)
    }
  }

  (low, high) = (region.low[axis], region.high[axis])
  if low == high { return 0 }

  @weights[axis] * if low < @origin[axis] < high { 1 } else { lattice.marks[axis].stride }
}

// Returns a plane that's at least minus the distance, all over the region.
fn Ruler.nearness(self, region: Region, origin: Point) -> Plane {
  claim every point: Point {
    if region.has(point) { result.at(point) >= -@measure(point) }
  }

  var height: i128 = 0, slopes = [i128(0); axis_count]
  for axis in 0..axis_count {
    if region.low[axis] >= @origin[axis] {
      slopes[axis] = -@weights[axis]
    } else if region.high[axis] <= @origin[axis] {
      slopes[axis] = @weights[axis]
    }

    height += slopes[axis] * (origin[axis] - @origin[axis])
  }

  Plane { origin, height, slopes }
}

test "a move counts as its share of the span" {
  ruler = Ruler.new([5, 5, 0, 1], Region { low: [0, 0, 0, 0], high: [10, 30, 0, 4] })
  expect ruler.distance([5, 5, 0, 1]) == 0
  expect ruler.distance(each([0, 5, 0, 1], [5, 20, 0, 1], [5, 5, 0, 3], [6, 17, 0, 1])) == 30
}

test "a ceiling puts a region further away, or rules it out" {
  ruler = Ruler { origin: [0, 9, 0, 0], weights: [3, 2, 1, 1] }
  region = Region { low: [0, 0, 0, 0], high: [9, 9, 0, 0] }
  ceiling = Plane { origin: region.low, height: -3, slopes: [1, -1, 0, 0] }
  expect ruler.least_distance(region, []) == 0
  expect ruler.least_distance(region, [ceiling]) == ruler.distance([3, 0, 0, 0])
  expect ruler.least_distance(region.slice(0, 0, 2), [ceiling]) is none
}

test "a region's nearest point is the origin, moved into it" {
  ruler = Ruler { origin: [5, 5, 0, 1], weights: [1, 1, 1, 1] }
  expect ruler.nearest_in(Region { low: [7, 0, 0, 0], high: [9, 3, 0, 4] }) == [7, 3, 0, 1]
}
