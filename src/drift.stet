// Where a press can wander to from its set point. `drift` has a number of steps for each axis.
import ./grid { Point, Region, axis_count }

pub spec fn is_within_drift(point: Point, set_point: Point, drift: Point) -> Bool {
  (point[0] - set_point[0]).abs() <= drift[0]
    and (point[1] - set_point[1]).abs() <= drift[1]
    and (point[2] - set_point[2]).abs() <= drift[2]
    and (point[3] - set_point[3]).abs() <= drift[3]
}

pub spec fn stays_in(region: Region, set_point: Point, drift: Point) -> Bool {
  every point: Point {
    if is_within_drift(point, set_point, drift) { region.has(point) }
  }
}

spec fn has_room(region: Region, set_point: Point, drift: Point) -> Bool {
  every axis in 0..axis_count {
    region.low[axis] + drift[axis] <= set_point[axis] <= region.high[axis] - drift[axis]
  }
}

proof fn stays_in_if_it_has_room(region: Region, set_point: Point, drift: Point) {
  require every axis in 0..axis_count { drift[axis] >= 0 }
  claim stays_in(region, set_point, drift) == has_room(region, set_point, drift)

  // If there's no room on a side, drift reaches the point just beyond it.
  prove is_within_drift(set_point, set_point, drift)

  if stays_in(region, set_point, drift) {
    prove region.has(set_point)
    prove every axis in 0..axis_count {
      region.low[axis] + drift[axis] <= set_point[axis] <= region.high[axis] - drift[axis]
    } by {
      below: Point = set_point.with_item_at(axis, region.low[axis] - 1)
      above: Point = set_point.with_item_at(axis, region.high[axis] + 1)
      prove not region.has(below) and not region.has(above)
      prove not is_within_drift(below, set_point, drift)
      prove not is_within_drift(above, set_point, drift)
    }
  }
}

// Returns the points of the grid that are within drift of the set point.
pub fn reach_of(set_point: Point, drift: Point, grid: Region) -> Region {
  claim every point: Point {
    result.has(point) == (grid.has(point) and is_within_drift(point, set_point, drift))
  }

  var low = grid.low, high = grid.high
  for axis in 0..axis_count {
    low[axis] = max(low[axis], set_point[axis] - drift[axis])
    high[axis] = min(high[axis], set_point[axis] + drift[axis])
  }

  Region { low, high }  // allow(slow-guard): it only loops over four axes.
}

// Returns the set points from which drift stays inside the region, or none if it's too narrow.
pub fn set_points_in(region: Region, drift: Point) -> Region? {
  require every axis in 0..axis_count { drift[axis] >= 0 }
  claim every set_point: Point {
    (result is some(inner) and inner.has(set_point)) == stays_in(region, set_point, drift)
  }

  claim if result is some(inner) {
    every axis in 0..axis_count {
      inner.low[axis] == region.low[axis] + drift[axis]
        and inner.high[axis] == region.high[axis] - drift[axis]
    }
  }

  prove every set_point: Point {
    stays_in(region, set_point, drift) == has_room(region, set_point, drift)
  } by {
    stays_in_if_it_has_room(region, set_point, drift)
  }

  var low = region.low, high = region.high
  for axis in 0..axis_count {
    low[axis] += drift[axis]
    high[axis] -= drift[axis]
    if low[axis] > high[axis] { return none }
  }

  Region { low, high }  // allow(slow-guard): it only loops over four axes.
}

// Returns the points that are within drift of any of these set points.
pub fn widened(set_points: Region, drift: Point) -> Region {
  claim every point: Point {
    if set_points.low == set_points.high {
      result.has(point) == is_within_drift(point, set_points.low, drift)
    }
  }

  var low = set_points.low, high = set_points.high
  for axis in 0..axis_count {
    low[axis] -= drift[axis]
    high[axis] += drift[axis]
  }

  Region { low, high }  // allow(slow-guard): it only loops over four axes.
}

// Returns the points that are within drift of all these set points, if there are any.
pub fn core_of(set_points: Region, drift: Point) -> Region? {
  claim every point: Point {
    every set_point: Point {
      if result is some(core) and core.has(point) and set_points.has(set_point) {
        is_within_drift(point, set_point, drift)
      }
    }
  }

  var low = set_points.high, high = set_points.low
  for axis in 0..axis_count {
    low[axis] -= drift[axis]
    high[axis] += drift[axis]
    if low[axis] > high[axis] { return none }
  }

  Region { low, high }  // allow(slow-guard): it only loops over four axes.
}

const sample = Region { low: [0, 2, 0, 0], high: [9, 8, 4, 0] }

test "drift reaches both ways, as far as the grid goes" {
  expect reach_of([5, 3, 4, 0], [2, 2, 0, 1], sample)
    == Region { low: [3, 2, 4, 0], high: [7, 5, 4, 0] }
}

test "set points keep the drift away from each side" {
  expect set_points_in(sample, [4, 3, 0, 0]) == Region { low: [4, 5, 0, 0], high: [5, 5, 4, 0] }
  expect set_points_in(sample, each([5, 0, 0, 0], [0, 0, 0, 1])) is none
}

test "set points that are close enough share some of their drift" {
  set_points = Region { low: [4, 5, 0, 1], high: [6, 5, 0, 1] }
  expect core_of(set_points, [1, 2, 0, 0]) == Region { low: [5, 3, 0, 1], high: [5, 7, 0, 1] }
  expect core_of(set_points, [0, 2, 0, 0]) is none
}
