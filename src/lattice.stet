// Points that are evenly spaced along each axis of the grid, as those that a panel takes are.
import ./grid { Point, Region, axis_count }

// The coordinate `first`, and each one that's a whole number of strides from it.
pub data Marks { first: Int, stride: Int } where 0 <= first < stride

pub fn Marks.has(self, coordinate: Int) -> Bool { coordinate.floor_mod(@stride) == @first }

// Returns the first mark and the last from `low` to `high`, if there are any.
fn Marks.ends(self, low: Int, high: Int) -> (Int, Int)? {
  claim if result is some((first, last)) { low <= first <= last <= high and @has(first) }
  claim every coordinate in low..=high {
    if @has(coordinate) {
      result is some((first, last)) and first <= coordinate <= last
    }
  }

  first = low + (@first - low).floor_mod(@stride)
  last = high - (high - @first).floor_mod(@stride)
  if first > last { none } else { (first, last) }
}

pub data Lattice { marks: [Marks; axis_count] }

pub const all_points = Lattice { marks: [Marks { first: 0, stride: 1 }; axis_count] }

pub fn Lattice.has(self, point: Point) -> Bool {
  @marks[0].has(point[0])
    and @marks[1].has(point[1])
    and @marks[2].has(point[2])
    and @marks[3].has(point[3])
}

// Returns the smallest part of the region that holds all its points on the lattice, if it has any.
pub fn Lattice.trimmed(self, region: Region) -> Region? {
  claim if result is some(inner) { region.covers(inner) and @has(inner.low) }
  claim every point: Point {
    if region.has(point) and @has(point) { result is some(inner) and inner.has(point) }
  }

  var low = region.low, high = region.high
  for axis in 0..axis_count {
    (low[axis], high[axis]) = try @marks[axis].ends(low[axis], high[axis])
  }

  Region { low, high }  // allow(slow-guard): it only loops over four axes.
}

test "a region is trimmed inward to the marks" {
  lattice = Lattice { marks: [Marks { first: 2, stride: 5 }; axis_count] }
  region = Region { low: [0, 2, 3, 7], high: [9, 12, 11, 7] }
  expect lattice.trimmed(region) == Region { low: [2, 2, 7, 7], high: [7, 12, 7, 7] }
  expect lattice.trimmed(region.slice(1, 3, 6)) is none
}
