// Places on the grid. A coordinate counts steps from a setting's first value.

pub const axis_count = 4

// Where bounds don't help, a sweep evaluates every point, so this limits its time.
pub const max_points = 10_000_000_000

// Stands for a setting, by its position in the file.
pub type Axis = Int where 0 <= it < axis_count

pub type Point = [Int; axis_count]

// A box of grid points, which includes both `low` and `high`.
pub data Region { low: Point, high: Point }
  where every axis in 0..axis_count { 0 <= low[axis] <= high[axis] < max_points }

pub fn Region.has(self, point: Point) -> Bool {
  @low[0] <= point[0] <= @high[0]
    and @low[1] <= point[1] <= @high[1]
    and @low[2] <= point[2] <= @high[2]
    and @low[3] <= point[3] <= @high[3]
}

pub fn Region.covers(self, inner: Region) -> Bool { @has(inner.low) and @has(inner.high) }

pub fn Region.length(self, axis: Axis) -> Size { @high[axis] - @low[axis] + 1 }

// Returns the number of steps across an axis, or 1 if it has none, so that it can be divided by.
pub fn Region.span(self, axis: Axis) -> Size { max(@length(axis) - 1, 1) }

pub fn Region.longest_axis(self) -> Axis {
  var longest: Axis = 0
  for axis in 1..axis_count {
    if @length(axis) > @length(longest) { longest = axis }
  }

  longest
}

// Returns the axis with the largest swing, of those that can be halved. If there's no swing on any
// of those, it returns the longest.
pub fn Region.steepest_axis(self, swings: [i128; axis_count]) -> Axis {
  var steepest = @longest_axis()
  for axis in 0..axis_count {
    if @length(axis) > 1 and swings[axis] > swings[steepest] { steepest = axis }
  }

  steepest
}

pub fn Region.middle(self) -> Point {
  var middle = @low
  for axis in 0..axis_count { middle[axis] += (@high[axis] - @low[axis]) / 2 }
  middle
}

pub fn Region.point_count(self) -> Size { @length(0) * @length(1) * @length(2) * @length(3) }

// Returns the part of the region from `first` to `last` on one axis.
pub fn Region.slice(self, axis: Axis, first: Int, last: Int) -> Region {
  var low = @low, high = @high
  (low[axis], high[axis]) = (first, last)
  Region { low, high }  // allow(slow-guard): it only loops over four axes.
}

// Cuts the region into slices that are `width` thick, apart from the last.
pub fn Region.slices(self, axis: Axis, width: Size) -> List<Region> {
  require width > 0

  List.filled_by(@length(axis).ceil_div(width), index => {
    first = @low[axis] + index * width
    @slice(axis, first, min(first + width - 1, @high[axis]))
  })
}

// Cuts the region in two near its middle, so that the first half's length is a multiple of `unit`.
pub fn Region.halves(self, axis: Axis, unit: Size) -> (Region, Region) {
  require 0 < unit < @length(axis)

  cut = @low[axis] + @length(axis).ceil_div(unit) / 2 * unit
  (@slice(axis, @low[axis], cut - 1), @slice(axis, cut, @high[axis]))
}

test "a region is halved at a multiple of the unit" {
  region = Region { low: [1, 10, 0, 0], high: [2, 139, 0, 0] }
  expect region.halves(1, 64) == (region.slice(1, 10, 73), region.slice(1, 74, 139))
  expect region.halves(0, 1) == (region.slice(0, 1, 1), region.slice(0, 2, 2))
}

test "a region includes both of its ends" {
  region = Region { low: [1, 0, 5, 2], high: [3, 0, 6, 11] }
  expect region.point_count() == 60
  expect region.has([1, 0, 5, 2]) and region.has([3, 0, 6, 11])
  expect not region.has([0, 0, 5, 2]) and not region.has([3, 0, 6, 12])
  expect region.covers(region)
  expect not region.covers(Region { low: [1, 0, 5, 2], high: [3, 1, 6, 11] })
}
