// A bundle of neighboring lines of the grid, which vector code works on together.
//
// The lines run along x, which is the layout's `bits` axis. A row of 64 lanes holds a patch of 8 by
// 8 lines on y and z, which are its `outer` and `inner` axes. The rows follow each other on t.
import ./grid { Point, Region }
import ./layout { Layout }

pub const patch_width = 8
pub const lane_count = 64
pub const max_rows = 16

// A number for each line of a row, and for each line of a tile.
pub type Row = [F32; lane_count]
pub type Sheet = [Row; max_rows]

pub const blank_sheet: Sheet = [[0.0; lane_count]; max_rows]

// `center` and `radius` are on y, z and t.
pub data Tile { layout: Layout, center: [F64; 3], radius: [F64; 3] }

pub inline fn Tile.of(layout: Layout) -> Tile {
  Region { low, high } = layout.region
  var center = [0.0; 3], radius = [0.0; 3]
  for index, axis in [layout.outer, layout.inner, layout.lanes] {
    center[index] = F64(low[axis] + high[axis]) / 2.0
    radius[index] = F64(high[axis] - low[axis]) / 2.0
  }

  Tile { layout, center, radius }
}

pub inline fn Tile.row_count(self) -> Size { @layout.region.length(@layout.lanes) }

pub inline fn Tile.line_length(self) -> Size { @layout.region.length(@layout.bits) }

pub inline fn Tile.point_count(self) -> Size { @layout.region.point_count() }

// Returns the first point of a lane's line, or none if the lane is beyond the grid's edge.
pub fn Tile.line_start(self, row: Size, lane: Size) -> Point? {
  var point = @layout.region.low
  point[@layout.outer] += lane / patch_width
  point[@layout.inner] += lane % patch_width
  point[@layout.lanes] += row
  if @layout.region.has(point) { point } else { none }
}

// Each lane's distance from the tile's center. A lane that's beyond the grid's edge repeats the
// last line, and has a weight of 0 in place of 1.
pub data Patch { y: Row, z: Row, weights: Row }

const steps_on_y = row_of(lane => lane / patch_width)
const steps_on_z = row_of(lane => lane % patch_width)

fn row_of(value: fn(Int) -> Int) -> Row {
  var row = [F32(0); lane_count]
  for lane in 0..lane_count { row[lane] = F32(value(lane)) }
  row
}

pub inline fn Patch.of(tile: Tile) -> Patch {
  (y_radius, z_radius) = (F32(tile.radius[0]), F32(tile.radius[1]))
  var patch = Patch { y: steps_on_y, z: steps_on_z, weights: steps_on_y }
  for lane in 0..lane_count {
    (y, z) = (steps_on_y[lane] - y_radius, steps_on_z[lane] - z_radius)
    patch.y[lane] = lesser(y, y_radius)
    patch.z[lane] = lesser(z, z_radius)
    patch.weights[lane] = if (y <= y_radius) & (z <= z_radius) { 1.0 } else { 0.0 }
  }

  patch
}

// Adds up the lanes that are on the grid. They hold whole numbers, whose sum is below 2^24.
pub inline fn Patch.total(self, row: Row) -> Int {
  var sums = [F32(0); 16]
  for quarter in 0..4 {
    for k in 0..16 {
      sums[k] = row[16 * quarter + k].mul_add(@weights[16 * quarter + k], sums[k])
    }
  }

  var sum: F32 = 0.0
  for k in 0..4 { sum += sums[k] + sums[k + 4] + (sums[k + 8] + sums[k + 12]) }
  sum.to_int() else panic("a tile's lines have whole lengths")
}

// These take one instruction each, unlike min and max. If `a` is a NaN, they return `b`.
pub inline fn lesser(a: F32, b: F32) -> F32 {
  if a < b { a } else { b }
}

pub inline fn greater(a: F32, b: F32) -> F32 {
  if a > b { a } else { b }
}
