// A bundle of neighboring lines of the grid, which share their bounds.
//
// The lines run along x, which is the layout's `bits` axis, and y, z and t are its `outer`, `inner`
// and `lanes` axes. Vector code works on a patch of a tile, which is up to 16 rows that follow each
// other on t. A row's 64 lanes are 8 by 8 lines on y and z.
import masks
import ./grid { Point, Region }
import ./layout { Layout }

pub const tile_width = 16
pub const lane_count = 64
const patch_width = 8

// A 32-bit float holds every whole number up to this one.
pub const exact_limit = 1 << 24

// A number for each line of a row, and for each line of a patch.
pub type Row = [F32; lane_count]
pub type Sheet = [Row; tile_width]

pub const blank_row: Row = [0.0; lane_count]
pub const blank_sheet: Sheet = [blank_row; tile_width]

// `center` and `radius` are on y, z and t.
pub data Tile { layout: Layout, center: [F64; 3], radius: [F64; 3] }

pub inline fn Tile.of(layout: Layout) -> Tile {
  Region { low, high } = layout.region
  var center = [0.0; 3], radius = [0.0; 3]
  for index, axis in [layout.outer, layout.inner, layout.lanes] {
    center[index] = F64(low[axis] + high[axis]) / 2.0
    radius[index] = F64(high[axis] - low[axis]) / 2.0
  }

  Tile { layout, center, radius }
}

pub inline fn Tile.line_length(self) -> Size { @layout.region.length(@layout.bits) }

pub inline fn Tile.each_patch(self, visit: fn(Patch)) {
  Layout { region, outer, inner, .. } = @layout
  for first_y in 0..region.length(outer) by patch_width {
    for first_z in 0..region.length(inner) by patch_width {
      visit(Patch.new(self, first_y, first_z))
    }
  }
}

// `y` and `z` are each lane's distance from the tile's center, and t runs from `-reach` to `reach`.
// A lane that's beyond the tile's edge repeats the last line, and has a weight of 0 in place of 1.
pub type Patch {
  pub readonly y: Row,
  pub readonly z: Row,
  weights: Row,
  pub readonly reach: F32,
  pub readonly row_count: Size,
  first_y: Size,
  first_z: Size,
}

const steps_on_y = row_of(lane => lane / patch_width)
const steps_on_z = row_of(lane => lane % patch_width)

fn row_of(value: fn(Int) -> Int) -> Row {
  var row = blank_row
  for lane in 0..lane_count { row[lane] = F32(value(lane)) }
  row
}

// The patch starts this many steps into the tile.
inline fn Patch.new(tile: Tile, first_y: Size, first_z: Size) -> Patch {
  (y_radius, z_radius) = (F32(tile.radius[0]), F32(tile.radius[1]))
  var y = blank_row, z = blank_row, weights = blank_row
  for k in 0..lane_count {
    on_y = steps_on_y[k] + (F32(first_y) - y_radius)
    on_z = steps_on_z[k] + (F32(first_z) - z_radius)
    (y[k], z[k]) = (lesser(on_y, y_radius), lesser(on_z, z_radius))
    weights[k] = if (on_y <= y_radius) & (on_z <= z_radius) { 1.0 } else { 0.0 }
  }

  row_count = tile.layout.region.length(tile.layout.lanes)
  Patch { y, z, weights, reach: F32(tile.radius[2]), row_count, first_y, first_z }
}

// Returns the first point of a lane's line, or none if the lane is beyond the tile's edge.
pub fn Patch.line_start(self, tile: Tile, row: Size, lane: Size) -> Point? {
  Layout { region, outer, inner, lanes, .. } = tile.layout
  var point = region.low
  point[outer] += @first_y + lane / patch_width
  point[inner] += @first_z + lane % patch_width
  point[lanes] += row
  if region.has(point) { point } else { none }
}

// Adds up the lanes that are in the tile. They hold whole numbers that aren't negative, so if the
// sum is below the limit, nothing was rounded on the way.
pub inline fn Patch.total(self, row: Row) -> Int {
  var sums = [F32(0); 16]
  for quarter in 0..4 {
    for k in 0..16 {
      sums[k] = row[16 * quarter + k].mul_add(@weights[16 * quarter + k], sums[k])
    }
  }

  var sum: F32 = 0.0
  for k in 0..4 { sum += sums[k] + sums[k + 4] + (sums[k + 8] + sums[k + 12]) }
  sum.to_int(0, exact_limit - 1) else panic("every crossing is settled, and their sum is exact")
}

// Adds up each lane, over all of its rows.
pub inline fn Patch.sums(self, sheet: Sheet) -> Row {
  var sums = blank_row
  for row in sheet[..@row_count] {
    for k in 0..lane_count { sums[k] += row[k] }
  }

  sums
}

// A NaN may be overlooked.
pub inline fn all_above(row: Row, bar: F32) -> Bool {
  var least = [F32(0); 16]
  for k in 0..16 {
    least[k] = lesser(lesser(row[k], row[k + 16]), lesser(row[k + 32], row[k + 48]))
  }

  masks.bitmask_x16(k => least[k] > bar) == 0xffff
}

// These take one instruction each, unlike min and max. If `a` is a NaN, they return `b`.
pub inline fn lesser(a: F32, b: F32) -> F32 {
  if a < b { a } else { b }
}

pub inline fn greater(a: F32, b: F32) -> F32 {
  if a > b { a } else { b }
}

pub inline fn clamped(x: F32, low: F32, high: F32) -> F32 { lesser(greater(x, low), high) }
