// A bundle of neighboring lines of the grid, which vector code works on together.
//
// The lines run along x, which is the layout's `bits` axis. A row of 64 lanes holds a patch of 8 by
// 8 lines on y and z, which are its `outer` and `inner` axes. The rows follow each other on t.
import ./grid { Region }
import ./layout { Layout }

pub const patch_width = 8
pub const lane_count = 64
pub const max_rows = 16

// A number for each line of a row, and for each line of a tile.
pub type Row = [F32; lane_count]
pub type Sheet = [Row; max_rows]

// `center` and `radius` are on y, z and t.
pub data Tile { layout: Layout, center: [F64; 3], radius: [F64; 3] }

pub inline fn Tile.of(layout: Layout) -> Tile {
  Region { low, high } = layout.region
  var center = [0.0; 3], radius = [0.0; 3]
  for index, axis in [layout.outer, layout.inner, layout.lanes] {
    center[index] = F64(low[axis] + high[axis]) / 2.0
    radius[index] = F64(high[axis] - low[axis]) / 2.0
  }

  Tile { layout, center, radius }
}

pub inline fn Tile.row_count(self) -> Size { @layout.region.length(@layout.lanes) }

pub inline fn Tile.line_length(self) -> Size { @layout.region.length(@layout.bits) }

pub inline fn Tile.line_count(self) -> Size {
  @layout.region.length(@layout.outer) * @layout.region.length(@layout.inner) * @row_count()
}
