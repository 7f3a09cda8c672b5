// Finds a band's crossings on each line of a patch, by the quickest way that's sure of them.
import masks
import ./band { Band, Planes }
import ./bisect { Bisector }
import ./cubic { Cubic }
import ./follow { follow }
import ./margin { Margin }
import ./recheck { exact_crossings }
import ./tile { Patch, Row, Sheet, Tile, blank_row, blank_sheet }

// With more lanes in doubt than this, it's quicker to bisect a row than to recheck them.
const max_rechecks = 1

pub data CubicMargin { margin: read Margin, cubic: Cubic }

// The crossings of the last band, with a sheet and a sum for each of its pieces.
pub type Crossings {
  pub readonly sheets: [Sheet; 3] = [blank_sheet; 3],
  sums: [Row; 3] = [blank_row; 3],
  rows: List<Size> = [],
  bisector: Bisector,
}

pub fn Crossings.new() -> Crossings { Crossings { bisector: Bisector.new() } }

// Returns the sum of a piece's crossings, on all the lines that are in the tile.
pub inline fn Crossings.total(self, piece: Size, patch: Patch) -> Int { patch.total(@sums[piece]) }

// Puts the first piece's crossing at the same place on every line.
pub inline fn Crossings.fix(edit self, steps: Size, patch: Patch) {
  for edit row in @sheets[0] { row.fill(F32(steps)) }
  @sums[0].fill(F32(steps * patch.row_count))
}

pub simd fn Crossings.find(edit self, open: CubicMargin, band: Band, tile: Tile, patch: Patch) {
  planes = band.planes(patch)
  if band.piece_count == 1 {
    @sums[0] = follow(band, planes, patch, edit @sheets[0])
    doubts = doubtful_lanes(@sums[0])
    if doubts == 0 { return }
    if doubts.count_ones() > max_rechecks { @bisect(band, planes, patch) }
  } else {
    @bisect(band, planes, patch)
  }

  var lanes: u64 = 0
  for sums in @sums[..band.piece_count] { lanes |= doubtful_lanes(sums) }
  while lanes != 0 {
    @recheck(open, band, tile, patch, masks.first_set_bit(lanes))
    lanes = masks.clear_first_set_bit(lanes)
  }
}

inline fn doubtful_lanes(row: Row) -> u64 { masks.bitmask_x64(k => row[k].is_nan()) }

inline fn Crossings.bisect(edit self, band: Band, planes: Planes, patch: Patch) {
  @rows.clear()
  for row in 0..patch.row_count {
    if band.piece_count > 1 or doubtful_lanes(@sheets[0][row]).count_ones() > max_rechecks {
      @rows.push(row)
    }
  }

  if @rows.is_empty() { return }

  @bisector.run(band, planes, patch, @rows, edit @sheets)
  for piece in 0..band.piece_count { @sums[piece] = patch.sums(@sheets[piece]) }
}

// Settles each of the lane's lines that has a NaN among its crossings.
inline fn Crossings.recheck(
  edit self,
  open: CubicMargin,
  band: Band,
  tile: Tile,
  patch: Patch,
  lane: Size,
) {
  var sums = [F32(0); 3]
  for row in 0..patch.row_count {
    if @sheets[..band.piece_count].any(sheet => sheet[row][lane].is_nan()) {
      // A lane that's beyond the tile's edge counts for nothing, so any crossings will do.
      exact = match patch.line_start(tile, row, lane) {
        some(start) => exact_crossings(open.margin, open.cubic, band, tile.layout, start)
        none => [band.end; 3]
      }

      for piece in 0..band.piece_count { @sheets[piece][row][lane] = F32(exact[piece]) }
    }

    for piece in 0..band.piece_count { sums[piece] += @sheets[piece][row][lane] }
  }

  for piece in 0..band.piece_count { @sums[piece][lane] = sums[piece] }
}
