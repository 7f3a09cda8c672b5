// Counts a block's points by where each margin crosses zero on each line. The margins have to be of
// degree 3 at most.
import masks
import ./band { Band }
import ./counts { Counts }
import ./cubic { Cubic, Segments, min_segment_length, scales_on }
import ./grid { Point }
import ./layout { Layout, bits_between, word_bits }
import ./margin { Margin }
import ./passing { Change, Passing }
import ./tile { Patch, Sheet, Tile, blank_sheet, lane_count, max_rows, patch_width }

// A tile's sums are exact in 32-bit floats, with room to spare, if its lines are no longer than
// this.
pub const max_length = 1024

pub fn can_count(margins: [Margin], layout: Layout) -> Bool {
  layout.region.length(layout.bits) >= min_segment_length
    and margins.all(margin => margin.total_degree <= 3)
}

// A margin that the block's bounds leave open, and its index among the counts.
data OpenMargin { index: Size, margin: read Margin, cubic: Cubic }

// Adds the layout's points to the counts, going by the margins whose indexes are in `open`.
pub simd fn count(margins: [Margin], open: [Size], layout: Layout, edit counts: Counts) {
  require layout.region.length(layout.bits) <= max_length

  Layout { region, outer, inner, lanes, .. } = layout
  segments = Segments.of(layout)
  block = Tile.of(layout)
  var unsure = List<OpenMargin>()
  for index in open {
    cubic = Cubic.of(margins[index], layout)
    if cubic.about(block.center).profile(scales_on(block), segments).met != segments.mask() {
      unsure.push(OpenMargin { index, margin: margins[index], cubic })
    }
  }

  var crossings = Crossings {}, passing = Passing.new()
  for on_y in region.slices(outer, patch_width) {
    for on_z in on_y.slices(inner, patch_width) {
      for part in on_z.slices(lanes, max_rows) {
        tile = Tile.of(layout.for_part(part))
        count_tile(unsure, tile, segments, edit crossings, edit passing, edit counts)
      }
    }
  }
}

// `crossings` and `passing` are scratch space.
simd fn count_tile(
  margins: [OpenMargin],
  tile: Tile,
  segments: Segments,
  edit crossings: Crossings,
  edit passing: Passing,
  edit counts: Counts,
) {
  scales = scales_on(tile)
  patch = Patch.of(tile)
  passing.reset(tile.row_count(), tile.line_length())

  // Once each segment has missed some margin, it doesn't matter how their crossings overlap.
  var failed: u32 = 0
  for open in margins {
    cubic = open.cubic.about(tile.center)
    profile = cubic.profile(scales, segments)
    if profile.met == segments.mask() { continue }

    crossings.clear()
    var at = 0
    while at < segments.count {
      end = profile.end_of_run(at, segments)
      if profile.is_met(at) is some(is_met) {
        crossings.enter(segments.start(at), is_met)
      } else {
        band = Band.new(cubic, tile, scales, segments, profile, at, end)
        crossings.add_band(band, open, tile, patch)
      }

      at = end
    }

    counts.misses[open.index] += crossings.miss_count(tile, patch)
    failed |= profile.missed
    if failed != segments.mask() { crossings.apply_to(edit passing) }
  }

  passing_count = if failed == segments.mask() { 0 } else { patch.total(passing.lengths()) }
  counts.passing += passing_count
  counts.failing += tile.point_count() - passing_count
}

// The places where one margin changes between met and missed, in order along each of a tile's
// lines. Only the first `count` sheets are in use, and the rest are kept for the next margin.
type Crossings { sheets: List<Sheet> = [], count: Size = 0, starts_met: Bool = true }

inline fn Crossings.clear(edit self) { @count = 0 }

// True if the margin is met after this many crossings.
inline fn Crossings.is_met_after(self, count: Size) -> Bool { @starts_met == (count % 2 == 0) }

inline fn Crossings.add_sheets(edit self, count: Size) {
  @count += count
  if @count > @sheets.size { @sheets.grow_to(@count, blank_sheet) }
}

// Goes on to a stretch that begins `start` steps along the lines.
inline fn Crossings.enter(edit self, start: Size, is_met: Bool) {
  if start == 0 {
    @starts_met = is_met
  } else if is_met != @is_met_after(@count) {
    @add_sheets(1)
    @sheets[@count - 1].fill([F32(start); lane_count])
  }
}

inline fn Crossings.add_band(edit self, band: Band, open: OpenMargin, tile: Tile, patch: Patch) {
  @enter(band.start, band.starts_met())
  @add_sheets(band.piece_count)
  edit pieces = @sheets[@count - band.piece_count..@count]
  doubts = band.find_crossings(tile, patch, edit pieces) else return

  for row in 0..max_rows {
    var lanes = doubts[row]
    while lanes != 0 {
      lane = masks.first_set_bit(lanes)
      lanes = masks.clear_first_set_bit(lanes)

      // A lane that's off the grid still needs its crossings in order, and then counts for nothing.
      exact = match tile.line_start(row, lane) {
        some(start) => exact_crossings(open, band, tile.layout, start)
        none => [band.end; 3]
      }

      for piece in 0..pieces.size { pieces[piece][row][lane] = F32(exact[piece]) }
    }
  }
}

// Evaluates each point of the band on one line, in doubles, and then exactly if need be.
simd fn exact_crossings(open: OpenMargin, band: Band, layout: Layout, start: Point) -> [Size; 3] {
  origin = [F64(start[layout.outer]), F64(start[layout.inner]), F64(start[layout.lanes])]
  [d, c, b, a] = open.cubic.about(origin).lines[0]
  tolerance = open.margin.tolerance
  var crossings = [band.end; 3], count = 0, was_met = u64(Int(band.starts_met()))
  for at in band.start..band.end by word_bits {
    var first = copy start, values = [0.0; word_bits]
    first[layout.bits] += at
    for k in 0..word_bits {
      x = F64(first[layout.bits]) + bit_offsets[k]
      values[k] = a.mul_add(x, b).mul_add(x, c).mul_add(x, d)
    }

    in_use = bits_between(0, min(band.end - at, word_bits) - 1)
    var met = masks.bitmask_x64(k => values[k] >= tolerance)
    doubtful = in_use & ~met & masks.bitmask_x64(k => values[k] >= -tolerance)
    if doubtful != 0 { met |= open.margin.exactly_met(first, layout.bits, doubtful) }

    var changes = in_use & (met ^ ((met <<% 1) | was_met))
    while changes != 0 {
      if count == band.piece_count { panic("a piece of a line crosses zero at most once") }
      crossings[count] = at + masks.first_set_bit(changes)
      count += 1
      changes = masks.clear_first_set_bit(changes)
    }

    was_met = met >> (word_bits - 1)
  }

  crossings
}

const bit_offsets = offsets()

fn offsets() -> [F64; word_bits] {
  var row = [0.0; word_bits]
  for k in 0..word_bits { row[k] = F64(k) }
  row
}

inline fn Crossings.miss_count(self, tile: Tile, patch: Patch) -> Size {
  at_end = if @is_met_after(@count) { 0 } else { tile.point_count() }
  if @count == 0 { return at_end }

  var lengths = [F32(0); lane_count]
  for index in 0..@count {
    sign: F32 = if @is_met_after(index + 1) { 1.0 } else { -1.0 }
    for row in @sheets[index][..tile.row_count()] {
      for k in 0..lane_count { lengths[k] = row[k].mul_add(sign, lengths[k]) }
    }
  }

  at_end + patch.total(lengths)
}

inline fn Crossings.apply_to(self, edit passing: Passing) {
  for index in 0..@count {
    change: Change = if @is_met_after(index + 1) {
      if index == 0 { :first_met } else { :gap_closes }
    } else {
      if index == @count - 1 { :last_met } else { :gap_opens }
    }

    passing.add(change, @sheets[index])
  }
}
