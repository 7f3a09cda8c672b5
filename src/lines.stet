// Counts a block's points by where each margin crosses zero on each line. The margins have to be of
// degree 3 at most.
import masks
import ./band { Band }
import ./bisect { bisect_row }
import ./counts { Counts }
import ./cubic { Cubic, Scales, Segments, min_segment_length, scales_on }
import ./follow { follow }
import ./layout { Layout }
import ./margin { Margin }
import ./passing { Change, Passing }
import ./recheck { exact_crossings }
import ./tile { Patch, Sheet, Tile, blank_sheet, doubt_count, lane_count, tile_width }

// With lines no longer than this, a patch's sums are exact in 32-bit floats.
pub const max_length = 1024

// With more lanes in doubt than this, it's quicker to bisect a row than to recheck them.
const max_rechecks = 1

pub fn can_count(margins: [Margin], layout: Layout) -> Bool {
  layout.region.length(layout.bits) >= min_segment_length
    and margins.all(margin => margin.total_degree <= 3)
}

data OpenMargin { margin: read Margin, cubic: Cubic }

// Adds the layout's points to the counts, going by the margins whose indexes are in `open`.
pub simd fn count(margins: [Margin], open: [Size], layout: Layout, edit counts: Counts) {
  require layout.region.length(layout.bits) <= max_length

  Layout { region, outer, inner, lanes, .. } = layout
  segments = Segments.of(layout)
  open_margins = open.map(index => {
    OpenMargin { margin: margins[index], cubic: Cubic.of(margins[index], layout) }
  })

  var outline = Outline {}, passing = Passing.new(), pieces = [blank_sheet; 3]
  var misses = List.filled(open.size, 0)
  for on_y in region.slices(outer, tile_width) {
    for on_z in on_y.slices(inner, tile_width) {
      for part in on_z.slices(lanes, tile_width) {
        tile = Tile.of(layout.for_part(part))
        outline.draw(open_margins, tile, segments, edit misses)
        passing_count =
          count_tile(open_margins, tile, outline, edit passing, edit pieces, edit misses)
        counts.passing += passing_count
        counts.failing += part.point_count() - passing_count
      }
    }
  }

  for position, index in open { counts.misses[index] += misses[position] }
}

// A place where a margin changes between met and missed, on each of a tile's lines. `margin` is its
// position among the open ones.
data Crossing { margin: Size, place: Place, change: Change }

// A crossing is as far along every line, or else in one of the pieces of a band.
type Place = fixed(Size) | in_band(band: Size, piece: Size)

// What bounds say of a tile. Each margin's crossings are in order along the lines.
type Outline { bands: List<Band> = [], crossings: List<Crossing> = [], all_fail: Bool = false }

// Outlines a new tile. A margin that's missed at the end of the lines is counted as if it were
// missed all along them, which its crossings later put right.
simd fn Outline.draw(
  edit self,
  margins: [OpenMargin],
  tile: Tile,
  segments: Segments,
  edit misses: [Int],
) {
  @bands.clear()
  @crossings.clear()
  scales = scales_on(tile)
  var failed: u32 = 0
  for margin, open in margins {
    cubic = open.cubic.about(tile.center)
    profile = cubic.profile(scales, segments)
    failed |= profile.missed

    first = @crossings.size
    var is_met = true, at = 0
    while at < segments.count {
      end = profile.end_of_run(at, segments)
      known = profile.is_met(at)
      if known is none {
        @bands.push(Band.new(cubic, tile, scales, segments, profile, at, end))
      }

      starts_met = known else @bands[@bands.size - 1].starts_met()
      if at > 0 and starts_met != is_met { @add(margin, :fixed(segments.start(at)), starts_met) }
      is_met = starts_met

      if known is none {
        for piece in 0..@bands[@bands.size - 1].piece_count {
          is_met = not is_met
          @add(margin, :in_band(@bands.size - 1, piece), is_met)
        }
      }

      at = end
    }

    if @crossings.size > first {
      if @crossings[first].change is :gap_closes { @crossings[first].change = :first_met }
      if not is_met { @crossings[@crossings.size - 1].change = :last_met }
    }

    if not is_met { misses[margin] += tile.layout.region.point_count() }
  }

  @all_fail = failed == segments.mask()
}

inline fn Outline.add(edit self, margin: Size, place: Place, is_met_after: Bool) {
  change: Change = if is_met_after { :gap_closes } else { :gap_opens }
  @crossings.push(Crossing { margin, place, change })
}

// Adds each crossing to the misses, and returns the number of passing points. `passing` and
// `pieces` are scratch space.
simd fn count_tile(
  margins: [OpenMargin],
  tile: Tile,
  outline: Outline,
  edit passing: Passing,
  edit pieces: [Sheet; 3],
  edit misses: [Int],
) -> Size {
  if outline.crossings.is_empty() {
    return if outline.all_fail { 0 } else { tile.layout.region.point_count() }
  }

  var passing_count = 0
  tile.each_patch(patch => {
    if not outline.all_fail { passing.reset(patch.row_count, tile.line_length()) }

    var totals = [0; 3]
    for Crossing { margin, place, change } in outline.crossings {
      piece = match place {
        :fixed(steps) => {
          pieces[0].fill([F32(steps); lane_count])
          totals[0] = whole(patch.sheet_total(pieces[0]))
          0
        }
        :in_band(band, piece) => {
          if piece == 0 {
            totals = find_crossings(margins[margin], outline.bands[band], tile, patch, edit pieces)
          }

          piece
        }
      }

      misses[margin] += if change.is_met_after { totals[piece] } else { -totals[piece] }
      if not outline.all_fail { passing.add(change, pieces[piece]) }
    }

    if not outline.all_fail { passing_count += whole(patch.total(passing.lengths())) }
  })

  passing_count
}

inline fn whole(total: Int?) -> Int { total else panic("every crossing has been settled") }

// Fills in a sheet of crossings for each of the band's pieces, and returns their totals.
simd fn find_crossings(
  open: OpenMargin,
  band: Band,
  tile: Tile,
  patch: Patch,
  edit pieces: [Sheet; 3],
) -> [Int; 3] {
  planes = band.planes(patch)
  if band.piece_count == 1
      and patch.total(follow(band, planes, patch, edit pieces[0])) is some(total) {
    return [total, 0, 0]
  }

  for row in 0..patch.row_count {
    if band.piece_count > 1 or doubt_count(pieces[0][row]) > max_rechecks {
      bisect_row(band, planes, F32(row) - patch.reach, row, edit pieces)
    }
  }

  var totals = [0; 3]
  for piece in 0..band.piece_count {
    totals[piece] = patch.sheet_total(pieces[piece])
      else return settle_doubts(open, band, tile, patch, edit pieces)
  }

  totals
}

// Replaces the crossings of each line that has a NaN among them, and returns the totals.
simd fn settle_doubts(
  open: OpenMargin,
  band: Band,
  tile: Tile,
  patch: Patch,
  edit pieces: [Sheet; 3],
) -> [Int; 3] {
  for row in 0..patch.row_count {
    var lanes: u64 = 0
    for piece in 0..band.piece_count {
      lanes |= masks.bitmask_x64(k => pieces[piece][row][k].is_nan())
    }

    while lanes != 0 {
      lane = masks.first_set_bit(lanes)
      lanes = masks.clear_first_set_bit(lanes)

      // A lane that's beyond the tile's edge counts for nothing, so any crossings will do.
      exact = match patch.line_start(tile, row, lane) {
        some(start) => exact_crossings(open.margin, open.cubic, band, tile.layout, start)
        none => [band.end; 3]
      }

      for piece in 0..band.piece_count { pieces[piece][row][lane] = F32(exact[piece]) }
    }
  }

  var totals = [0; 3]
  for piece in 0..band.piece_count { totals[piece] = whole(patch.sheet_total(pieces[piece])) }
  totals
}
