// Counts a block's points by where each margin crosses zero on each line. The margins have to be of
// degree 3 at most.
import ./band { Band }
import ./counts { Counts, add_up }
import ./crossings { Crossings, CubicMargin }
import ./cubic { Cubic, Segments, min_segment_length, scales_on }
import ./layout { Layout }
import ./margin { Margin }
import ./passing { Change, Passing }
import ./tile { Tile, exact_limit, lane_count, tile_width }

pub const max_length = 1024

// A patch's sums are exact in 32-bit floats.
claim tile_width * lane_count * max_length < exact_limit

// Sorting the gaps on a line takes time by the square of their number, so with more margins than
// this, it's quicker to evaluate every point.
const max_margins = 256

pub fn can_count(margins: [Margin], layout: Layout) -> Bool {
  layout.region.length(layout.bits) >= min_segment_length
    and margins.size <= max_margins
    and margins.all(margin => margin.total_degree <= 3)
}

// Counts the layout's points, going by the margins whose indexes are in `open`. The misses are in
// the same order as those.
pub simd fn count(margins: [Margin], open: [Size], layout: Layout) -> Counts {
  require layout.region.length(layout.bits) <= max_length

  Layout { region, outer, inner, lanes, .. } = layout
  segments = Segments.of(layout)
  open_margins = open.map(index => {
    CubicMargin { margin: margins[index], cubic: Cubic.of(margins[index], layout) }
  })

  var outline = Outline {}, passing = Passing.new(), found = Crossings.new()
  var counts = Counts.none_yet(open.size), misses = List.filled(open.size, 0)
  for on_y in region.slices(outer, tile_width) {
    for on_z in on_y.slices(inner, tile_width) {
      for part in on_z.slices(lanes, tile_width) {
        tile = Tile.of(layout.for_part(part))
        misses.fill(0)
        outline.draw(open_margins, tile, segments, edit misses)
        (passing_count, failing_count) =
          count_tile(open_margins, tile, outline, edit passing, edit found, edit misses)
        if not add_up(passing_count, failing_count, misses, part.point_count()) {
          panic("a tile's counts add up")
        }

        counts.passing += passing_count
        counts.failing += failing_count
        for position, count in misses { counts.misses[position] += count }
      }
    }
  }

  counts
}

// A place where a margin changes between met and missed, on each of a tile's lines. `margin` is its
// position among the open ones.
data Crossing { margin: Size, place: Place, change: Change }

// A crossing is as far along every line, or else in one of the pieces of a band.
type Place = fixed(Size) | in_band(band: Size, piece: Size)

// What bounds say of a tile. Each margin's crossings are in order along the lines.
type Outline { bands: List<Band> = [], crossings: List<Crossing> = [], all_fail: Bool = false }

// Outlines a new tile. A margin that's missed at the end of the lines is counted as if it were
// missed all along them, which its crossings later put right.
simd fn Outline.draw(
  edit self,
  margins: [CubicMargin],
  tile: Tile,
  segments: Segments,
  edit misses: [Int],
) {
  @bands.clear()
  @crossings.clear()
  scales = scales_on(tile)
  var failed: u32 = 0
  for margin, open in margins {
    cubic = open.cubic.about(tile.center)
    profile = cubic.profile(scales, segments)
    failed |= profile.missed

    first = @crossings.size
    var is_met = true, at = 0
    while at < segments.count {
      end = profile.end_of_run(at, segments)
      known = profile.is_met(at)
      if known is none {
        @bands.push(Band.new(cubic, tile, scales, segments, profile, at, end))
      }

      starts_met = known else @bands[@bands.size - 1].starts_met()
      if at > 0 and starts_met != is_met { @add(margin, :fixed(segments.start(at)), starts_met) }
      is_met = starts_met

      if known is none {
        for piece in 0..@bands[@bands.size - 1].piece_count {
          is_met = not is_met
          @add(margin, :in_band(@bands.size - 1, piece), is_met)
        }
      }

      at = end
    }

    if @crossings.size > first {
      if @crossings[first].change is :gap_closes { @crossings[first].change = :first_met }
      if not is_met { @crossings[@crossings.size - 1].change = :last_met }
    }

    if not is_met { misses[margin] += tile.layout.region.point_count() }
  }

  @all_fail = failed == segments.mask()
}

inline fn Outline.add(edit self, margin: Size, place: Place, is_met_after: Bool) {
  change: Change = if is_met_after { :gap_closes } else { :gap_opens }
  @crossings.push(Crossing { margin, place, change })
}

// Adds each crossing to the misses, and returns the numbers of passing and failing points.
// `passing` and `found` are scratch space.
simd fn count_tile(
  margins: [CubicMargin],
  tile: Tile,
  outline: Outline,
  edit passing: Passing,
  edit found: Crossings,
  edit misses: [Int],
) -> (Size, Size) {
  point_count = tile.layout.region.point_count()
  if outline.crossings.is_empty() {
    return if outline.all_fail { (0, point_count) } else { (point_count, 0) }
  }

  var passing_count = 0, failing_count = if outline.all_fail { point_count } else { 0 }
  tile.each_patch(patch => {
    if not outline.all_fail { passing.reset(patch.row_count, tile.line_length()) }

    for Crossing { margin, place, change } in outline.crossings {
      piece = match place {
        :fixed(steps) => {
          found.fix(steps, patch)
          0
        }
        :in_band(band, piece) => {
          if piece == 0 {
            found.find(margins[margin], outline.bands[band], tile, patch)
          }

          piece
        }
      }

      total = found.total(piece, patch)
      misses[margin] += if change.is_met_after { total } else { -total }
      if not outline.all_fail { passing.add(change, found.sheets[piece]) }
    }

    if not outline.all_fail {
      (passing_lengths, failing_lengths) = passing.lengths()
      passing_count += patch.total(passing_lengths)
      failing_count += patch.total(failing_lengths)
    }
  })

  (passing_count, failing_count)
}
