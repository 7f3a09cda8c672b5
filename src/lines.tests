import sim
import ./grid { Point, Region }
import ./helpers { any_cubic_margin, any_tile, plain_counts, polynomial_of }
import ./margin { all_indexes }

fn counts_of(margins: [Margin], layout: Layout) -> Counts {
  count(margins, all_indexes(margins), layout)
}

test "a tile's counts agree with whole-number arithmetic at every point" (_seed: u8) {
  layout = any_tile().layout
  plain = List.filled_by(1 + Sim.below(4), _ => any_cubic_margin(layout.region))
  margins = plain.map(margin => Margin.new(margin.polynomial(), layout.region))
  expect counts_of(margins, layout)
    == plain_counts(layout.region, plain.size, (index, point) => plain[index].is_met(point))
}

// Counts could hide two mistakes that cancel.
test "each point of a band is on the right side of its line's crossings" (_seed: u8) {
  tile = any_tile()
  plain = any_cubic_margin(tile.layout.region)
  margin = Margin.new(plain.polynomial(), tile.layout.region)
  open = CubicMargin { margin, cubic: Cubic.of(margin, tile.layout) }
  var outline = Outline {}, found = Crossings.new(), misses = [0]
  outline.draw([open], tile, Segments.of(tile.layout), edit misses)

  for band in outline.bands {
    tile.each_patch(patch => {
      found.find(open, band, tile, patch)
      for line in 0..patch.row_count * lane_count {
        (row, lane) = (line / lane_count, line % lane_count)
        var point = patch.line_start(tile, row, lane) else continue
        for steps in band.start..band.end {
          point[tile.layout.bits] = tile.layout.region.low[tile.layout.bits] + steps
          passed = found.sheets[..band.piece_count].count(piece => piece[row][lane] <= F32(steps))
          expect plain.is_met(point) == (band.starts_met() == (passed % 2 == 0))
        }
      }
    })
  }
}

fn counts_in(high: Point, formulas: [Str]) -> Counts {
  region = Region { low: [0, 0, 0, 0], high }
  counts_of(formulas.map(text => Margin.new(polynomial_of(text), region)), Layout.of(region))
}

test "gaps that overlap, nest or lie apart are each counted once" {
  gaps = [
    "(a - 50) * (a - 60)",
    "(a - 10) * (a - 30)",
    "(a - 20) * (a - 40)",
    "(a - 52) * (a - 55)",
  ]
  expect counts_in([99, 0, 0, 0], gaps)
    == Counts { passing: 62, failing: 38, misses: [9, 19, 19, 2] }
}

test "a block that has part of a tile on each axis" {
  expect counts_in([8, 9, 16, 19], ["d - c", "a + b - 1"])
    == Counts { passing: 18_156, failing: 12_444, misses: [12_240, 340] }
}

test "a cubic term that's too small for a double still decides" {
  sign = each("", "-")
  expect counts_in([99, 1, 0, 0], ["b + {sign}1e-400 * (a - 10) * (a - 20) * (a - 40)"]).failing
    == if sign == "" { 29 } else { 68 }
}

// These crossings are odd numbers near the end of every line, so their sums need the most bits.
test "a full tile of the longest lines is counted exactly" {
  last = max_length - 1
  lines = tile_width * tile_width * tile_width
  one_line = "a + {last} * b + {last} * c + {last} * d - {last}"
  expect counts_in([last, 15, 15, 15], ["{last - 1} - a", one_line])
    == Counts { passing: (lines - 1) * last, failing: lines + last, misses: [lines, last] }
}
