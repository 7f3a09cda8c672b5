import ./cubic { Cubic, Segments, scales_on }
import ./grid { Region }
import ./helpers { polynomial_of }
import ./layout { Layout }
import ./margin { Margin }
import ./tile { Tile }

// Every line bends alike, but their slopes differ by `steepness`, and those cancel where b equals
// c. Returns none if the band isn't cut in two. Otherwise it returns how many steps the worst cut
// is from its line's turn, which is at 150.5.
fn worst_cut(steepness: Int) -> F32? {
  region = Region { low: [0, 0, 0, 0], high: [255, 7, 7, 7] }
  tile = Tile.of(Layout { region, outer: 1, inner: 2, lanes: 3, bits: 0 })
  formula = "(a - 150.5)^2 + {steepness}.3 * (b + 2 * c - 3 * d) * a"
  cubic = Cubic.of(Margin.new(polynomial_of(formula), region), tile.layout).about(tile.center)
  (scales, segments) = (scales_on(tile), Segments.of(tile.layout))
  profile = cubic.profile(scales, segments)
  band = Band.new(cubic, tile, scales, segments, profile, 0, segments.count)
  if band.piece_count != 2 { return none }

  var bisector = Bisector.new(), pieces = [blank_sheet; 3], worst: F32 = 0.0
  tile.each_patch(patch => {
    bisector.run(band, band.planes(patch), patch, [0, 1, 2, 3, 4, 5, 6, 7], edit pieces)
    for row in 0..patch.row_count {
      for lane in 0..lane_count {
        if patch.line_start(tile, row, lane) is some([_, b, c, d]) and b + 2 * c == 3 * d {
          worst = max(worst, (bisector.cuts[1][row][lane] + F32(band.middle) - 151.0).abs())
        }
      }
    }
  })

  worst
}

test "a line is only cut in two where floats can find its turn" {
  expect worst_cut(1000) == 0.0
  expect (worst_cut(Int(3).pow(each(0..30))) else 0.0) == 0.0
}
