import ./grid { Region }
import ./helpers { any_cubic_margin, any_tile, points_of, polynomial_of }

test "each monomial is at its place" {
  for at, [y, z, t] in monomials { expect place(y, z, t) == at }
}

fn profile_of(margin: Margin, tile: Tile) -> Profile {
  cubic = Cubic.of(margin, tile.layout).about(tile.center)
  cubic.profile(scales_on(tile), Segments.of(tile.layout))
}

test "what a profile says of a segment is true at each of its points" (_seed: u8) {
  tile = any_tile()
  Layout { region, bits, .. } = tile.layout
  plain = any_cubic_margin(region)
  profile = profile_of(Margin.new(plain.polynomial(), region), tile)
  segments = Segments.of(tile.layout)
  expect segments.start(0) == 0 and segments.start(segments.count) == tile.line_length()

  for index in 0..segments.count {
    first = region.low[bits] + segments.start(index)
    last = region.low[bits] + segments.start(index + 1) - 1
    expect last - first + 1 >= min_segment_length

    bit = u32(1) << index
    for point in points_of(region.slice(bits, first, last)) {
      if (profile.met & bit) != 0 { expect plain.is_met(point) }
      if (profile.missed & bit) != 0 { expect not plain.is_met(point) }
      if point[bits] == last { continue }

      var next = copy point
      next[bits] += 1
      change = plain.at(next) - plain.at(point)
      if (profile.rising & bit) != 0 { expect change > 0 }
      if (profile.falling & bit) != 0 { expect change < 0 }
    }
  }
}

test "a profile is unsure only near a root or a turn" {
  region = Region { low: [0, 0, 0, 0], high: [159, 1, 1, 1] }
  margin = Margin.new(polynomial_of("(a - 35) * (a - 115) + b * c * d"), region)
  expect profile_of(margin, Tile.of(Layout.of(region)))
    == Profile { met: 0xf007, missed: 0x07f0, rising: 0xff00, falling: 0x007f }
}
