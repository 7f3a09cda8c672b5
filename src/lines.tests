import sim
import ./grid { Point, Region }
import ./helpers { any_cubic_margin, any_tile, plain_counts, polynomial_of }

fn counts_of(margins: [Margin], layout: Layout) -> Counts {
  var counts = Counts.none_yet(margins.size)
  count(margins, List<Size>.filled_by(margins.size, index => index), layout, edit counts)
  counts
}

test "a tile's counts agree with whole-number arithmetic at every point" (_seed: u8) {
  layout = any_tile().layout
  plain = List.filled_by(1 + Sim.below(4), _ => any_cubic_margin(layout.region))
  margins = plain.map(margin => Margin.new(margin.polynomial(), layout.region))
  expect counts_of(margins, layout)
    == plain_counts(layout.region, plain.size, (index, point) => plain[index].is_met(point))
}

fn counts_in(high: Point, formulas: [Str]) -> Counts {
  region = Region { low: [0, 0, 0, 0], high }
  counts_of(formulas.map(text => Margin.new(polynomial_of(text), region)), Layout.of(region))
}

test "gaps that overlap, nest or lie apart are each counted once" {
  gaps = [
    "(a - 50) * (a - 60)",
    "(a - 10) * (a - 30)",
    "(a - 20) * (a - 40)",
    "(a - 52) * (a - 55)",
  ]
  expect counts_in([99, 0, 0, 0], gaps)
    == Counts { passing: 62, failing: 38, misses: [9, 19, 19, 2] }
}

test "a block that has part of a tile on each axis" {
  expect counts_in([8, 9, 16, 19], ["d - c", "a + b - 1"])
    == Counts { passing: 18_156, failing: 12_444, misses: [12_240, 340] }
}

test "a cubic term that's too small for a double still decides" {
  sign = each("", "-")
  expect counts_in([99, 1, 0, 0], ["b + {sign}1e-400 * (a - 10) * (a - 20) * (a - 40)"]).failing
    == if sign == "" { 29 } else { 68 }
}
