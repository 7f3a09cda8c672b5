// The part that each axis plays in a sweep.
import ./grid { Axis, Point, Region, axis_count }

pub const word_bits = 64

// A word's bits run along `bits`, and neighboring words run
// along `lanes`. A strip is the words that share their `outer` and `inner` coordinates and their
// block of 64 on `bits`. Strips are numbered in the order of those three.
pub data Layout { region: Region, outer: Axis, inner: Axis, lanes: Axis, bits: Axis }
  where outer != inner and outer != lanes and outer != bits,
    inner != lanes and inner != bits and lanes != bits

// The two longest axes go along the bits and the lanes, so that few of either are left empty.
pub fn Layout.of(region: Region) -> Layout {
  claim result.region == region

  var axes: [Axis; axis_count] = [0, 1, 2, 3]
  axes.sort_by(axis => region.length(axis))
  Layout { region, outer: axes[0], inner: axes[1], lanes: axes[2], bits: axes[3] }
}

pub fn Layout.for_part(self, part: Region) -> Layout { Layout { ..self, region: part } }

// Puts a number for each part into the order of the axes.
pub fn Layout.by_axis(self, outer: Int, inner: Int, lanes: Int, bits: Int) -> Point {
  var point = [0; axis_count]
  (point[@outer], point[@inner], point[@lanes], point[@bits]) = (outer, inner, lanes, bits)
  point
}

fn Layout.block_count(self) -> Size { @region.length(@bits).ceil_div(word_bits) }

pub fn Layout.strip_size(self) -> Size { @region.length(@lanes) }

pub fn Layout.strip_count(self) -> Size {
  @region.length(@outer) * @region.length(@inner) * @block_count()
}

// Returns the points that a strip holds.
pub fn Layout.strip(self, index: Size) -> Region {
  plane = index / @block_count()
  var low = @region.low, high = @region.high
  low[@outer] += plane / @region.length(@inner)
  low[@inner] += plane % @region.length(@inner)
  low[@bits] += index % @block_count() * word_bits
  high[@outer] = low[@outer]
  high[@inner] = low[@inner]
  high[@bits] = min(low[@bits] + word_bits - 1, high[@bits])
  Region { low, high }  // allow(slow-guard): it only loops over four axes.
}

// Returns a word in which the bits from `first` to `last` are set.
pub fn bits_between(first: Int, last: Int) -> u64 {
  require 0 <= first <= last < word_bits
  claim every bit in 0..64 { has_bit(result, bit) == (first <= bit <= last) }

  (u64.max_value() <<% first) & (u64.max_value() >> (word_bits - 1 - last))
}
