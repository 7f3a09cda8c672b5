// One bit for each point of a region, which is set if the point passes.
import ./grid { Axis, Point, Region, axis_count }

pub const word_bits = 64

// Says which axis plays which part. A word's bits run along `bits`, and neighboring words run
// along `lanes`. A strip is the words that share their `outer` and `inner` coordinates and their
// block of 64 on `bits`. Strips are stored in the order of those three.
pub data Layout { region: Region, outer: Axis, inner: Axis, lanes: Axis, bits: Axis }
  where outer != inner and outer != lanes and outer != bits,
    inner != lanes and inner != bits and lanes != bits

// The two longest axes go along the bits and the lanes, so that few of either are left empty.
pub fn Layout.of(region: Region) -> Layout {
  claim result.region == region

  var axes: [Axis; axis_count] = [0, 1, 2, 3]
  axes.sort_by(axis => region.length(axis))
  Layout { region, outer: axes[0], inner: axes[1], lanes: axes[2], bits: axes[3] }
}

fn Layout.block_count(self) -> Size { @region.length(@bits).ceil_div(word_bits) }

pub fn Layout.strip_size(self) -> Size { @region.length(@lanes) }

pub fn Layout.strip_count(self) -> Size {
  @region.length(@outer) * @region.length(@inner) * @block_count()
}

// Returns the points that a strip holds.
pub fn Layout.strip(self, index: Size) -> Region {
  plane = index / @block_count()
  var low = @region.low, high = @region.high
  low[@outer] += plane / @region.length(@inner)
  low[@inner] += plane % @region.length(@inner)
  low[@bits] += index % @block_count() * word_bits
  high[@outer] = low[@outer]
  high[@inner] = low[@inner]
  high[@bits] = min(low[@bits] + word_bits - 1, high[@bits])
  Region { low, high }  // allow(slow-guard): it only loops over four axes.
}

// Returns the index of a strip's first word.
fn Layout.strip_start(self, on_outer: Int, on_inner: Int, block: Int) -> Int {
  claim result == @exact_strip_start(on_outer, on_inner, block)

  plane = (on_outer - @region.low[@outer]) * @region.length(@inner) + on_inner - @region.low[@inner]
  (plane * @block_count() + block) * @strip_size()
}

spec fn Layout.exact_strip_start(self, on_outer: Int, on_inner: Int, block: Int) -> Int {
  opaque

  plane = (on_outer - @region.low[@outer]) * @region.length(@inner) + on_inner - @region.low[@inner]
  (plane * @block_count() + block) * @strip_size()
}

// Returns a word in which the bits from `first` to `last` are set.
pub fn bits_between(first: Int, last: Int) -> u64 {
  require 0 <= first <= last < word_bits
  claim every bit in 0..64 { has_bit(result, bit) == (first <= bit <= last) }

  (u64.max_value() <<% first) & (u64.max_value() >> (word_bits - 1 - last))
}

// Returns the lowest bit that's set in `wanted` but not in `word`.
inline fn first_clear_bit(word: u64, wanted: u64) -> Int? {
  claim if result is some(bit) { has_bit(wanted, bit) and not has_bit(word, bit) }
  claim if result is none {
    every bit in 0..64 { has_bit(word, bit) or not has_bit(wanted, bit) }
  }

  clear = wanted & ~word
  if clear == 0 { none } else { clear.trailing_zeros() }
}

pub data PassMap { layout: Layout, words: List<u64> }

// What the map says of a point. One that's outside the map's region doesn't pass.
pub spec fn PassMap.passes(self, point: Point) -> Bool {
  Layout { region, outer, inner, lanes, bits } = @layout
  offset = point[bits] - region.low[bits]
  start = @layout.exact_strip_start(point[outer], point[inner], offset / word_bits)
  word = @words.get(start + point[lanes] - region.low[lanes]) else 0
  region.has(point) and has_bit(word, offset % word_bits)
}

pub spec fn PassMap.passes_throughout(self, part: Region) -> Bool {
  every point: Point {
    if part.has(point) { @passes(point) }
  }
}

pub fn PassMap.is_passing(self, point: Point) -> Bool {
  claim result == @passes(point)

  Layout { region, outer, inner, lanes, bits } = @layout
  if not region.has(point) { return false }

  offset = point[bits] - region.low[bits]
  start = @layout.strip_start(point[outer], point[inner], offset / word_bits)
  word = @words[start + point[lanes] - region.low[lanes]]
  ((word >> (offset % word_bits)) & 1) == 1
}

// Returns a failing point of `part`, or none if they all pass. It looks at 64 points at a time.
pub fn PassMap.find_failure(self, part: Region) -> Point? {
  require @layout.region.covers(part)
  claim if result is some(point) { part.has(point) and not @passes(point) }
  claim if result is none { @passes_throughout(part) }

  Layout { outer, inner, .. } = @layout
  for on_outer in part.low[outer]..part.high[outer] + 1 {
    invariant every point: Point {
      if part.has(point) and point[outer] < on_outer { @passes(point) }
    }

    for on_inner in part.low[inner]..part.high[inner] + 1 {
      invariant every point: Point {
        if part.has(point) and point[outer] == on_outer and point[inner] < on_inner {
          @passes(point)
        }
      }

      if @failure_in_plane(part, on_outer, on_inner) is some(point) { return point }
    }
  }

  none
}

inline fn PassMap.failure_in_plane(self, part: Region, on_outer: Int, on_inner: Int) -> Point? {
  proved require @layout.region.covers(part)
  proved require part.low[@layout.outer] <= on_outer <= part.high[@layout.outer]
  proved require part.low[@layout.inner] <= on_inner <= part.high[@layout.inner]
  claim if result is some(point) { part.has(point) and not @passes(point) }
  claim if result is none {
    every point: Point {
      if is_in_plane(point, part, @layout, on_outer, on_inner) { @passes(point) }
    }
  }

  Layout { region, outer, inner, lanes, bits } = @layout
  first = part.low[bits] - region.low[bits]
  last = part.high[bits] - region.low[bits]
  for block in first / word_bits..last / word_bits + 1 {
    invariant every point: Point {
      if is_in_plane(point, part, @layout, on_outer, on_inner)
          and (point[bits] - region.low[bits]) / word_bits < block {
        @passes(point)
      }
    }

    base = block * word_bits
    wanted = bits_between(max(first - base, 0), min(last - base, word_bits - 1))
    start = @layout.strip_start(on_outer, on_inner, block) - region.low[lanes]
    for on_lanes in part.low[lanes]..part.high[lanes] + 1 {
      invariant every point: Point {
        if is_in_plane(point, part, @layout, on_outer, on_inner)
            and (point[bits] - region.low[bits]) / word_bits == block
            and point[lanes] < on_lanes {
          @passes(point)
        }
      }

      bit = first_clear_bit(@words[start + on_lanes], wanted) else continue
      var point = part.low
      point[outer] = on_outer
      point[inner] = on_inner
      point[lanes] = on_lanes
      point[bits] = region.low[bits] + base + bit
      return point
    }
  }

  none
}

spec fn is_in_plane(
  point: Point,
  part: Region,
  layout: Layout,
  on_outer: Int,
  on_inner: Int,
) -> Bool {
  part.has(point) and point[layout.outer] == on_outer and point[layout.inner] == on_inner
}
