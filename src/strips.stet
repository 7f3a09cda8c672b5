// Evaluates margins of any degree at every point of a block, with vector instructions.
//
// Each lane of a vector builds a word with a bit for each point, one bit at each step. So a
// comparison's result stays in its lane, which is about three times as fast as packing lanes into a
// mask.
import ./counts { Counts }
import ./grid { Region }
import ./layout { Layout, bits_between }
import ./margin { Margin }
import ./polynomial { max_degree }
import ./whole { exactly_met }

pub const lane_count = 16

type Floats = [F64; lane_count]
type Words = [u64; lane_count]

const lane_offsets: Floats = [0, 1, 2, 3, 4, 5, 6, 7, 8, 9, 10, 11, 12, 13, 14, 15]

// Counts the layout's points, going by the margins whose indexes are in `open`. The misses are in
// the same order as those.
pub simd fn count(margins: [Margin], open: [Size], layout: Layout) -> Counts {
  degrees = open.map(index => margins[index].degree(layout.bits))
  var counts = Counts.none_yet(open.size), words = List.filled(layout.strip_size(), u64(0))
  for strip_index in 0..layout.strip_count() {
    strip = layout.strip(strip_index)
    in_use = bits_between(0, strip.length(layout.bits) - 1)
    words.fill(in_use)

    for at, index in open {
      // The kernel is unrolled for its number of coefficients, of which the highest may be zero.
      counts.misses[at] += match degrees[at] {
        0..=2 => clear_misses<3>(margins[index], layout, strip, edit words)
        3..=5 => clear_misses<6>(margins[index], layout, strip, edit words)
        else => clear_misses<max_degree + 1>(margins[index], layout, strip, edit words)
      }
    }

    for word in words {
      counts.passing += word.count_ones()
      counts.failing += (in_use & ~word).count_ones()
    }
  }

  counts
}

// Clears the bits of the strip's points that miss the margin, and returns how many miss it.
inline fn clear_misses<n>(
  margin: Margin,
  layout: Layout,
  strip: Region,
  edit words: [u64],
) -> Size {
  on_strip = StripMargin<n>.of(margin, layout, strip)
  width = strip.length(layout.bits)
  in_use = bits_between(0, width - 1)
  var miss_count = 0
  for start in 0..words.size by lane_count {
    first_lane = strip.low[layout.lanes] + start
    lines = on_strip.lines_from(F64(first_lane))
    (met, missed) = classify(lines, F64(strip.low[layout.bits]), width, margin.tolerance)

    for lane in 0..min(lane_count, words.size - start) {
      var passing = met[lane]
      doubtful = in_use & ~(met[lane] | missed[lane])
      if doubtful != 0 {
        var first = strip.low
        first[layout.lanes] = first_lane + lane
        passing |= exactly_met(margin.terms, first, layout.bits, doubtful)
      }

      words[start + lane] &= passing
      miss_count += width - passing.count_ones()
    }
  }

  miss_count
}

// A margin on one strip, where only two coordinates vary. Its coefficients are indexed by the power
// on the bits axis, and then by the power on the lanes axis, which is at most `lanes_degree`.
data StripMargin<n> { coefficients: [[F64; max_degree + 1]; n], lanes_degree: Size }

inline fn StripMargin.of<n>(margin: Margin, layout: Layout, strip: Region) -> StripMargin<n> {
  var on_strip = StripMargin<n> { coefficients: [[0.0; max_degree + 1]; n], lanes_degree: 0 }
  (on_outer, on_inner) = (F64(strip.low[layout.outer]), F64(strip.low[layout.inner]))
  for index, term in margin.terms {
    var value = margin.rounded[index]
    for _ in 0..term.powers[layout.outer] { value *= on_outer }
    for _ in 0..term.powers[layout.inner] { value *= on_inner }
    on_strip.coefficients[term.powers[layout.bits]][term.powers[layout.lanes]] += value
    on_strip.lanes_degree = max(on_strip.lanes_degree, term.powers[layout.lanes])
  }

  on_strip
}

// Returns each lane's polynomial along the bits axis, with the constant term first.
inline fn StripMargin.lines_from<n>(self, first_lane: F64) -> [Floats; n] {
  var lines = [[0.0; lane_count]; n], on_lanes = lane_offsets
  for lane in 0..lane_count { on_lanes[lane] += first_lane }
  for lanes_power in reverse 0..@lanes_degree + 1 {
    for power in 0..n {
      coefficient = @coefficients[power][lanes_power]
      for lane in 0..lane_count {
        lines[power][lane] = lines[power][lane].mul_add(on_lanes[lane], coefficient)
      }
    }
  }

  lines
}

// Evaluates each lane's line at `width` coordinates from `first` on, by Horner's rule. Returns the
// bits where the margin is surely met, and those where it's surely missed.
inline fn classify<n>(
  lines: [Floats; n],
  first: F64,
  width: Size,
  tolerance: F64,
) -> (Words, Words) {
  var met = [u64(0); lane_count], missed = [u64(0); lane_count], coordinate = first, bit: u64 = 1
  for _ in 0..width {
    var values = lines[n - 1]
    for power in reverse 0..n - 1 {
      for lane in 0..lane_count {
        values[lane] = values[lane].mul_add(coordinate, lines[power][lane])
      }
    }

    for lane in 0..lane_count {
      met[lane] = if values[lane] >= tolerance { met[lane] | bit } else { met[lane] }
      missed[lane] = if values[lane] < -tolerance { missed[lane] | bit } else { missed[lane] }
    }

    coordinate += 1.0
    bit = bit <<% 1
  }

  (met, missed)
}
