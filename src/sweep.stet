// Evaluates every margin at every point of a region, with vector instructions on all cores.
//
// Each lane of a vector builds one word of the pass map, a bit at each step. So a comparison's
// result stays in its lane, which is about three times as fast as packing lanes into a mask.
import parallel
import ./grid { Region }
import ./margin { Margin }
import ./pass_map { Layout, PassMap, bits_between }
import ./polynomial { max_degree }

const lane_count = 16

// A core takes about this many words at a time, which fit in its first cache.
const words_per_job = 4096

type Floats = [F64; lane_count]
type Words = [u64; lane_count]

const lane_offsets: Floats = [0, 1, 2, 3, 4, 5, 6, 7, 8, 9, 10, 11, 12, 13, 14, 15]

// `misses` has the number of points that miss each margin. A point can miss several.
pub data Counts { passing: Size = 0, failing: Size = 0, misses: List<Size> }

// Passing and failing points are counted separately, so the rule here catches a strip that was
// skipped or swept twice.
pub data Survey { map: PassMap, counts: Counts }
  where counts.passing + counts.failing == map.layout.region.point_count()

// A point passes if each of the margins is zero or more there.
pub fn sweep(margins: [Margin], region: Region) -> Survey {
  sweep_in_jobs(margins, region, words_per_job)
}

fn sweep_in_jobs(margins: [Margin], region: Region, job_words: Size) -> Survey {
  layout = Layout.of(region)
  strips_per_job = job_words.ceil_div(layout.strip_size())
  bounds = List.filled_by(
    layout.strip_count().ceil_div(strips_per_job) + 1,
    job => min(job * strips_per_job, layout.strip_count()) * layout.strip_size(),
  )

  var words = List.filled(layout.strip_count() * layout.strip_size(), u64(0))

  // allow(slow-guard): the bounds are checked once for each sweep.
  parts = parallel.map_parts(edit words, bounds, (job, edit part) => {
    sweep_strips(margins, layout, job * strips_per_job, edit part)
  })

  counts = Counts {
    passing: parts.sum(part => part.passing),
    failing: parts.sum(part => part.failing),
    misses: List.filled_by(margins.size, index => parts.sum(part => part.misses[index])),
  }

  Survey { map: PassMap { layout, words }, counts }
}

// Fills in `words`, which hold whole strips from `first_strip` on.
simd fn sweep_strips(
  margins: [Margin],
  layout: Layout,
  first_strip: Size,
  edit words: [u64],
) -> Counts {
  var counts = Counts { misses: List.filled(margins.size, 0) }
  degrees = margins.map(margin => margin.degree(layout.bits))
  size = layout.strip_size()
  for index in 0..words.size / size {
    strip = layout.strip(first_strip + index)
    in_use = bits_between(0, strip.length(layout.bits) - 1)
    edit strip_words = words[index * size..(index + 1) * size]
    strip_words.fill(in_use)

    for at, margin in margins {
      // The kernel is unrolled for its number of coefficients, of which the highest may be zero.
      counts.misses[at] += match degrees[at] {
        0..=2 => clear_misses<3>(margin, layout, strip, edit strip_words)
        3..=5 => clear_misses<6>(margin, layout, strip, edit strip_words)
        else => clear_misses<max_degree + 1>(margin, layout, strip, edit strip_words)
      }
    }

    for word in strip_words {
      counts.passing += word.count_ones()
      counts.failing += (in_use & ~word).count_ones()
    }
  }

  counts
}

// Clears the bits of the strip's points that miss the margin, and returns how many miss it.
inline fn clear_misses<n>(
  margin: Margin,
  layout: Layout,
  strip: Region,
  edit words: [u64],
) -> Size {
  plane = Plane<n>.of(margin, layout, strip)
  width = strip.length(layout.bits)
  in_use = bits_between(0, width - 1)
  var miss_count = 0
  for start in 0..words.size by lane_count {
    first_lane = strip.low[layout.lanes] + start
    lines = plane.lines_from(F64(first_lane))
    (met, missed) = classify(lines, F64(strip.low[layout.bits]), width, margin.tolerance)

    for lane in 0..min(lane_count, words.size - start) {
      var passing = met[lane]
      doubtful = in_use & ~(met[lane] | missed[lane])
      if doubtful != 0 {
        var first = strip.low
        first[layout.lanes] = first_lane + lane
        passing |= margin.exactly_met(first, layout.bits, doubtful)
      }

      words[start + lane] &= passing
      miss_count += width - passing.count_ones()
    }
  }

  miss_count
}

// A margin on one strip, where only two coordinates vary. Its coefficients are indexed by the power
// on the bits axis, and then by the power on the lanes axis, which is at most `lanes_degree`.
data Plane<n> { coefficients: [[F64; max_degree + 1]; n], lanes_degree: Size }

inline fn Plane.of<n>(margin: Margin, layout: Layout, strip: Region) -> Plane<n> {
  var plane = Plane<n> { coefficients: [[0.0; max_degree + 1]; n], lanes_degree: 0 }
  (on_outer, on_inner) = (F64(strip.low[layout.outer]), F64(strip.low[layout.inner]))
  for term in margin.terms {
    var value = term.rounded
    for _ in 0..term.powers[layout.outer] { value *= on_outer }
    for _ in 0..term.powers[layout.inner] { value *= on_inner }
    plane.coefficients[term.powers[layout.bits]][term.powers[layout.lanes]] += value
    plane.lanes_degree = max(plane.lanes_degree, term.powers[layout.lanes])
  }

  plane
}

// Returns each lane's polynomial along the bits axis, with the constant term first.
inline fn Plane.lines_from<n>(self, first_lane: F64) -> [Floats; n] {
  var lines = [[0.0; lane_count]; n], on_lanes = lane_offsets
  for lane in 0..lane_count { on_lanes[lane] += first_lane }
  for lanes_power in reverse 0..@lanes_degree + 1 {
    for power in 0..n {
      coefficient = @coefficients[power][lanes_power]
      for lane in 0..lane_count {
        lines[power][lane] = lines[power][lane].mul_add(on_lanes[lane], coefficient)
      }
    }
  }

  lines
}

// Evaluates each lane's line at `width` coordinates from `first` on, by Horner's rule. Returns the
// bits where the margin is surely met, and those where it's surely missed.
inline fn classify<n>(
  lines: [Floats; n],
  first: F64,
  width: Size,
  tolerance: F64,
) -> (Words, Words) {
  var met = [u64(0); lane_count], missed = [u64(0); lane_count], coordinate = first, bit: u64 = 1
  for _ in 0..width {
    var values = lines[n - 1]
    for power in reverse 0..n - 1 {
      for lane in 0..lane_count {
        values[lane] = values[lane].mul_add(coordinate, lines[power][lane])
      }
    }

    for lane in 0..lane_count {
      met[lane] = if values[lane] >= tolerance { met[lane] | bit } else { met[lane] }
      missed[lane] = if values[lane] < -tolerance { missed[lane] | bit } else { missed[lane] }
    }

    coordinate += 1.0
    bit = bit <<% 1
  }

  (met, missed)
}
