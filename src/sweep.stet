// Counts the points of a region that pass and fail, on all cores.
//
// The region is halved until it's in blocks. On the way, a margin is dropped from any part where
// bounds show its sign, and vector code evaluates the margins that are left in each block.
import parallel
import ./counts { Counts, add_up }
import ./grid { Axis, Point, Region, axis_count }
import ./layout { Layout, word_bits }
import ./lines
import ./margin { Margin }
import ./strips
import ./tile { tile_width }

// A large region is shared among the cores in about this many jobs.
const job_count = 512

// The rule here is checked for each block, and again for the whole region.
data Survey { region: Region, counts: Counts }
  where add_up(counts.passing, counts.failing, counts.misses, region.point_count())

// `lines` is much faster, but only takes margins up to cubics.
type Kernel = lines | strips

// Says how a region is cut up. A block is at most `longest` on each axis, and cuts come at
// multiples of `units`, so that vectors are full.
data Blocks { kernel: Kernel, layout: Layout, longest: Point, units: Point }

fn Blocks.of(margins: [Margin], region: Region) -> Blocks {
  layout = Layout.of(region)
  if lines.can_count(margins, layout) {
    Blocks {
      kernel: :lines,
      layout,
      longest: layout.by_axis(2 * tile_width, 2 * tile_width, 4 * tile_width, lines.max_length),
      units: layout.by_axis(tile_width, tile_width, tile_width, 1),
    }
  } else {
    Blocks {
      kernel: :strips,
      layout,
      longest: layout.by_axis(4, 4, 4 * strips.lane_count, 4 * word_bits),
      units: layout.by_axis(1, 1, strips.lane_count, word_bits),
    }
  }
}

// Returns none if the region is small enough to be a block.
fn Blocks.halves(self, region: Region) -> (Region, Region)? {
  var worst: Axis = 0
  for axis in 1..axis_count {
    if region.length(axis) * @longest[worst] > region.length(worst) * @longest[axis] {
      worst = axis
    }
  }

  if region.length(worst) > @longest[worst] { region.halves(worst, @units[worst]) } else { none }
}

fn Blocks.add_jobs(self, region: Region, max_points: Size, edit jobs: List<Region>) {
  if region.point_count() > max_points and @halves(region) is some((early, late)) {
    @add_jobs(early, max_points, edit jobs)
    @add_jobs(late, max_points, edit jobs)
  } else {
    jobs.push(region)
  }
}

// Counts one block with vector code. Its misses are in the order of `open`.
fn Blocks.count(self, margins: [Margin], open: [Size], region: Region) -> Counts {
  layout = @layout.for_part(region)
  counts = match @kernel {
    :lines => lines.count(margins, open, layout)
    :strips => strips.count(margins, open, layout)
  }

  Survey { region, counts }.counts
}

// A point passes if each of the margins is zero or more there.
pub fn sweep(margins: [Margin], region: Region) -> Counts {
  sweep_in_blocks(margins, region, Blocks.of(margins, region))
}

fn sweep_in_blocks(margins: [Margin], region: Region, blocks: Blocks) -> Counts {
  var jobs = List<Region>()
  blocks.add_jobs(region, region.point_count() / job_count, edit jobs)

  every_margin = List<Size>.filled_by(margins.size, index => index)
  parts = parallel.map(jobs, job => {
    var counts = Counts.none_yet(margins.size)
    count_part(margins, every_margin, job, blocks, edit counts)
    counts
  })

  var counts = Counts.none_yet(margins.size)
  for part in parts { counts.add(part) }
  Survey { region, counts }.counts
}

// Adds a part's points to the counts, going only by the margins whose indexes are in `open`.
fn count_part(margins: [Margin], open: [Size], part: Region, blocks: Blocks, edit counts: Counts) {
  var unsure = List<Size>(), all_fail = false
  for index in open {
    match margins[index].expansion.estimate(part) {
      :met => {}
      :missed => {
        counts.misses[index] += part.point_count()
        all_fail = true
      }
      :unsure(..) => unsure.push(index)
    }
  }

  passing_before = counts.passing
  if unsure.is_empty() {
    counts.passing += part.point_count()
  } else if blocks.halves(part) is some((early, late)) {
    count_part(margins, unsure, early, blocks, edit counts)
    count_part(margins, unsure, late, blocks, edit counts)
  } else {
    block = blocks.count(margins, unsure, part)
    counts.passing += block.passing
    counts.failing += block.failing
    for position, index in unsure { counts.misses[index] += block.misses[position] }
  }

  if all_fail {
    counts.failing += counts.passing - passing_before
    counts.passing = passing_before
  }
}
