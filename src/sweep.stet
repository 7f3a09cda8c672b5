// Counts the points of a region that pass and fail, on all cores.
//
// The region is halved until it's in blocks. On the way, a margin is dropped from any part where
// bounds show its sign, and vector code evaluates the margins that are left in each block.
part proofs/sweep

import parallel
import ./counts { Counts, add_up }
import ./grid { Axis, Point, Region, axis_count }
import ./layout { Layout, word_bits }
import ./lines
import ./margin { Margin, all_indexes }
import ./strips
import ./tile { tile_width }

// A large region is shared among the cores in about this many jobs.
const job_count = 512

// The rule here is checked for each block, and again for the whole region.
data Survey { region: Region, counts: Counts }
  where add_up(counts.passing, counts.failing, counts.misses, region.point_count())

// `lines` is much faster, but only takes margins up to cubics.
type Kernel = lines | strips

// Says how a region is cut up. A block is at most `longest` on each axis, and cuts come at
// multiples of `units`, so that vectors are full.
data Blocks { kernel: Kernel, layout: Layout, longest: Point, units: Point }

fn Blocks.of(margins: [Margin], region: Region) -> Blocks {
  claim result.layout.region == region

  layout = Layout.of(region)
  if lines.can_count(margins, layout) {
    Blocks {
      kernel: :lines,
      layout,
      longest: layout.by_axis(2 * tile_width, 2 * tile_width, 4 * tile_width, lines.max_length),
      units: layout.by_axis(tile_width, tile_width, tile_width, 1),
    }
  } else {
    Blocks {
      kernel: :strips,
      layout,
      longest: layout.by_axis(4, 4, 4 * strips.lane_count, 4 * word_bits),
      units: layout.by_axis(1, 1, strips.lane_count, word_bits),
    }
  }
}

// Returns none if the region is small enough to be a block.
fn Blocks.halves(self, region: Region) -> (Region, Region)? {
  claim if result is some((early, late)) { is_made_of(region, [early, late]) }

  var worst: Axis = 0
  for axis in 1..axis_count {
    if region.length(axis) * @longest[worst] > region.length(worst) * @longest[axis] {
      worst = axis
    }
  }

  if region.length(worst) <= @longest[worst] { return none }

  (early, late) = region.halves(worst, @units[worst])
  proof halves_make_it(region, worst, late.low[worst])
  (early, late)
}

fn Blocks.add_jobs(self, region: Region, max_points: Size, edit jobs: List<Region>) {
  claim (old jobs).is_prefix_of(jobs) and is_made_of(region, jobs[old jobs.size..])

  if region.point_count() > max_points and @halves(region) is some((early, late)) {
    @add_jobs(early, max_points, edit jobs)
    spec middle = jobs
    @add_jobs(late, max_points, edit jobs)
    prove jobs[old jobs.size..] == middle[old jobs.size..] + jobs[middle.size..]
  } else {
    jobs.push(region)
  }
}

// Counts one block with vector code. Its misses are in the order of `open`.
fn Blocks.count(self, margins: [Margin], open: [Size], region: Region) -> Counts {
  claim result.passing + result.failing == volume(region)

  layout = @layout.for_part(region)
  counts = match @kernel {
    :lines => lines.count(margins, open, layout)
    :strips => strips.count(margins, open, layout)
  }

  Survey { region, counts }.counts
}

// The claims on the counts' values rest on this, which is tested, and partly checked on every run.
spec fn Blocks.are_counted_right(self, margins: [Margin]) -> Bool {
  every open: List<Size> {
    every block: Region {
      if @layout.region.covers(block) and are_indexes(open, margins.size) {
        if @count(margins, open, block) returns counts { are_right(counts, margins, open, block) }
      }
    }
  }
}

// A point passes if each of the margins is zero or more there.
pub fn sweep(margins: [Margin], region: Region) -> Counts {
  claim result.passing + result.failing == region.point_count()
  claim if Blocks.of(margins, region).are_counted_right(margins) {
    are_right(result, margins, all_indexes(margins), region)
  }

  sweep_in_blocks(margins, region, Blocks.of(margins, region))
}

fn sweep_in_blocks(margins: [Margin], region: Region, blocks: Blocks) -> Counts {
  proved require blocks.layout.region.covers(region)
  claim result.passing + result.failing == region.point_count()
  claim if blocks.are_counted_right(margins) {
    are_right(result, margins, all_indexes(margins), region)
  }

  var jobs = List<Region>()
  blocks.add_jobs(region, region.point_count() / job_count, edit jobs)

  every_margin = all_indexes(margins)
  parts = parallel.map(jobs, job => count_job(margins, every_margin, job, blocks))

  var counts = Counts.none_yet(margins.size)
  for done, part in parts {
    invariant counts.misses.size == margins.size
    invariant counts.passing + counts.failing == jobs[..done].sum(job => volume(job))
    invariant if blocks.are_counted_right(margins) {
      counts.passing == jobs[..done].sum(job => passing_in(margins, every_margin, job))
        and every index in 0..margins.size {
          counts.misses[index]
            == jobs[..done].sum(job => volume(job))
              - jobs[..done].sum(job => passing_in(margins, [index], job))
        }
    }

    counts.add(part)
  }

  Survey { region, counts }.counts
}

fn count_job(margins: [Margin], every_margin: [Size], job: Region, blocks: Blocks) -> Counts {
  require every_margin.size == margins.size
  claim result.misses.size == margins.size and result.passing + result.failing == volume(job)
  claim if blocks.are_counted_right(margins)
      and blocks.layout.region.covers(job)
      and every at, index in every_margin { at == index } {
    are_right(result, margins, every_margin, job)
  }

  var counts = Counts.none_yet(margins.size)
  count_part(margins, every_margin, job, blocks, edit counts)
  counts
}

// Adds a part's points to the counts, going only by the margins whose indexes are in `open`.
fn count_part(margins: [Margin], open: [Size], part: Region, blocks: Blocks, edit counts: Counts) {
  spec is_sound = blocks.are_counted_right(margins)
    and blocks.layout.region.covers(part)
    and are_indexes(open, margins.size)
  claim counts.misses.size == old counts.misses.size
  claim counts.passing + counts.failing == old counts.passing + old counts.failing + volume(part)
  claim if is_sound { is_added(counts, old counts, margins, open, part) }

  (unsure, all_fail) = settle_by_bounds(margins, open, part, edit counts.misses)
  passing_before = counts.passing
  if unsure.is_empty() {
    counts.passing += part.point_count()
  } else if blocks.halves(part) is some((early, late)) {
    count_part(margins, unsure, early, blocks, edit counts)
    count_part(margins, unsure, late, blocks, edit counts)
  } else {
    count_block(margins, unsure, part, blocks, edit counts)
  }

  proof {
    Question { margins, open }.counts_alike(Question { margins, open: unsure }, part)
    Question { margins, open }.counts_all_or_none(part)
    Question { margins, open: unsure }.counts_all_or_none(part)
  }

  if all_fail {
    counts.failing += counts.passing - passing_before
    counts.passing = passing_before
  }
}

// Adds the misses of each margin whose sign is the same all over the part. Returns the indexes of
// the others, and whether any was missed.
inline fn settle_by_bounds(
  margins: [Margin],
  open: [Size],
  part: Region,
  edit misses: [Int],
) -> (List<Size>, Bool) {
  claim if are_indexes(open, margins.size) {
    is_settled(result.0, result.1, misses, old misses, margins, open, part)
  }

  var unsure = List<Size>(), all_fail = false
  for done, index in open {
    invariant if are_indexes(open, margins.size) {
      is_settled(unsure, all_fail, misses, old misses, margins, open[..done], part)
    }

    proof Question { margins, open: [index] }.counts_all_or_none(part)
    match margins[index].expansion.estimate(part) {
      :met => {}
      :missed => {
        misses[index] += part.point_count()
        all_fail = true
      }
      :unsure(..) => unsure.push(index)
    }
  }

  (unsure, all_fail)
}

inline fn count_block(
  margins: [Margin],
  open: [Size],
  block: Region,
  blocks: Blocks,
  edit counts: Counts,
) {
  spec is_sound = blocks.are_counted_right(margins)
    and blocks.layout.region.covers(block)
    and are_indexes(open, margins.size)
  claim counts.misses.size == old counts.misses.size
  claim counts.passing + counts.failing == old counts.passing + old counts.failing + volume(block)
  claim if is_sound { is_added(counts, old counts, margins, open, block) }

  found = blocks.count(margins, open, block)
  for position, index in open {
    invariant if is_sound {
      are_misses_added(counts.misses, old counts.misses, margins, open[..position], block)
    }

    counts.misses[index] += found.misses[position]
  }

  counts.passing += found.passing
  counts.failing += found.failing
}
