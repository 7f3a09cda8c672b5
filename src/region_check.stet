// Looks for points of a region that miss a margin. That usually takes only a few estimates, however
// large the region is.
import parallel
import ./grid { Axis, Point, Region, axis_count }
import ./layout { Layout, word_bits }
import ./margin { Margin }
import ./scan { is_met_at_each_point }

// Estimates get nowhere along a ridge that touches the limit, so a part this small is scanned.
const max_scanned_points = 256

// The parts that are left are shared among the cores once they'd take this many multiplications to
// estimate, which is some 200 parts for a cubic.
const work_to_share = 32_768
const min_parts_to_share = 8

pub fn are_met_throughout(margins: [Margin], region: Region) -> Bool {
  claim result == every margin in margins { margin.is_met_in(region) }

  for margin in margins {
    if not is_met_throughout(margin, region) { return false }
  }

  true
}

pub fn is_met_throughout(margin: Margin, region: Region) -> Bool {
  claim result == margin.is_met_in(region)

  // The largest parts go first, so that those that are shared are alike.
  var parts: List<Region> = [region], done: Size = 0
  enough = max(work_to_share / margin.expansion.cost(), min_parts_to_share)
  while parts.size - done < enough {
    invariant done <= parts.size
      and margin.is_met_in(region) == is_met_in_each(margin, parts[done..])

    if done == parts.size { return true }
    part = parts[done]
    if not narrow(margin, part, edit parts) { return false }
    done += 1
  }

  parallel.map(parts[done..], part => is_met_depth_first(margin, part)).all(is_met => is_met)
}

spec fn is_met_in_each(margin: Margin, parts: [Region]) -> Bool {
  every part in parts { margin.is_met_in(part) }
}

fn is_met_depth_first(margin: Margin, region: Region) -> Bool {
  claim result == margin.is_met_in(region)

  var parts: List<Region> = [region]
  loop {
    invariant margin.is_met_in(region) == is_met_in_each(margin, parts)

    part = parts.pop() else return true
    if not narrow(margin, part, edit parts) { return false }
  }
}

// Returns false if it finds a miss. Otherwise it adds the parts that are still in doubt.
fn narrow(margin: Margin, region: Region, edit parts: List<Region>) -> Bool {
  claim (old parts).is_prefix_of(parts)
  claim margin.is_met_in(region) == (result and is_met_in_each(margin, parts[old parts.size..]))

  match margin.expansion.estimate(region) {
    :met => {}
    :missed => return false
    :unsure(lowest_part, steepest) => if lowest_part != region {
      parts.push(lowest_part)
    } else if is_small(region) {
      return is_met_at_each_point(margin.fixed, region)
    } else {
      axis = if region.length(steepest) > 1 { steepest } else { region.longest_axis() }
      (early, late) = region.halves(axis, 1)
      parts.extend([late, early])
    }
  }

  true
}

fn is_small(region: Region) -> Bool {
  region.point_count() <= max_scanned_points and region.length(region.longest_axis()) <= word_bits
}

// Returns the first point that misses the margin, in the order of the region's strips.
pub fn first_miss(margin: Margin, region: Region) -> Point? {
  claim (result is none) == margin.is_met_in(region)
  claim if result is some(point) { region.has(point) and not margin.is_met(point) }

  if is_met_throughout(margin, region) { return none }

  Layout { outer, inner, lanes, bits, .. } = Layout.of(region)
  plane = first_slice_with_miss(margin, first_slice_with_miss(margin, region, outer, 1), inner, 1)
  strip = first_slice_with_miss(margin, plane, bits, word_bits)
  word = first_slice_with_miss(margin, strip, lanes, 1)
  first_slice_with_miss(margin, word, bits, 1).low
}

// The region is cut along `axis` into slices that are `width` thick.
fn first_slice_with_miss(margin: Margin, region: Region, axis: Axis, width: Size) -> Region {
  proved require not margin.is_met_in(region)
  claim region.covers(result) and result.length(axis) <= width and not margin.is_met_in(result)

  var rest = region
  while rest.length(axis) > width {
    invariant region.covers(rest) and not margin.is_met_in(rest)

    (early, late) = rest.halves(axis, width)
    rest = if is_met_throughout(margin, early) { late } else { early }
  }

  rest
}
