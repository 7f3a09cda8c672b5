// Finds the safe set point that's nearest to the preferred one.
//
// The set points are cut into parts, and the part that may hold the nearest one is always looked at
// next. It's dropped if none of it can be safe, and is otherwise halved. So the first single point
// that turns out to be safe is the answer.
//
// Some 30 million set points can lie along a limit. Parts are dropped while they're still large by
// bounding each margin with a plane, a ceiling, which can be weighed against the others and against
// the distance.
part proofs/nearest

import ./drift { core_of, is_within_drift, set_points_in, stays_in, widened }
import ./grid { Axis, Point, Region, axis_count }
import ./lattice { Lattice, all_points }
import ./margin { Margin, all_indexes }
import ./panel { can_key_in, panel_points }
import ./plan { Plan }
import ./plane { Plane }
import ./probe { is_probe, probes_for }
import ./ratio { Ratio, shares_add, shares_compare }
import ./region_check { are_met_throughout, is_met_throughout }
import ./ruler { Ruler, is_allowed_by }

// True if no safe set point is nearer, and none that's as near is lower.
pub spec fn is_nearest_safe_point(point: Point, plan: Plan) -> Bool {
  plan.is_safe(point) and every other: Point {
    if plan.is_safe(other) { is_as_good(point, other, plan) }
  }
}

// The same, of the set points that the panel takes.
pub spec fn is_nearest_on_panel(point: Point, plan: Plan) -> Bool {
  plan.is_safe(point) and can_key_in(point, plan) and every other: Point {
    if plan.is_safe(other) and can_key_in(other, plan) { is_as_good(point, other, plan) }
  }
}

spec fn is_as_good(point: Point, other: Point, plan: Plan) -> Bool {
  plan.distance(point).is_at_most(plan.distance(other))
    and if plan.distance(other).is_at_most(plan.distance(point)) { not is_lower(other, point) }
}

// Goes by the first setting, then the second, and so on.
spec fn is_lower(point: Point, other: Point) -> Bool {
  if point[0] != other[0] { return point[0] < other[0] }
  if point[1] != other[1] { return point[1] < other[1] }
  if point[2] != other[2] { return point[2] < other[2] }
  point[3] < other[3]
}

pub fn nearest_safe_point(plan: Plan, margins: [Margin]) -> Point? {
  proved require plan.has_margins(margins)
  claim (result is none) == every point: Point { not plan.is_safe(point) }
  claim if result is some(point) { is_nearest_safe_point(point, plan) }

  nearest_on(all_points, plan, margins)
}

pub fn nearest_on_panel(plan: Plan, margins: [Margin], nearest_of_all: Point) -> Point? {
  proved require plan.has_margins(margins) and is_nearest_safe_point(nearest_of_all, plan)
  claim (result is none)
    == every point: Point { not (plan.is_safe(point) and can_key_in(point, plan)) }

  claim if result is some(point) { is_nearest_on_panel(point, plan) }

  prove every point: Point {
    if plan.is_safe(point) { plan.has(point) }
  }

  lattice = try panel_points(plan)
  if lattice.has(nearest_of_all) { nearest_of_all } else { nearest_on(lattice, plan, margins) }
}

// Only the set point has to be on the lattice. Its drift reaches the points between.
fn nearest_on(lattice: Lattice, plan: Plan, margins: [Margin]) -> Point? {
  proved require plan.has_margins(margins)
  claim if result is some(point) { lattice.has(point) and plan.is_safe(point) }
  claim every other: Point {
    if lattice.has(other) and plan.is_safe(other) {
      result is some(point) and is_as_good(point, other, plan)
    }
  }

  (grid, drift) = (plan.grid(), plan.drift())
  tight = margins.map(margin => margin.tightened(grid))
  prove plan.has_margins(tight)
  search = Search { margins: tight, drift, lattice, ruler: Ruler.new(plan.preferred(), grid) }
  prove every point: Point {
    (lattice.has(point) and plan.is_safe(point))
      == (stays_in(grid, point, drift) and search.is_safe(point))
  }

  nearest = try search.nearest_in(try set_points_in(grid, drift))
  prove every other: Point {
    plan.distance(nearest).is_at_most(plan.distance(other))
        == (search.ruler.measure(nearest) <= search.ruler.measure(other))
      and plan.distance(other).is_at_most(plan.distance(nearest))
        == (search.ruler.measure(other) <= search.ruler.measure(nearest))
  } by {
    measures_compare_as_planned(search.ruler, plan, nearest, other)
    measures_compare_as_planned(search.ruler, plan, other, nearest)
  }

  nearest
}

data Search { margins: [Margin], drift: Point, lattice: Lattice, ruler: Ruler }

// No safe set point in the region is nearer than `least_distance`. `doubts` has the indexes of the
// margins that its drift may miss.
data Part { region: Region, least_distance: Int, doubts: List<Size> }

// Ties go to the lowest first setting, then the lowest second, and so on.
fn comes_before(part: Part, other: Part) -> Bool {
  (a, b) = (part.region.low, other.region.low)
  (part.least_distance, a[0], a[1], a[2], a[3]) < (other.least_distance, b[0], b[1], b[2], b[3])
}

fn Search.nearest_in(self, set_points: Region) -> Point? {
  claim if result is none { @has_no_safe_point(set_points) }
  claim if result is some(point) { set_points.has(point) and @is_safe(point) }
  claim every other: Point {
    if result is some(point) and set_points.has(other) and @is_safe(other) {
      not @is_nearer(other, point)
    }
  }

  var parts = Heap<Part>()
  parts.push(try @part_for(set_points, [], all_indexes(@margins)), comes_before)
  loop {
    invariant is_heap(parts.items(), comes_before) and @are_parts_of(parts.items(), set_points)

    part = try parts.pop(comes_before)
    if part.region.low != part.region.high {
      push_all(edit parts, @split(part))
    } else if are_met_throughout(@margins, widened(part.region, @drift)) {
      return part.region.low
    }
  }
}

fn push_all(edit heap: Heap<Part>, parts: [Part]) {
  proved require is_heap(heap.items(), comes_before)
  claim is_heap(heap.items(), comes_before)
  claim is_permutation(heap.items(), old heap.items() + parts)

  for done, part in parts {
    invariant is_permutation(heap.items(), old heap.items() + parts[..done])

    heap.push(part, comes_before)
  }
}

fn Search.part_for(self, region: Region, ceilings: [Plane], doubts: [Size]) -> Part? {
  proved require @are_ceilings(ceilings, region)
  claim if result is some(part) {
    @are_parts_of([part], region)
  } else {
    @has_no_safe_point(region)
  }

  inner = try @lattice.trimmed(region)
  least = try @ruler.least_distance(inner, ceilings)
  Part { region: inner, least_distance: @ruler.rounded_up(least, inner, @lattice), doubts }
}

// Cuts the part in two, and returns the halves that may have a safe set point.
fn Search.split(self, part: Part) -> List<Part> {
  claim @are_parts_of(result, part.region)

  (region, reach) = (part.region, widened(part.region, @drift))
  doubts = part.doubts.filter(index => @margins[index].expansion.estimate(reach) is not :met)
  outlook = @outlook(region, doubts) else return []
  if @share_a_failure(region, doubts) { return [] }

  (early, late) = @cut(region, outlook)
  var halves = List<Part>()
  if @part_for(early, outlook.ceilings, doubts) is some(half) { halves.push(half) }
  if @part_for(late, outlook.ceilings, doubts) is some(half) { halves.push(half) }
  halves
}

// Cuts the region in two where that should tell the most.
fn Search.cut(self, region: Region, outlook: Outlook) -> (Region, Region) {
  // A region looks nearer than it is while it spans a preferred value that's off the lattice.
  for axis, preferred in @ruler.origin {
    (low, high) = (region.low[axis], region.high[axis])
    if low < preferred < high and not @lattice.marks[axis].has(preferred) {
      return (region.slice(axis, low, preferred), region.slice(axis, preferred + 1, high))
    }
  }

  has_slope = outlook.swings.any(swing => swing > 0)
  axis = if has_slope { region.steepest_axis(outlook.swings) } else { widest_axis(region, @ruler) }
  region.halves(axis, 1)
}

// Returns the axis along which it's furthest across the region. That needn't have the most steps,
// since one step of a setting with three levels is half its span.
fn widest_axis(region: Region, ruler: Ruler) -> Axis {
  var widths = [i128(0); axis_count]
  for axis in 0..axis_count {
    widths[axis] = ruler.weights[axis] * (region.length(axis) - 1)
  }

  region.steepest_axis(widths)
}

// Returns a point to stand for the region. That's its middle, but on the widest axis, whose ends
// may have little in common, it's as near as it can be. What's there decides the region's distance.
fn sample_of(region: Region, ruler: Ruler) -> Point {
  var sample = region.middle()
  widest = widest_axis(region, ruler)
  sample[widest] = ruler.nearest_in(region)[widest]
  sample
}

// Each ceiling is zero or more at every safe set point of a region. `swings` says how much their
// margins vary along each axis.
data Outlook { ceilings: List<Plane> = [], swings: [i128; axis_count] = [0; axis_count] }

// Each margin's swings are scaled to add up to this, so that all have an equal say.
const swing_total = 1 << 20

// Returns none if the probes show that no set point of the region is safe.
fn Search.outlook(self, region: Region, doubts: [Size]) -> Outlook? {
  claim if result is some(outlook) { @are_ceilings(outlook.ceilings, region) }
  claim if result is none { @has_no_safe_point(region) }

  sample = sample_of(region, @ruler)
  var outlook = Outlook {}
  for index in doubts {
    invariant @are_ceilings(outlook.ceilings, region)

    expansion = @margins[index].expansion
    for probe in probes_for(expansion, region, sample, @drift) {
      shape = expansion.shape_on(probe)
      if shape.floor() >= 0 { continue }

      on_probe = shape.ceiling(probe)
      ceiling = Plane { ..on_probe, origin: region.low }
      proof @ceiling_carries_over(index, on_probe, probe, ceiling, region)
      if ceiling.highest_in(region) < 0 { return none }
      if outlook.ceilings.any(other => ceiling.excludes(other, region)) { return none }

      outlook.ceilings.push(ceiling)
      total = shape.swings.sum() + 1
      for axis, swing in shape.swings { outlook.swings[axis] += swing * swing_total / total }
    }
  }

  outlook
}

// True if one failing point is within drift of all the region's set points. This finds a small
// patch of failures that the probes would miss.
fn Search.share_a_failure(self, region: Region, doubts: [Size]) -> Bool {
  claim if result { @has_no_safe_point(region) }

  core = core_of(region, @drift) else return false
  for index in doubts {
    if not is_met_throughout(@margins[index], core) { return true }
  }

  false
}
