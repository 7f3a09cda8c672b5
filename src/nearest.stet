// Finds the safe set point that's nearest to the preferred one.
//
// The set points are cut into parts, and the part that may hold the nearest one is always looked at
// next. It's dropped if none of it can be safe, and is otherwise halved. So the first single point
// that turns out to be safe is the answer.
//
// Some 30 million set points can lie along a limit. Parts are dropped while they're still large by
// bounding each margin with a plane, a ceiling, which can be weighed against the others and against
// the distance.
import ./drift { core_of, set_points_in, widened }
import ./grid { Point, Region, axis_count }
import ./margin { Margin }
import ./plan { Plan }
import ./plane { Plane }
import ./probe { probes_for }
import ./ruler { Ruler }
import ./search { is_met_throughout }

pub fn nearest_safe_point(plan: Plan, margins: [Margin]) -> Point? {
  proved require plan.has_margins(margins)

  search = Search { margins, drift: plan.drift(), ruler: Ruler.new(plan.preferred(), plan.grid()) }
  search.nearest_in(try set_points_in(plan.grid(), plan.drift()))
}

data Search { margins: [Margin], drift: Point, ruler: Ruler }

// No safe set point in the region is nearer than `least_distance`. `doubts` has the indexes of the
// margins that its drift may miss.
data Part { region: Region, least_distance: Int, doubts: List<Size> }

// Ties go to the lowest first setting, then the lowest second, and so on.
fn comes_before(part: Part, other: Part) -> Bool {
  (a, b) = (part.region.low, other.region.low)
  (part.least_distance, a[0], a[1], a[2], a[3]) < (other.least_distance, b[0], b[1], b[2], b[3])
}

fn Search.nearest_in(self, set_points: Region) -> Point? {
  var parts = Heap<Part>()
  doubts = List<Size>.filled_by(@margins.size, index => index)
  parts.push(try @part_for(set_points, [], doubts), comes_before)
  loop {
    part = try parts.pop(comes_before)
    if part.region.low != part.region.high {
      for half in @split(part) { parts.push(half, comes_before) }
    } else if @all_are_met(widened(part.region, @drift)) {
      return part.region.low
    }
  }
}

fn Search.all_are_met(self, region: Region) -> Bool {
  for margin in @margins {
    if not is_met_throughout(margin, region) { return false }
  }

  true
}

fn Search.part_for(self, region: Region, ceilings: [Plane], doubts: [Size]) -> Part? {
  Part { region, least_distance: try @ruler.least_distance(region, ceilings), doubts }
}

// Returns those halves of the part that may have a safe set point.
fn Search.split(self, part: Part) -> List<Part> {
  (region, reach) = (part.region, widened(part.region, @drift))
  doubts = part.doubts.filter(index => @margins[index].expansion.estimate(reach) is not :met)
  outlook = @outlook(region, doubts) else return []
  if @share_a_failure(region, doubts) { return [] }

  (early, late) = region.halves(region.steepest_axis(outlook.swings), 1)
  [early, late].filter_map(half => @part_for(half, outlook.ceilings, doubts))
}

// Each ceiling is zero or more at every safe set point of a region. `swings` says how much their
// margins vary along each axis.
data Outlook { ceilings: List<Plane> = [], swings: [i128; axis_count] = [0; axis_count] }

// Each margin's swings are scaled to add up to this, so that all have an equal say.
const swing_total = 1 << 20

// Returns none if the probes show that no set point of the region is safe.
fn Search.outlook(self, region: Region, doubts: [Size]) -> Outlook? {
  var outlook = Outlook {}
  for index in doubts {
    expansion = @margins[index].expansion
    for probe in probes_for(expansion, region, @drift) {
      shape = expansion.shape_on(probe)
      if shape.floor() >= 0 { continue }

      ceiling = Plane { ..shape.ceiling(probe), origin: region.low }
      if ceiling.highest_in(region) < 0 { return none }
      if outlook.ceilings.any(other => ceiling.excludes(other, region)) { return none }

      outlook.ceilings.push(ceiling)
      total = shape.swings.sum() + 1
      for axis, swing in shape.swings { outlook.swings[axis] += swing * swing_total / total }
    }
  }

  outlook
}

// True if one failing point is within drift of all the region's set points. This finds a small
// patch of failures that the probes would miss.
fn Search.share_a_failure(self, region: Region, doubts: [Size]) -> Bool {
  core = core_of(region, @drift) else return false
  for index in doubts {
    if not is_met_throughout(@margins[index], core) { return true }
  }

  false
}
