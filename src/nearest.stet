// Finds the safe set point that's nearest to the preferred one.
//
// The set points are cut into parts, and the part that may hold the nearest one is always looked at
// next. It's dropped if none of it can be safe, and is otherwise halved. So the first single point
// that turns out to be safe is the answer.
import ./drift { core_of, set_points_in }
import ./grid { Point, Region }
import ./margin { Margin }
import ./plan { Plan }
import ./ruler { Ruler }
import ./search { is_met_throughout }

pub fn nearest_safe_point(plan: Plan, margins: [Margin]) -> Point? {
  proved require plan.has_margins(margins)

  search = Search { margins, drift: plan.drift(), ruler: Ruler.new(plan.preferred(), plan.grid()) }
  search.nearest_in(try set_points_in(plan.grid(), plan.drift()))
}

data Search { margins: [Margin], drift: Point, ruler: Ruler }

// No safe set point in the region is nearer than `least_distance`.
data Part { region: Region, least_distance: Int }

// Ties go to the lowest first setting, then the lowest second, and so on.
fn comes_before(part: Part, other: Part) -> Bool {
  (a, b) = (part.region.low, other.region.low)
  (part.least_distance, a[0], a[1], a[2], a[3]) < (other.least_distance, b[0], b[1], b[2], b[3])
}

fn Search.nearest_in(self, set_points: Region) -> Point? {
  var parts = Heap<Part>()
  parts.push(@part_for(set_points), comes_before)
  loop {
    region = (try parts.pop(comes_before)).region
    if @is_ruled_out(region) { continue }
    if region.low == region.high { return region.low }

    (early, late) = region.halves(region.longest_axis(), 1)
    for half in [early, late] { parts.push(@part_for(half), comes_before) }
  }
}

fn Search.part_for(self, region: Region) -> Part {
  Part { region, least_distance: @ruler.distance(@ruler.nearest_in(region)) }
}

// True if one failing point is within drift of every set point in the region.
fn Search.is_ruled_out(self, region: Region) -> Bool {
  core = core_of(region, @drift) else return false
  @margins.any(margin => not is_met_throughout(margin, core))
}
