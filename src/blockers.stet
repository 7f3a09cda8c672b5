// Says which limits stop each side of the range.
import ./grid { Point, Region }
import ./margin { Margin }
import ./plan { Limit, Plan }
import ./range { Side, is_just_beyond }
import ./region_check { first_miss }
import ./sweep { sweep }

// A limit that `count` points of a region miss, of which `example` is one. The search finds the
// example, so the rule here checks the sweep's count against it.
pub data Miss { limit: Limit, count: Size, example: Point } where count > 0

// `misses` are those in `layer`, which is the points that the side's next step would add.
pub type Blocker = grid_edge | tests(layer: Region, misses: List<Miss>)

pub fn blocker(plan: Plan, margins: [Margin], range: Region, side: Side) -> Blocker {
  proved require plan.has_margins(margins)
  claim (result is :grid_edge) == every point: Point {
    if is_just_beyond(point, range, side) { not plan.has(point) }
  }

  claim if result is :tests(layer, misses) {
    (every point: Point { layer.has(point) == is_just_beyond(point, range, side) })
      and are_misses_in(misses, plan.limits, layer)
  }

  layer = side.next_layer(range, plan.grid()) else return :grid_edge
  :tests(layer, misses_in(plan, margins, layer))
}

spec fn is_missed_somewhere(limit: Limit, region: Region) -> Bool {
  any point: Point { region.has(point) and not limit.is_met(point) }
}

// True if these are just the limits that some point of the region misses, in the same order, and
// each example is such a point.
pub spec fn are_misses_in(misses: [Miss], limits: [Limit], region: Region) -> Bool {
  identical(
    misses.map(miss => miss.limit),
    limits.filter(limit => is_missed_somewhere(limit, region)),
  )
    and every miss in misses {
      region.has(miss.example) and not miss.limit.is_met(miss.example)
    }
}

pub fn misses_in(plan: Plan, margins: [Margin], region: Region) -> List<Miss> {
  proved require plan.has_margins(margins)
  claim are_misses_in(result, plan.limits, region)

  var misses = List<Miss>()
  for index, limit in plan.limits {
    invariant are_misses_in(misses, plan.limits[..index], region)

    prove every point: Point { margins[index].is_met(point) == limit.is_met(point) }
    prove margins[index].is_met_in(region) == not is_missed_somewhere(limit, region)
    example = first_miss(margins[index], region) else continue
    count = sweep(margins[index..=index], region).failing
    misses.push(Miss { limit, count, example })
  }

  misses
}
