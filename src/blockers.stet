// Says which limits stop each side of the range.
import ./fraction { Fraction }
import ./grid { Point, Region }
import ./margin { Margin }
import ./plan { Limit, Plan }
import ./range { Side, is_just_beyond }
import ./region_check { first_miss }
import ./sweep { sweep }

// A limit that `count` points of a region miss, of which `example` is one. `prediction` is the
// formula's value there. The example is found without the sweep, so the rule here checks the
// sweep's count against it.
pub data Miss { limit: Limit, count: Size, example: Point, prediction: Fraction } where count > 0

// `misses` are those in `layer`, which is the points that the side's next step would add.
pub type Blocker = grid_edge | tests(layer: Region, misses: List<Miss>)

pub spec fn is_blocker_of(found: Blocker, plan: Plan, range: Region, side: Side) -> Bool {
  leaves_grid = every point: Point {
    if is_just_beyond(point, range, side) { not plan.has(point) }
  }

  match found {
    :grid_edge => leaves_grid
    :tests(layer, misses) => not leaves_grid
      and (every point: Point { layer.has(point) == is_just_beyond(point, range, side) })
      and are_misses_in(misses, plan.limits, layer)
  }
}

pub fn blocker(plan: Plan, margins: [Margin], range: Region, side: Side) -> Blocker {
  proved require plan.has_margins(margins)
  claim is_blocker_of(result, plan, range, side)

  layer = side.next_layer(range, plan.grid()) else return :grid_edge
  :tests(layer, misses_in(plan, margins, layer))
}

spec fn is_missed_somewhere(limit: Limit, region: Region) -> Bool {
  any point: Point { region.has(point) and not limit.is_met(point) }
}

// True if these are just the limits that some point of the region misses, in the same order, and
// each example is such a point, with its exact prediction.
pub spec fn are_misses_in(misses: [Miss], limits: [Limit], region: Region) -> Bool {
  identical(
    misses.map(miss => miss.limit),
    limits.filter(limit => is_missed_somewhere(limit, region)),
  )
    and every miss in misses {
      region.has(miss.example)
        and not miss.limit.is_met(miss.example)
        and miss.prediction.value().is_same(miss.limit.test.formula.value(miss.example))
    }
}

pub fn misses_in(plan: Plan, margins: [Margin], region: Region) -> List<Miss> {
  proved require plan.has_margins(margins)
  claim are_misses_in(result, plan.limits, region)

  var misses = List<Miss>()
  for index, limit in plan.limits {
    invariant are_misses_in(misses, plan.limits[..index], region)

    prove every point: Point { margins[index].is_met(point) == limit.is_met(point) }
    prove margins[index].is_met_in(region) == not is_missed_somewhere(limit, region)
    example = first_miss(margins[index], region) else continue
    count = sweep(margins[index..=index], region).failing
    misses.push(Miss { limit, count, example, prediction: limit.test.formula.at(example) })
  }

  misses
}
