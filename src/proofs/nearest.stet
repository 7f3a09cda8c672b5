// Why the first safe point that the search comes to is the nearest.
part of nearest

// This leaves out the grid, which the search's set points keep to anyway. A set point that's off
// the lattice doesn't count.
spec fn Search.is_safe(self, set_point: Point) -> Bool {
  @lattice.has(set_point) and every point: Point {
    if is_within_drift(point, set_point, @drift) {
      every margin in @margins { margin.is_met(point) }
    }
  }
}

spec fn Search.has_no_safe_point(self, region: Region) -> Bool {
  every point: Point {
    if region.has(point) { not @is_safe(point) }
  }
}

spec fn Search.is_nearer(self, point: Point, other: Point) -> Bool {
  @ruler.measure(point) < @ruler.measure(other)
    or (@ruler.measure(point) == @ruler.measure(other) and is_lower(point, other))
}

spec fn Search.are_ceilings(self, ceilings: [Plane], region: Region) -> Bool {
  every point: Point {
    if region.has(point) and @is_safe(point) { is_allowed_by(ceilings, point) }
  }
}

// True if each safe point of the region is in a part that doesn't overstate its distance. A part of
// one point doesn't understate it either.
spec fn Search.are_parts_of(self, parts: [Part], region: Region) -> Bool {
  (every part in parts {
    region.covers(part.region)
      and @lattice.has(part.region.low)
      and if part.region.low == part.region.high {
        part.least_distance >= @ruler.measure(part.region.low)
      }
  })
    and every point: Point {
      if region.has(point) and @is_safe(point) {
        any part in parts {
          part.region.has(point) and part.least_distance <= @ruler.measure(point)
        }
      }
    }
}

// Returns the coordinate of a set point's place in the probe.
spec fn probed(probe: Region, region: Region, point: Point, axis: Int) -> Int {
  require 0 <= axis < axis_count

  probe.low[axis]
    + if probe.low[axis] == probe.high[axis] { 0 } else { point[axis] - region.low[axis] }
}

proof fn Search.ceiling_carries_over(
  self,
  index: Int,
  on_probe: Plane,
  probe: Region,
  ceiling: Plane,
  region: Region,
) {
  require 0 <= index < @margins.size, is_probe(probe, region, @drift)
  require on_probe.origin == probe.low, ceiling.origin == region.low
  require on_probe.height == ceiling.height, on_probe.slopes == ceiling.slopes
  require every axis in 0..axis_count {
    if probe.low[axis] == probe.high[axis] { on_probe.slopes[axis] == 0 }
  }

  require every point: Point {
    if probe.has(point) and @margins[index].is_met(point) { on_probe.at(point) >= 0 }
  }

  claim every point: Point {
    if region.has(point) and @is_safe(point) { ceiling.at(point) >= 0 }
  } by {
    reached: Point = [
      probed(probe, region, point, 0),
      probed(probe, region, point, 1),
      probed(probe, region, point, 2),
      probed(probe, region, point, 3),
    ]
    prove probe.has(reached) and is_within_drift(reached, point, @drift)
    prove on_probe.at(reached) == ceiling.at(point)
  }
}

spec fn span_of(plan: Plan, axis: Int) -> Int {
  require 0 <= axis < axis_count

  max(plan.settings[axis].steps, 1)
}

// True if a setting's whole span measures the same on each axis, from the preferred point.
spec fn is_ruler_for(ruler: Ruler, plan: Plan) -> Bool {
  every axis in 0..axis_count {
    ruler.origin[axis] == plan.settings[axis].preferred_step
      and ruler.weights[axis] * span_of(plan, axis) == ruler.weights[0] * span_of(plan, 0)
  }
}

proof fn measure_is_distance(ruler: Ruler, plan: Plan, point: Point) {
  require is_ruler_for(ruler, plan)

  spec whole = ruler.weights[0] * span_of(plan, 0)
  claim plan.distance(point).top * whole == ruler.measure(point) * plan.distance(point).bottom

  prove every axis in 0..axis_count {
    plan.move(point, axis).top * whole == ruler.move(point, axis) * plan.move(point, axis).bottom
  }

  (a, b, c, d) =
    (plan.move(point, 0), plan.move(point, 1), plan.move(point, 2), plan.move(point, 3))
  (e, f, g, h) =
    (ruler.move(point, 0), ruler.move(point, 1), ruler.move(point, 2), ruler.move(point, 3))

  // The four moves are added one at a time.
  shares_add(a, e, b, f, whole)
  shares_add(a.plus(b), e + f, c, g, whole)
  shares_add(a.plus(b).plus(c), e + f + g, d, h, whole)
}

proof fn measures_compare_as_planned(ruler: Ruler, plan: Plan, point: Point, other: Point) {
  require is_ruler_for(ruler, plan)
  claim plan.distance(point).is_at_most(plan.distance(other))
    == (ruler.measure(point) <= ruler.measure(other))

  // Both measures are the same multiple of their distances.
  measure_is_distance(ruler, plan, point)
  measure_is_distance(ruler, plan, other)
  shares_compare(
    plan.distance(point),
    ruler.measure(point),
    plan.distance(other),
    ruler.measure(other),
    ruler.weights[0] * span_of(plan, 0),
  )
}
