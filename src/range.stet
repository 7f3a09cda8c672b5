// Grows the operating range: a region of passing points around the preferred one and its drift.
import ./drift { is_within_drift, set_points_in, stays_in }
import ./grid { Axis, Point, Region, axis_count }
import ./margin { Margin }
import ./plan { Plan }
import ./region_check { are_met_throughout }

pub type Direction = down | up

pub data Side { axis: Axis, direction: Direction }

pub const all_sides: List<Side> = [
  Side { axis: 0, direction: :down },
  Side { axis: 0, direction: :up },
  Side { axis: 1, direction: :down },
  Side { axis: 1, direction: :up },
  Side { axis: 2, direction: :down },
  Side { axis: 2, direction: :up },
  Side { axis: 3, direction: :down },
  Side { axis: 3, direction: :up },
]

// Returns the coordinate of the range's last points on this side.
pub fn Side.edge(self, range: Region) -> Int {
  match @direction {
    :down => range.low[@axis]
    :up => range.high[@axis]
  }
}

fn Side.steps_between(self, inner: Region, outer: Region) -> Int {
  match @direction {
    :down => inner.low[@axis] - outer.low[@axis]
    :up => outer.high[@axis] - inner.high[@axis]
  }
}

// Returns the points that the range would gain by some steps on this side.
fn Side.gain(self, range: Region, steps: Int) -> Region {
  match @direction {
    :down => range.slice(@axis, range.low[@axis] - steps, range.low[@axis] - 1)
    :up => range.slice(@axis, range.high[@axis] + 1, range.high[@axis] + steps)
  }
}

// Returns the points that the range would gain by a step on this side, or none if they're off the
// grid.
pub fn Side.next_layer(self, range: Region, grid: Region) -> Region? {
  require grid.covers(range)
  claim every point: Point {
    (result is some(layer) and layer.has(point))
      == (is_just_beyond(point, range, self) and grid.has(point))
  }

  claim if result is some(layer) {
    every point: Point { layer.has(point) == is_just_beyond(point, range, self) }
  }

  if @edge(range) == @edge(grid) { none } else { @gain(range, 1) }
}

// True if drift from the preferred point leaves the grid on this side.
pub fn Side.is_overrun(self, plan: Plan) -> Bool {
  claim if result { not plan.is_safe(plan.preferred()) }

  setting = plan.settings[@axis]
  spec move = if @direction is :down { -setting.drift_steps } else { setting.drift_steps }
  spec furthest: Point = plan.preferred().with_item_at(@axis, setting.preferred_step + move)
  prove is_within_drift(furthest, plan.preferred(), plan.drift())
  match @direction {
    :down => setting.preferred_step - setting.drift_steps < 0
    :up => setting.preferred_step + setting.drift_steps > setting.steps
  }
}

fn Side.moved_out(self, range: Region, steps: Int) -> Region {
  match @direction {
    :down => range.slice(@axis, range.low[@axis] - steps, range.high[@axis])
    :up => range.slice(@axis, range.low[@axis], range.high[@axis] + steps)
  }
}

// Returns a distance on an axis as a share of the grid's span there, so that settings with
// different units and steps can be compared. On a grid of the allowed size, rounding can't reorder
// two shares.
fn share_of_span(steps: Int, axis: Axis, grid: Region) -> F64 { F64(steps) / F64(grid.span(axis)) }

// True if `point` is one step outside the range on this side, and within it on the other axes.
pub spec fn is_just_beyond(point: Point, range: Region, side: Side) -> Bool {
  every axis in 0..axis_count {
    if axis != side.axis {
      range.low[axis] <= point[axis] <= range.high[axis]
    } else if side.direction is :down {
      point[axis] == range.low[axis] - 1
    } else {
      point[axis] == range.high[axis] + 1
    }
  }
}

pub spec fn Side.corner_beyond(self, range: Region) -> Point {
  range.low.with_item_at(
    @axis,
    if @direction is :down { range.low[@axis] - 1 } else { range.high[@axis] + 1 },
  )
}

data Study { margins: [Margin], grid: Region }

// A point that's off the grid doesn't pass.
spec fn Study.passes(self, point: Point) -> Bool {
  @grid.has(point) and every margin in @margins { margin.is_met(point) }
}

spec fn Study.passes_throughout(self, part: Region) -> Bool {
  every point: Point {
    if part.has(point) { @passes(point) }
  }
}

spec fn Study.is_blocked(self, range: Region, side: Side) -> Bool {
  any point: Point { is_just_beyond(point, range, side) and not @passes(point) }
}

proof fn Study.blocked_by(self, point: Point, range: Region, side: Side) {
  require is_just_beyond(point, range, side), not @passes(point)
  claim @is_blocked(range, side)
}

// Returns the range after some more steps on this side, or none if one of them is blocked.
fn Study.step_out(self, range: Region, side: Side, steps: Int) -> Region? {
  proved require @grid.covers(range) and steps > 0
  claim if result is some(wider) { wider.covers(range) and @grid.covers(wider) }
  claim if result is some(wider) and @passes_throughout(range) { @passes_throughout(wider) }

  claim if result is none and steps == 1 { @is_blocked(range, side) }

  if steps > side.steps_between(range, @grid) {
    proof if steps == 1 { @blocked_by(side.corner_beyond(range), range, side) }
    return none
  }

  if are_met_throughout(@margins, side.gain(range, steps)) {
    side.moved_out(range, steps)
  } else {
    none
  }
}

// Moves all the sides out to one share of their spans from `start`, or returns none if a step on
// the way is blocked. The share is that of `next`'s next step, plus `stride` steps of the longest
// axis.
fn Study.leap(
  self,
  range: Region,
  start: Region,
  sides: [Side],
  next: Side,
  stride: Size,
) -> Region? {
  proved require @grid.covers(range)
  claim if result is some(wider) { wider.covers(range) and @grid.covers(wider) }
  claim if result is some(wider) and @passes_throughout(range) { @passes_throughout(wider) }

  if next.edge(range) == next.edge(@grid) { return none }

  longest = @grid.span(@grid.longest_axis())
  reach = stride + scaled(next.steps_between(start, range) + 1, longest, @grid.span(next.axis), :up)
  var wider = range
  for side in sides {
    invariant wider.covers(range) and @grid.covers(wider)

    distance = scaled(reach, @grid.span(side.axis), longest, :down)
    steps = min(distance - side.steps_between(start, wider), side.steps_between(wider, @grid))
    if steps > 0 { wider = try @step_out(wider, side, steps) }
  }

  wider
}

fn scaled(steps: Int, to_span: Size, from_span: Size, rounding: Round) -> Int {
  steps.mul_div(to_span, from_span, rounding) else panic("a distance is near the grid's size")
}

// The spec's rules for the operating range, in the plan's own words.
pub spec fn is_operating_range(range: Region, plan: Plan) -> Bool {
  range.has(plan.preferred())
    and (every point: Point {
      if is_within_drift(point, plan.preferred(), plan.drift()) { range.has(point) }
    })
    and (every point: Point {
      if range.has(point) { plan.passes(point) }
    })
    and every side: Side {
      any point: Point {
        is_just_beyond(point, range, side) and not plan.passes(point)
      }
    }
}

pub fn operating_range(plan: Plan, margins: [Margin]) -> Region? {
  proved require plan.has_margins(margins)
  claim (result is none) == not plan.is_safe(plan.preferred())
  claim if result is some(range) { is_operating_range(range, plan) }

  if all_sides.any(side => side.is_overrun(plan)) { return none }

  study = Study { margins, grid: plan.grid() }
  prove every point: Point { study.passes(point) == plan.passes(point) }
  study.grow(plan.reach())
}

// Returns the range less the drift on each side.
pub fn safe_set_points(plan: Plan, range: Region) -> Region {
  proved require is_operating_range(range, plan)
  claim every point: Point { result.has(point) == stays_in(range, point, plan.drift()) }
  claim every point: Point {
    if result.has(point) { plan.is_safe(point) }
  }

  claim every axis in 0..axis_count {
    result.low[axis] == range.low[axis] + plan.drift()[axis]
      and result.high[axis] == range.high[axis] - plan.drift()[axis]
  }

  set_points_in(range, plan.drift()) else never
}

// Each step goes to the side that it would leave nearest to `start`, so no side takes room that a
// tighter one could have had. That fixes the order of the steps until a side is blocked, so they're
// tried in leaps, which grow while they succeed and shrink when they don't.
fn Study.grow(self, start: Region) -> Region? {
  require @grid.covers(start)
  claim if result is some(range) { range.covers(start) and @grid.covers(range) }
  claim (result is none) == not @passes_throughout(start)
  claim if result is some(range) { @passes_throughout(range) }
  claim if result is some(range) {
    every side: Side { @is_blocked(range, side) }
  }

  if not are_met_throughout(@margins, start) { return none }

  var range = start, open_sides = all_sides, stride: Size = 0
  loop {
    invariant @passes_throughout(range)

    // A blocked side stays blocked by the same point, since the range only takes in points that
    // pass.
    invariant every side: Side { open_sides.has(side) or @is_blocked(range, side) }

    side = open_sides.min_by(each_side => {
      share_of_span(each_side.steps_between(start, range) + 1, each_side.axis, @grid)
    }) else return range

    outcome = if stride == 0 {
      @step_out(range, side, 1)
    } else {
      @leap(range, start, open_sides, side, stride)
    }

    if outcome is some(wider) {
      (range, stride) = (wider, 2 * stride + 1)
    } else if stride > 0 {
      stride /= 4
    } else {
      open_sides.retain(other => other != side)
    }
  }
}
