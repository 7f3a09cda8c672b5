// Grows the operating window: a box of passing points around the preferred one.
import ./grid { Axis, Point, Region, axis_count }
import ./pass_map { PassMap }

pub type Direction = down | up

pub data Side { axis: Axis, direction: Direction }

pub const all_sides: List<Side> = [
  Side { axis: 0, direction: :down },
  Side { axis: 0, direction: :up },
  Side { axis: 1, direction: :down },
  Side { axis: 1, direction: :up },
  Side { axis: 2, direction: :down },
  Side { axis: 2, direction: :up },
  Side { axis: 3, direction: :down },
  Side { axis: 3, direction: :up },
]

// Returns the coordinate of the box's last points on this side.
pub fn Side.edge(self, box: Region) -> Int {
  match @direction {
    :down => box.low[@axis]
    :up => box.high[@axis]
  }
}

fn Side.next_coordinate(self, box: Region) -> Int {
  match @direction {
    :down => box.low[@axis] - 1
    :up => box.high[@axis] + 1
  }
}

// Returns the points that the box would gain by a step on this side, or none if they're off the
// grid.
pub fn Side.next_layer(self, box: Region, grid: Region) -> Region? {
  require grid.covers(box)

  if @edge(box) == @edge(grid) { return none }

  var low = box.low, high = box.high
  low[@axis] = @next_coordinate(box)
  high[@axis] = @next_coordinate(box)
  Region { low, high }
}

fn Side.moved_out(self, box: Region) -> Region {
  var low = box.low, high = box.high
  match @direction {
    :down => low[@axis] -= 1
    :up => high[@axis] += 1
  }

  Region { low, high }
}

// Returns a distance on an axis as a share of the grid's span there, so that settings with
// different units and steps can be compared. On a grid of the allowed size, rounding can't reorder
// two shares.
fn share_of_span(steps: Int, axis: Axis, grid: Region) -> F64 {
  F64(steps.abs()) / F64(max(grid.length(axis) - 1, 1))
}

// True if `point` is one step outside the box on this side, and within it on the other axes.
spec fn is_just_beyond(point: Point, box: Region, side: Side) -> Bool {
  every axis in 0..axis_count {
    if axis != side.axis {
      box.low[axis] <= point[axis] <= box.high[axis]
    } else if side.direction is :down {
      point[axis] == box.low[axis] - 1
    } else {
      point[axis] == box.high[axis] + 1
    }
  }
}

// A point that's off the grid doesn't pass either.
spec fn is_blocked(map: PassMap, box: Region, side: Side) -> Bool {
  any point: Point { is_just_beyond(point, box, side) and not map.passes(point) }
}

proof fn blocked_by(point: Point, map: PassMap, box: Region, side: Side) {
  require is_just_beyond(point, box, side), not map.passes(point)
  claim is_blocked(map, box, side)
}

// Returns the box after one more step on this side, or none if the side is blocked.
fn step_out(map: PassMap, box: Region, side: Side) -> Region? {
  proved require map.layout.region.covers(box) and map.passes_throughout(box)
  claim if result is some(wider) {
    wider.covers(box) and map.layout.region.covers(wider) and map.passes_throughout(wider)
  }

  claim if result is none { is_blocked(map, box, side) }

  layer = side.next_layer(box, map.layout.region) else {
    proof blocked_by(box.low.with_item_at(side.axis, side.next_coordinate(box)), map, box, side)
    return none
  }

  if map.find_failure(layer) is some(point) {
    proof blocked_by(point, map, box, side)
    return none
  }

  side.moved_out(box)
}

// Returns none if the preferred point fails.
//
// Each step goes to the side that it would leave nearest to the preferred point, so no side takes
// room that a tighter one could have had.
pub fn grow(map: PassMap, preferred: Point) -> Region? {
  claim (result is none) == not map.passes(preferred)
  claim if result is some(box) { box.has(preferred) and map.layout.region.covers(box) }
  claim if result is some(box) { map.passes_throughout(box) }
  claim if result is some(box) {
    every side: Side { is_blocked(map, box, side) }
  }

  if not map.is_passing(preferred) { return none }

  grid = map.layout.region
  var box = Region { low: preferred, high: preferred }, open_sides = all_sides
  loop {
    // A blocked side stays blocked by the same point, since the box only takes in points that pass.
    invariant every side: Side { open_sides.has(side) or is_blocked(map, box, side) }

    side = open_sides.min_by(each_side => {
      share_of_span(
        each_side.next_coordinate(box) - preferred[each_side.axis],
        each_side.axis,
        grid,
      )
    }) else return box

    if step_out(map, box, side) is some(wider) {
      box = wider
    } else {
      open_sides.retain(other => other != side)
    }
  }
}
