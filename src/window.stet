// Grows the operating window: a box of passing points around the preferred one.
import ./grid { Axis, Point, Region, axis_count }
import ./pass_map { PassMap }

pub type Direction = down | up

pub data Side { axis: Axis, direction: Direction }

pub const all_sides: List<Side> = [
  Side { axis: 0, direction: :down },
  Side { axis: 0, direction: :up },
  Side { axis: 1, direction: :down },
  Side { axis: 1, direction: :up },
  Side { axis: 2, direction: :down },
  Side { axis: 2, direction: :up },
  Side { axis: 3, direction: :down },
  Side { axis: 3, direction: :up },
]

// Returns the coordinate of the box's last points on this side.
pub fn Side.edge(self, box: Region) -> Int {
  match @direction {
    :down => box.low[@axis]
    :up => box.high[@axis]
  }
}

fn Side.next_coordinate(self, box: Region) -> Int {
  match @direction {
    :down => box.low[@axis] - 1
    :up => box.high[@axis] + 1
  }
}

// Returns the points that the box would gain by a step on this side, or none if they're off the
// grid.
pub fn Side.next_layer(self, box: Region, grid: Region) -> Region? {
  require grid.covers(box)

  if @edge(box) == @edge(grid) { return none }

  var low = box.low, high = box.high
  low[@axis] = @next_coordinate(box)
  high[@axis] = @next_coordinate(box)
  Region { low, high }
}

fn Side.moved_out(self, box: Region) -> Region {
  var low = box.low, high = box.high
  match @direction {
    :down => low[@axis] -= 1
    :up => high[@axis] += 1
  }

  Region { low, high }
}

// Returns a distance on an axis as a share of the grid's span there, so that settings with
// different units and steps can be compared. On a grid of the allowed size, rounding can't reorder
// two shares.
fn share_of_span(steps: Int, axis: Axis, grid: Region) -> F64 {
  F64(steps.abs()) / F64(max(grid.length(axis) - 1, 1))
}

// Returns none if the preferred point fails.
//
// Each step goes to the side that it would leave nearest to the preferred point, so no side takes
// room that a tighter one could have had. A side that's blocked stays blocked, since its next layer
// only gets wider.
pub fn grow(map: PassMap, preferred: Point) -> Region? {
  if not map.passes(preferred) { return none }

  grid = map.layout.region
  var box = Region { low: preferred, high: preferred }, open_sides = all_sides
  loop {
    side = open_sides.min_by(each_side => {
      share_of_span(
        each_side.next_coordinate(box) - preferred[each_side.axis],
        each_side.axis,
        grid,
      )
    }) else return box

    if side.next_layer(box, grid) is some(layer) and map.find_failure(layer) is none {
      box = side.moved_out(box)
    } else {
      open_sides.retain(other => other != side)
    }
  }
}
