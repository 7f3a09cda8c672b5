import sim
import ./helpers {
  any_part_of, any_plain_margin, any_point_in, any_region, margins_without, points_of,
  polynomial_of,
}

type FailureCount = Int where 0 <= it <= 12

fn box_of(low: Point, high: Point) -> Region { Region { low, high } }

fn grow(margins: [Margin], grid: Region, preferred: Point) -> Region? {
  Study { margins, grid }.grow(box_of(preferred, preferred))
}

// Grows a box on a grid where all points pass but these.
fn grow_without(grid: Region, failures: [Point], preferred: Point) -> Region? {
  grow(margins_without(grid, failures), grid, preferred)
}

// The plain version takes one step at a time, and looks at each point that the step adds.
fn plain_grow(grid: Region, start: Region, passes: fn(Point) -> Bool) -> Region? {
  if not points_of(start).all(passes) { return none }

  var box = start, open_sides = all_sides
  loop {
    side = open_sides.min_by(each_side => {
      steps = (each_side.edge(box) - each_side.edge(start)).abs() + 1
      F64(steps) / F64(max(grid.length(each_side.axis) - 1, 1))
    }) else return box

    if side.next_layer(box, grid) is some(layer) and points_of(layer).all(passes) {
      box = side.moved_out(box, 1)
    } else {
      open_sides.retain(other => other != side)
    }
  }
}

test "leaps give the box that single steps do, among lone failures" (count: FailureCount) {
  grid = any_region()
  failures = List.filled_by(count, _ => any_point_in(grid))
  preferred = any_point_in(grid)
  expect grow_without(grid, failures, preferred)
    == plain_grow(grid, box_of(preferred, preferred), point => not failures.has(point))
}

test "leaps give the box that single steps do, between curved limits" (_seed: u8) {
  grid = any_region()
  preferred = any_point_in(grid)
  plain = List.filled_by(6, _ => any_plain_margin(grid)).filter(margin => margin.is_met(preferred))
  margins = plain.map(margin => Margin.new(margin.polynomial(), grid))
  expect grow(margins, grid, preferred) == plain_grow(
    grid,
    box_of(preferred, preferred),
    point => plain.all(margin => margin.is_met(point)),
  )
}

test "leaps give the box that single steps do, from the drift's edge" (count: FailureCount) {
  grid = any_region()
  start = any_part_of(grid)
  may_fail_inside = Sim.below(4) == 0
  failures = List
    .filled_by(count, _ => any_point_in(grid))
    .filter(point => may_fail_inside or not start.has(point))
  expect Study { margins: margins_without(grid, failures), grid }.grow(start)
    == plain_grow(grid, start, point => not failures.has(point))
}

test "a box can be billions of steps long" {
  grid = box_of([0, 0, 0, 0], [0, 0, 9_999_999_999, 0])
  expect grow([Margin.new(polynomial_of("9000000001 - c"), grid)], grid, [0, 0, 5, 0])
    == box_of([0, 0, 0, 0], [0, 0, 9_000_000_001, 0])
}

// Returns the box one step larger on a side, or none if that leaves the grid.
fn widened(box: Region, axis: Axis, step: Int, grid: Region) -> Region? {
  var low = box.low, high = box.high
  if step < 0 { low[axis] -= 1 } else { high[axis] += 1 }
  if grid.has(low) and grid.has(high) { box_of(low, high) } else { none }
}

test "the box holds no failure, and every step outward meets one or leaves the grid" (
  count: FailureCount,
) {
  grid = any_region()
  failures = List.filled_by(count, _ => any_point_in(grid))
  preferred = any_point_in(grid)
  box = grow_without(grid, failures, preferred) else {
    expect failures.has(preferred)
    return
  }

  expect box.has(preferred) and grid.covers(box)
  expect not failures.any(point => box.has(point))
  for axis in 0..axis_count {
    for step in [-1, 1] {
      if widened(box, axis, step, grid) is some(wider) {
        expect failures.any(point => wider.has(point))
      }
    }
  }
}

// The largest drift in any one setting that it takes to get from one point to the other.
fn drift(from: Point, to: Point, grid: Region) -> F64 {
  var largest = 0.0
  for axis in 0..axis_count {
    span = grid.high[axis] - grid.low[axis]
    if span > 0 {
      largest = max(largest, F64((to[axis] - from[axis]).abs()) / F64(span))
    }
  }

  largest
}

test "the box allows every drift that's smaller than the one to the nearest failure" (
  count: FailureCount,
) {
  grid = any_region()
  failures = List.filled_by(count, _ => any_point_in(grid))
  preferred = any_point_in(grid)
  box = grow_without(grid, failures, preferred) else return
  nearest = failures.map(point => drift(preferred, point, grid)).min() else F64.infinity()
  for point in points_of(grid) {
    if drift(preferred, point, grid) < nearest { expect box.has(point) }
  }
}

test "with no failures, the box is the whole grid" {
  grid = box_of([0, 0, 0, 0], each([0, 0, 0, 0], [2, 70, 0, 5]))
  expect grow_without(grid, [], grid.high) == grid
}

test "a fine step doesn't cost a setting its room" {
  // The failure is 10% of the span away on the fine axis, and 30% on the coarse one.
  grid = box_of([0, 0, 0, 0], [100, 10, 0, 0])
  expect grow_without(grid, [[60, 8, 0, 0]], [50, 5, 0, 0]) == box_of([0, 0, 0, 0], [100, 7, 0, 0])
}

test "of two sides that tie, the earlier setting moves first" {
  grid = box_of([0, 0, 0, 0], [4, 4, 0, 0])
  expect grow_without(grid, [[3, 3, 0, 0]], [2, 2, 0, 0]) == box_of([0, 0, 0, 0], [4, 2, 0, 0])
}
