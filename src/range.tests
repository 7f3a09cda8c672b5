import sim
import ./helpers {
  any_part_of, any_plain_margin, any_point_in, any_region, margins_without, points_of,
  polynomial_of,
}

type FailureCount = Int where 0 <= it <= 12

fn region_of(low: Point, high: Point) -> Region { Region { low, high } }

fn grow(margins: [Margin], grid: Region, preferred: Point) -> Region? {
  Study { margins, grid }.grow(region_of(preferred, preferred))
}

// Grows a range on a grid where all points pass but these.
fn grow_without(grid: Region, failures: [Point], preferred: Point) -> Region? {
  grow(margins_without(grid, failures), grid, preferred)
}

// The plain version takes one step at a time, and looks at each point that the step adds.
fn plain_grow(grid: Region, start: Region, passes: fn(Point) -> Bool) -> Region? {
  if not points_of(start).all(passes) { return none }

  var range = start, open_sides = all_sides
  loop {
    side = open_sides.min_by(each_side => {
      steps = (each_side.edge(range) - each_side.edge(start)).abs() + 1
      F64(steps) / F64(max(grid.length(each_side.axis) - 1, 1))
    }) else return range

    if side.next_layer(range, grid) is some(layer) and points_of(layer).all(passes) {
      range = side.moved_out(range, 1)
    } else {
      open_sides.retain(other => other != side)
    }
  }
}

test "leaps give the range that single steps do, among lone failures" (count: FailureCount) {
  grid = any_region()
  failures = List.filled_by(count, _ => any_point_in(grid))
  preferred = any_point_in(grid)
  expect grow_without(grid, failures, preferred)
    == plain_grow(grid, region_of(preferred, preferred), point => not failures.has(point))
}

test "leaps give the range that single steps do, between curved limits" (_seed: u8) {
  grid = any_region()
  preferred = any_point_in(grid)
  plain = List.filled_by(6, _ => any_plain_margin(grid)).filter(margin => margin.is_met(preferred))
  margins = plain.map(margin => Margin.new(margin.polynomial(), grid))
  expect grow(margins, grid, preferred) == plain_grow(
    grid,
    region_of(preferred, preferred),
    point => plain.all(margin => margin.is_met(point)),
  )
}

test "leaps give the range that single steps do, from the drift's edge" (count: FailureCount) {
  grid = any_region()
  start = any_part_of(grid)
  may_fail_inside = Sim.below(4) == 0
  failures = List
    .filled_by(count, _ => any_point_in(grid))
    .filter(point => may_fail_inside or not start.has(point))
  expect Study { margins: margins_without(grid, failures), grid }.grow(start)
    == plain_grow(grid, start, point => not failures.has(point))
}

test "a range can be billions of steps long" {
  grid = region_of([0, 0, 0, 0], [0, 0, 9_999_999_999, 0])
  expect grow([Margin.new(polynomial_of("9000000001 - c"), grid)], grid, [0, 0, 5, 0])
    == region_of([0, 0, 0, 0], [0, 0, 9_000_000_001, 0])
}

// Returns the range one step larger on a side, or none if that leaves the grid.
fn one_step_wider(range: Region, axis: Axis, step: Int, grid: Region) -> Region? {
  var low = range.low, high = range.high
  if step < 0 { low[axis] -= 1 } else { high[axis] += 1 }
  if grid.has(low) and grid.has(high) { region_of(low, high) } else { none }
}

test "the range holds no failure, and every step outward meets one or leaves the grid" (
  count: FailureCount,
) {
  grid = any_region()
  failures = List.filled_by(count, _ => any_point_in(grid))
  preferred = any_point_in(grid)
  range = grow_without(grid, failures, preferred) else {
    expect failures.has(preferred)
    return
  }

  expect range.has(preferred) and grid.covers(range)
  expect not failures.any(point => range.has(point))
  for axis in 0..axis_count {
    for step in [-1, 1] {
      if one_step_wider(range, axis, step, grid) is some(wider) {
        expect failures.any(point => wider.has(point))
      }
    }
  }
}

// The largest share of its span that any one setting moves, from one point to the other.
fn largest_move(from: Point, to: Point, grid: Region) -> F64 {
  var largest = 0.0
  for axis in 0..axis_count {
    span = grid.high[axis] - grid.low[axis]
    if span > 0 {
      largest = max(largest, F64((to[axis] - from[axis]).abs()) / F64(span))
    }
  }

  largest
}

test "the range allows every move that's smaller than the one to the nearest failure" (
  count: FailureCount,
) {
  grid = any_region()
  failures = List.filled_by(count, _ => any_point_in(grid))
  preferred = any_point_in(grid)
  range = grow_without(grid, failures, preferred) else return
  nearest = failures.map(point => largest_move(preferred, point, grid)).min() else F64.infinity()
  for point in points_of(grid) {
    if largest_move(preferred, point, grid) < nearest { expect range.has(point) }
  }
}

test "with no failures, the range is the whole grid" {
  grid = region_of([0, 0, 0, 0], each([0, 0, 0, 0], [2, 70, 0, 5]))
  expect grow_without(grid, [], grid.high) == grid
}

test "a fine step doesn't cost a setting its room" {
  // The failure is 10% of the span away on the fine axis, and 30% on the coarse one.
  grid = region_of([0, 0, 0, 0], [100, 10, 0, 0])
  expect grow_without(grid, [[60, 8, 0, 0]], [50, 5, 0, 0])
    == region_of([0, 0, 0, 0], [100, 7, 0, 0])
}

test "of two sides that tie, the earlier setting moves first" {
  grid = region_of([0, 0, 0, 0], [4, 4, 0, 0])
  expect grow_without(grid, [[3, 3, 0, 0]], [2, 2, 0, 0]) == region_of([0, 0, 0, 0], [4, 2, 0, 0])
}
