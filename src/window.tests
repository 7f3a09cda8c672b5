import ./helpers { any_point_in, any_region, map_without, points_of }

type FailureCount = Int where 0 <= it <= 12

fn box_of(low: Point, high: Point) -> Region { Region { low, high } }

// Returns the box one step larger on a side, or none if that leaves the grid.
fn widened(box: Region, axis: Axis, step: Int, grid: Region) -> Region? {
  var low = box.low, high = box.high
  if step < 0 { low[axis] -= 1 } else { high[axis] += 1 }
  if grid.has(low) and grid.has(high) { box_of(low, high) } else { none }
}

test "the box holds no failure, and every step outward meets one or leaves the grid" (
  count: FailureCount,
) {
  grid = any_region()
  failures = List.filled_by(count, _ => any_point_in(grid))
  preferred = any_point_in(grid)
  box = grow(map_without(grid, failures), preferred) else {
    expect failures.has(preferred)
    return
  }

  expect box.has(preferred) and grid.covers(box)
  expect not failures.any(point => box.has(point))
  for axis in 0..axis_count {
    for step in [-1, 1] {
      if widened(box, axis, step, grid) is some(wider) {
        expect failures.any(point => wider.has(point))
      }
    }
  }
}

// The largest drift in any one setting that it takes to get from one point to the other.
fn drift(from: Point, to: Point, grid: Region) -> F64 {
  var largest = 0.0
  for axis in 0..axis_count {
    span = grid.high[axis] - grid.low[axis]
    if span > 0 {
      largest = max(largest, F64((to[axis] - from[axis]).abs()) / F64(span))
    }
  }

  largest
}

test "the box allows every drift that's smaller than the one to the nearest failure" (
  count: FailureCount,
) {
  grid = any_region()
  failures = List.filled_by(count, _ => any_point_in(grid))
  preferred = any_point_in(grid)
  box = grow(map_without(grid, failures), preferred) else return
  nearest = failures.map(point => drift(preferred, point, grid)).min() else F64.infinity()
  for point in points_of(grid) {
    if drift(preferred, point, grid) < nearest { expect box.has(point) }
  }
}

test "with no failures, the box is the whole grid" {
  grid = box_of([0, 0, 0, 0], each([0, 0, 0, 0], [2, 70, 0, 5]))
  expect grow(map_without(grid, []), grid.high) == grid
}

test "a fine step doesn't cost a setting its room" {
  // The failure is 10% of the span away on the fine axis, and 30% on the coarse one.
  grid = box_of([0, 0, 0, 0], [100, 10, 0, 0])
  expect grow(map_without(grid, [[60, 8, 0, 0]]), [50, 5, 0, 0])
    == box_of([0, 0, 0, 0], [100, 7, 0, 0])
}

test "of two sides that tie, the earlier setting moves first" {
  grid = box_of([0, 0, 0, 0], [4, 4, 0, 0])
  expect grow(map_without(grid, [[3, 3, 0, 0]]), [2, 2, 0, 0]) == box_of([0, 0, 0, 0], [4, 2, 0, 0])
}
