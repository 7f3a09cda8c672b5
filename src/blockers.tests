import ./plan_file

const two_walls = """
  setting a from 0 to 9 step 1 prefer 0
  setting b from 0 to 9 step 1 prefer 0
  setting c from 0 to 0 step 1 prefer 0
  setting d from 0 to 0 step 1 prefer 0
  test sum formula a + b uncertainty 1 min -5 max 8
  test wall formula a uncertainty 0 max 4
  """

fn blocker_of(axis: grid.Axis, direction: range.Direction) -> Blocker {
  range = Region { low: [0, 0, 0, 0], high: [4, 3, 0, 0] }
  plan = plan_file.parse(two_walls)
  blocker(plan, plan.margins(), range, Side { axis, direction })
}

fn summary(found: Blocker) -> List<Text> {
  :tests(layer, misses) = found else return []
  misses.map(miss => {
    "{miss.limit.test.name} {miss.limit.bound} {miss.count}/{layer.point_count()} {miss.example}"
  })
}

test "a side names each limit that its next layer misses, and no other" {
  expect summary(blocker_of(0, :up)) == ["sum max 1/4 [5, 3, 0, 0]", "wall max 4/4 [5, 0, 0, 0]"]
  expect summary(blocker_of(1, :up)) == ["sum max 1/5 [4, 4, 0, 0]"]
}

test "a side at the end of its axis is blocked by the grid" {
  expect blocker_of(each(0, 1, 2), :down) is :grid_edge
  expect blocker_of(2, :up) is :grid_edge
}
