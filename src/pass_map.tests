import ./helpers { any_point_in, any_region, map_without, points_of }

type Few = Int where 0 <= it <= 6

test "the strips hold each point once" (_seed: u8) {
  region = any_region()
  layout = Layout.of(region)
  var points = List<Point>()
  for index in 0..layout.strip_count() { points.append(points_of(layout.strip(index))) }
  expect points.size == region.point_count()
  expect Set.of(points) == Set.of(points_of(region))
}

test "a map says which points pass" (failure_count: Few) {
  region = any_region()
  failures = List.filled_by(failure_count, _ => any_point_in(region))
  map = map_without(region, failures)
  for point in points_of(region) { expect map.is_passing(point) == not failures.has(point) }
  expect not map.is_passing([region.high[0] + 1, region.low[1], region.low[2], region.low[3]])
}

test "a failure is found just when the part has one" (failure_count: Few) {
  region = any_region()
  failures = List.filled_by(failure_count, _ => any_point_in(region))
  low = any_point_in(region)
  part = Region { low, high: any_point_in(Region { low, high: region.high }) }
  match map_without(region, failures).find_failure(part) {
    some(point) => expect part.has(point) and failures.has(point)
    none => expect not failures.any(point => part.has(point))
  }
}

test "a failure is found at either end of a word, and not from beside it" {
  at = each(1, 63, 64, 127, 128)
  map = map_without(Region { low: [0, 0, 0, 0], high: [0, 129, 0, 0] }, [[0, at, 0, 0]])
  expect map.find_failure(map.layout.region) == [0, at, 0, 0]
  expect map.find_failure(Region { low: [0, 0, 0, 0], high: [0, at - 1, 0, 0] }) is none
  expect map.find_failure(Region { low: [0, at + 1, 0, 0], high: [0, 129, 0, 0] }) is none
}
