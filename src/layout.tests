import ./helpers { any_region, points_of }

test "the strips hold each point once" (_seed: u8) {
  region = any_region()
  layout = Layout.of(region)
  var points = List<Point>()
  for index in 0..layout.strip_count() { points.append(points_of(layout.strip(index))) }
  expect points.size == region.point_count()
  expect Set.of(points) == Set.of(points_of(region))
}
