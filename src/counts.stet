// What a sweep finds. `misses` has the number of points that miss each margin, and a point can miss
// several.
pub data Counts { passing: Size = 0, failing: Size = 0, misses: List<Size> }

pub fn Counts.none_yet(margin_count: Size) -> Counts {
  Counts { misses: List.filled(margin_count, 0) }
}

pub fn Counts.add(edit self, other: Counts) {
  @passing += other.passing
  @failing += other.failing
  for index, count in other.misses { @misses[index] += count }
}
