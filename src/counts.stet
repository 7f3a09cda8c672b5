// What a sweep finds. `misses` has the number of points that miss each margin, and a point can miss
// several.
pub data Counts { passing: Size = 0, failing: Size = 0, misses: List<Int> }

pub fn Counts.none_yet(margin_count: Size) -> Counts {
  Counts { misses: List.filled(margin_count, 0) }
}

pub fn Counts.add(edit self, other: Counts) {
  require other.misses.size == @misses.size
  claim @passing == old @passing + other.passing and @failing == old @failing + other.failing
  claim @misses.size == other.misses.size
  claim every index, count in other.misses { @misses[index] == (old @misses)[index] + count }

  @passing += other.passing
  @failing += other.failing
  for index, count in other.misses { @misses[index] += count }
}

// True if these could be the counts of that many points. Each kernel adds up the passing points,
// the failing ones and each margin's misses separately, so this can notice a slip in any of them.
pub fn add_up(passing: Int, failing: Int, misses: [Int], point_count: Size) -> Bool {
  passing >= 0
    and passing + failing == point_count
    and misses.all(count => 0 <= count <= failing)
    and failing <= misses.sum()
}

test add_up {
  6, 4, [4], 10        => true
  6, 4, [3, 2], 10     => true
  10, 0, [], 10        => true
  6, 5, [5], 10        => false
  6, 4, [3], 10        => false
  6, 4, [5, 1], 10     => false
  6, 4, [4, -1, 1], 10 => false
  -1, 11, [11], 10     => false
}
