// Counts as they'd be made by hand, a point at a time, and why the sweep's parts add up to them.
part of sweep

// Asks about the margins whose indexes are in `open`.
spec data Question { margins: List<Margin>, open: List<Size> }

spec fn Question.is_met(self, point: Point) -> Bool {
  every index in @open {
    if index < @margins.size { @margins[index].is_met(point) }
  }
}

spec fn first_long_axis(region: Region) -> Axis? {
  Region { low, high } = region
  if low[0] < high[0] {
    0
  } else if low[1] < high[1] {
    1
  } else if low[2] < high[2] {
    2
  } else if low[3] < high[3] {
    3
  } else {
    none
  }
}

spec fn before_cut(region: Region, axis: Axis, cut: Int) -> Region {
  require region.low[axis] < cut <= region.high[axis]

  Region { low: region.low, high: region.high.with_item_at(axis, cut - 1) }
}

spec fn from_cut(region: Region, axis: Axis, cut: Int) -> Region {
  require region.low[axis] < cut <= region.high[axis]

  Region { low: region.low.with_item_at(axis, cut), high: region.high }
}

spec fn extent(region: Region) -> Int {
  Region { low, high } = region
  high[0] - low[0] + high[1] - low[1] + high[2] - low[2] + high[3] - low[3]
}

spec fn volume(region: Region) -> Int {
  opaque
  Region { low, high } = region
  (high[0] - low[0] + 1) * (high[1] - low[1] + 1) * (high[2] - low[2] + 1) * (high[3] - low[3] + 1)
}

// The number of the region's points that meet all those margins, counted a layer at a time.
spec fn Question.count(self, region: Region) -> Int {
  opaque

  decreases extent(region)

  axis = first_long_axis(region) else return if @is_met(region.low) { 1 } else { 0 }
  last = region.high[axis]
  @count(before_cut(region, axis, last)) + @count(from_cut(region, axis, last))
}

spec fn passing_in(margins: [Margin], open: [Size], region: Region) -> Int {
  Question { margins, open }.count(region)
}

spec fn misses_in(margins: [Margin], index: Size, region: Region) -> Int {
  volume(region) - passing_in(margins, [index], region)
}

// True if the counts are the ones by hand. The misses are in the order of `open`.
spec fn are_right(counts: Counts, margins: [Margin], open: [Size], region: Region) -> Bool {
  counts.passing == passing_in(margins, open, region)
    and counts.failing == volume(region) - counts.passing
    and counts.misses.size == open.size
    and every position, index in open {
      counts.misses[position] == misses_in(margins, index, region)
    }
}

proof fn Question.count_splits(self, region: Region, axis: Axis, cut: Int) {
  require region.low[axis] < cut <= region.high[axis]
  decreases extent(region)
  claim @count(region)
    == @count(before_cut(region, axis, cut)) + @count(from_cut(region, axis, cut))

  (early, late) = (before_cut(region, axis, cut), from_cut(region, axis, cut))
  if first_long_axis(region) is some(first) {
    last = region.high[first]
    (rest, layer) = (before_cut(region, first, last), from_cut(region, first, last))
    if first < axis {
      @count_splits(rest, axis, cut)
      @count_splits(layer, axis, cut)
      prove before_cut(early, first, last) == before_cut(rest, axis, cut)
        and from_cut(early, first, last) == before_cut(layer, axis, cut)
      prove before_cut(late, first, last) == from_cut(rest, axis, cut)
        and from_cut(late, first, last) == from_cut(layer, axis, cut)
    } else if cut < last {
      @count_splits(rest, axis, cut)
      prove first == axis and first_long_axis(late) == axis
      prove before_cut(rest, axis, cut) == early and from_cut(late, axis, last) == layer
    }
  }
}

proof fn volume_splits(region: Region, axis: Axis, cut: Int) {
  require region.low[axis] < cut <= region.high[axis]
  claim volume(region)
    == volume(before_cut(region, axis, cut)) + volume(from_cut(region, axis, cut))

  cases axis
}

proof fn Question.counts_alike(self, other: Question, region: Region) {
  decreases extent(region)
  claim if every point: Point {
    if region.has(point) { @is_met(point) == other.is_met(point) }
  } {
    @count(region) == other.count(region)
  }

  if first_long_axis(region) is some(axis) {
    @counts_alike(other, before_cut(region, axis, region.high[axis]))
    @counts_alike(other, from_cut(region, axis, region.high[axis]))
  }
}

proof fn Question.counts_all_or_none(self, region: Region) {
  decreases extent(region)
  claim if every point: Point {
    if region.has(point) { @is_met(point) }
  } {
    @count(region) == volume(region)
  }

  claim if every point: Point {
    if region.has(point) { not @is_met(point) }
  } {
    @count(region) == 0
  }

  if first_long_axis(region) is some(axis) {
    volume_splits(region, axis, region.high[axis])
    @counts_all_or_none(before_cut(region, axis, region.high[axis]))
    @counts_all_or_none(from_cut(region, axis, region.high[axis]))
  }
}

// True if the parts have each of the region's points once, as far as any count can tell.
spec fn is_made_of(region: Region, parts: [Region]) -> Bool {
  (every part in parts { region.covers(part) })
    and parts.sum(part => volume(part)) == volume(region)
    and every question: Question {
      parts.sum(part => question.count(part)) == question.count(region)
    }
}

proof fn halves_make_it(region: Region, axis: Axis, cut: Int) {
  require region.low[axis] < cut <= region.high[axis]
  claim is_made_of(region, [before_cut(region, axis, cut), from_cut(region, axis, cut)])

  volume_splits(region, axis, cut)
  prove every question: Question {
    question.count(region)
      == question.count(before_cut(region, axis, cut)) + question.count(from_cut(region, axis, cut))
  } by {
    question.count_splits(region, axis, cut)
  }
}

spec fn are_indexes(open: [Size], count: Int) -> Bool {
  (every index in open { index < count }) and every j in 0..open.size {
    every i in 0..j { open[i] < open[j] }
  }
}

// True if `counts` are the `earlier` ones plus the part's, going by the margins in `open`.
spec fn is_added(
  counts: Counts,
  earlier: Counts,
  margins: [Margin],
  open: [Size],
  part: Region,
) -> Bool {
  counts.passing == earlier.passing + passing_in(margins, open, part)
    and are_misses_added(counts.misses, earlier.misses, margins, open, part)
}

spec fn are_misses_added(
  misses: [Int],
  earlier: [Int],
  margins: [Margin],
  open: [Size],
  part: Region,
) -> Bool {
  misses.size == earlier.size and every index in 0..misses.size {
    misses[index]
      == earlier[index] + if open.has(index) { misses_in(margins, index, part) } else { 0 }
  }
}

// True if what's left of the margins in `open` is those in `unsure`, and the others are counted.
spec fn is_settled(
  unsure: [Size],
  all_fail: Bool,
  misses: [Int],
  earlier: [Int],
  margins: [Margin],
  open: [Size],
  part: Region,
) -> Bool {
  are_indexes(unsure, margins.size)
    and (every index in unsure { open.has(index) })
    and (every point: Point {
      if part.has(point) {
        Question { margins, open }.is_met(point)
          == (not all_fail and Question { margins, open: unsure }.is_met(point))
      }
    })
    and misses.size == earlier.size
    and every index in 0..misses.size {
      misses[index]
        == earlier[index]
          + if open.has(index) and not unsure.has(index) {
            misses_in(margins, index, part)
          } else {
            0
          }
    }
}
