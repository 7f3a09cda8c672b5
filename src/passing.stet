// Works out how much of each of a patch's lines meets every margin, from where each one crosses
// zero.
import ./tile { Row, Sheet, blank_row, blank_sheet, greater, lane_count, lesser }

// A line passes from `start` up to `end`, apart from its gaps. Each gap opens at an item of `falls`
// and closes at one of `rises`. Those are sorted separately, lane by lane. That may pair them up
// differently, but it leaves the same points covered.
pub type Passing {
  row_count: Size = 0,
  line_length: F32 = 0.0,
  start: Sheet,
  end: Sheet,
  falls: List<Sheet> = [],
  rises: List<Sheet> = [],
}

pub fn Passing.new() -> Passing { Passing { start: blank_sheet, end: blank_sheet } }

// Starts on a patch whose lines all pass.
pub inline fn Passing.reset(edit self, row_count: Size, line_length: Size) {
  (@row_count, @line_length) = (row_count, F32(line_length))
  @start[..row_count].fill([0.0; lane_count])
  @end[..row_count].fill([@line_length; lane_count])
  @falls.clear()
  @rises.clear()
}

// Says what happens to a margin at its crossing. It may be missed all the way up to there, or all
// the way on from there, or else for a gap.
pub table Change | is_met_after: Bool {
  first_met      | true
  last_met       | false
  gap_opens      | false
  gap_closes     | true
}

pub simd fn Passing.add(edit self, change: Change, crossings: Sheet) {
  match change {
    :first_met => for row in 0..@row_count {
      for k in 0..lane_count { @start[row][k] = greater(@start[row][k], crossings[row][k]) }
    }
    :last_met => for row in 0..@row_count {
      for k in 0..lane_count { @end[row][k] = lesser(@end[row][k], crossings[row][k]) }
    }
    :gap_opens => insert(edit @falls, crossings, @row_count)
    :gap_closes => insert(edit @rises, crossings, @row_count)
  }
}

inline fn insert(edit sorted: List<Sheet>, crossings: Sheet, row_count: Size) {
  sorted.push(crossings)
  for index in reverse 1..sorted.size {
    order(edit sorted[index - 1], edit sorted[index], row_count)
  }
}

inline fn order(edit early: Sheet, edit late: Sheet, row_count: Size) {
  for row in 0..row_count {
    for k in 0..lane_count {
      (a, b) = (early[row][k], late[row][k])
      (early[row][k], late[row][k]) = (lesser(a, b), greater(a, b))
    }
  }
}

// Returns the numbers of passing and of failing points on each lane, in all of its rows. Neither is
// worked out from the other.
pub simd fn Passing.lengths(self) -> (Row, Row) {
  require @falls.size == @rises.size

  var passing = blank_row, failing = blank_row
  for row in 0..@row_count {
    var start = @start[row]
    for k in 0..lane_count {
      failing[k] += lesser(start[k], @end[row][k]) + (@line_length - @end[row][k])
    }

    for gap, falls in @falls {
      for k in 0..lane_count {
        (fall, rise, end) = (falls[row][k], @rises[gap][row][k], @end[row][k])
        passing[k] += greater(lesser(fall, end) - start[k], 0.0)
        failing[k] += greater(lesser(rise, end) - greater(fall, start[k]), 0.0)
        start[k] = greater(rise, start[k])
      }
    }

    for k in 0..lane_count { passing[k] += greater(@end[row][k] - start[k], 0.0) }
  }

  (passing, failing)
}
