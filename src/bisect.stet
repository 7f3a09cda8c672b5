// Finds a band's crossings by cutting each line at its turns, and bisecting each piece.
//
// Each stage goes through all the rows before the next begins, since one row's steps would have to
// wait for each other.
import ./band { Band, Planes, horner }
import ./tile {
  Patch, Row, Sheet, all_above, blank_row, blank_sheet, clamped, greater, lane_count, lesser,
}

// Scratch space. Each line's polynomial is a x^3 + b x^2 + c x + d, and its pieces run from one of
// `cuts` up to the next. `live` has the rows where a piece may reach zero.
pub type Bisector {
  a: F32 = 0.0,
  b: Sheet = blank_sheet,
  c: Sheet = blank_sheet,
  d: Sheet = blank_sheet,
  cuts: [Sheet; 4] = [blank_sheet; 4],
  live: List<Size> = [],
}

pub fn Bisector.new() -> Bisector { Bisector {} }

// Fills in these rows of each piece's sheet.
pub simd fn Bisector.run(
  edit self,
  band: Band,
  planes: Planes,
  patch: Patch,
  rows: [Size],
  edit pieces: [Sheet; 3],
) {
  (low, high) = (band.low(), band.high())
  @a = planes.xxx
  for row in rows {
    t = F32(row) - patch.reach
    var b = blank_row, c = blank_row, d = blank_row
    for k in 0..lane_count { (b[k], c[k], d[k]) = planes.on_line(k, t) }
    (@b[row], @c[row], @d[row]) = (b, c, d)

    @cuts[0][row] = [low; lane_count]
    @cuts[band.piece_count][row] = [high + 1.0; lane_count]
    if band.piece_count == 2 and @a == 0.0 {
      @cuts[1][row] = cut_at_vertex(b, c, low, high)
    } else if band.piece_count == 2 {
      @cuts[1][row] = cut_at_bottom(@a, b, c, low, high)
    } else if band.piece_count == 3 {
      (@cuts[1][row], @cuts[2][row]) = cuts_at_turns(@a, b, c, low, high)
    }
  }

  for piece in 0..band.piece_count {
    if (band.piece_count - piece) % 2 == 1 {
      @bisect(band, rows, piece, true, edit pieces[piece])
    } else {
      @bisect(band, rows, piece, false, edit pieces[piece])
    }
  }
}

// Returns the first point after the lowest, for curves that bend upward all through the band. Here
// and below, a turn that's outside the band leaves a piece of one point.
inline fn cut_at_bottom(a: F32, b: Row, c: Row, low: F32, high: F32) -> Row {
  var cut = blank_row
  for k in 0..lane_count {
    bottom = -c[k] / (b[k] + greater((-3.0 * a).mul_add(c[k], b[k] * b[k]), 0.0).sqrt())
    cut[k] = clamped(bottom.ceil(), low + 1.0, high)
  }

  cut
}

// The same, for parabolas.
inline fn cut_at_vertex(b: Row, c: Row, low: F32, high: F32) -> Row {
  var cut = blank_row
  for k in 0..lane_count {
    cut[k] = clamped((-0.5 * c[k] / b[k]).ceil(), low + 1.0, high)
  }

  cut
}

// Returns the first points after the curves stop rising, and after they start again.
inline fn cuts_at_turns(a: F32, b: Row, c: Row, low: F32, high: F32) -> (Row, Row) {
  lead = 3.0 * greater(a, 1e-18)  // This changes a value by far less than the tolerance.
  var early = blank_row, late = blank_row
  for k in 0..lane_count {
    // This form of the quadratic formula never subtracts numbers that nearly cancel.
    square = (-lead).mul_add(c[k], b[k] * b[k])
    root = greater(square, 0.0).sqrt()
    sum = (if b[k] < 0.0 { root } else { -root }) - b[k]
    (far, quotient) = (sum * (1.0 / lead), c[k] / sum)
    near = if square > 0.0 { quotient } else { far }

    cut = clamped(lesser(far, near).ceil(), low + 1.0, high - 1.0)
    (early[k], late[k]) = (cut, clamped(greater(far, near).ceil(), cut + 1.0, high))
  }

  (early, late)
}

inline fn Bisector.at(self, row: Size, k: Size, x: F32) -> F32 {
  horner(@a, @b[row][k], @c[row][k], @d[row][k], x)
}

// Finds the crossings of one piece. While it works, `found` has the first point of each line that
// may have crossed.
inline fn Bisector.bisect(
  edit self,
  band: Band,
  rows: [Size],
  piece: Size,
  rises: Bool,
  edit found: Sheet,
) {
  (middle, tolerance) = (F32(band.middle), band.tolerance)
  @live.clear()
  for row in rows {
    var clearances = blank_row, at_an_end = blank_row
    for k in 0..lane_count {
      (start, end) = (@cuts[piece][row][k], @cuts[piece + 1][row][k])
      (at_first, at_last) = (@at(row, k, start), @at(row, k, end - 1.0))
      clearances[k] = if rises { greater(at_first, -at_last) } else { greater(-at_first, at_last) }
      at_an_end[k] = middle + if is_short(at_last, 0.0, rises) { end } else { start }
    }

    // Often no lane's piece reaches zero at all.
    if all_above(clearances, tolerance) {
      found[row] = at_an_end
    } else {
      found[row] = @cuts[piece][row]
      @live.push(row)
    }
  }

  if band.piece_count == 2 and @a == 0.0 {
    @solve_parabolas(band, piece, rises, edit found)
    return
  }

  step_count = (band.end - band.start).bit_width()
  var stride = F32(1 << step_count)
  for _ in 0..step_count {
    stride *= 0.5
    for row in @live {
      var first = found[row]
      for k in 0..lane_count {
        x = first[k] + (stride - 1.0)
        has_room = x < @cuts[piece + 1][row][k]
        is_behind = has_room & is_short(@at(row, k, x), tolerance, rises)
        first[k] = if is_behind { first[k] + stride } else { first[k] }
      }

      found[row] = first
    }
  }

  for row in @live {
    var first = found[row]
    for k in 0..lane_count {
      has_crossed = is_short(@at(row, k, first[k]), tolerance, not rises)
      is_sure = (first[k] == @cuts[piece + 1][row][k]) | has_crossed
      first[k] = if is_sure { first[k] + middle } else { F32.nan() }
    }

    found[row] = first
  }
}

// Takes the live rows' crossings from the quadratic formula, and checks the point on each side.
inline fn Bisector.solve_parabolas(self, band: Band, piece: Size, rises: Bool, edit found: Sheet) {
  for row in @live {
    var crossings = blank_row
    for k in 0..lane_count {
      (b, c, d) = (@b[row][k], @c[row][k], @d[row][k])
      (start, end) = (@cuts[piece][row][k], @cuts[piece + 1][row][k])
      root = greater((-4.0 * b).mul_add(d, c * c), 0.0).sqrt()
      solved = clamped((((if rises { root } else { -root }) - c) * 0.5 / b).ceil(), start, end)

      // A piece of one point may lie beyond the other root.
      by_cut = if rises { start } else { end - 1.0 }
      is_above = b.mul_add(by_cut, c).mul_add(by_cut, d) > 0.0
      x = if not is_above { solved } else if rises { start } else { end }

      (before, after) = (b.mul_add(x - 1.0, c).mul_add(x - 1.0, d), b.mul_add(x, c).mul_add(x, d))
      is_sure = ((x == start) | is_short(before, band.tolerance, rises))
        & ((x == end) | is_short(after, band.tolerance, not rises))
      crossings[k] = if is_sure { x + F32(band.middle) } else { F32.nan() }
    }

    found[row] = crossings
  }
}

// True if a piece that's going this way surely hasn't reached zero.
inline fn is_short(value: F32, tolerance: F32, rises: Bool) -> Bool {
  if rises { value < -tolerance } else { value > tolerance }
}
