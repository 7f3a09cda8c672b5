// Finds a band's crossings by cutting each line at its turns, and bisecting each piece.
import masks
import ./band { Band, Planes, horner }
import ./tile { Row, Sheet, blank_row, clamped, greater, lane_count, lesser }

// One row's polynomials in x: a x^3 + b x^2 + c x + d.
data Curves { a: F32, b: Row, c: Row, d: Row }

inline fn Curves.of(planes: Planes, t: F32) -> Curves {
  var b = blank_row, c = blank_row, d = blank_row
  for k in 0..lane_count { (b[k], c[k], d[k]) = planes.on_line(k, t) }
  Curves { a: planes.xxx, b, c, d }
}

inline fn Curves.at(self, k: Size, x: F32) -> F32 { horner(@a, @b[k], @c[k], @d[k], x) }

// Fills in one row of each piece's sheet.
pub simd fn bisect_row(band: Band, planes: Planes, t: F32, row: Size, edit pieces: [Sheet; 3]) {
  curves = Curves.of(planes, t)
  (low, high) = (band.low(), band.high())
  (start, end) = ([low; lane_count], [high + 1.0; lane_count])
  match band.piece_count {
    1 => bisect(band, curves, start, end, true, edit pieces[0][row])
    2 => {
      cut = cut_at_bottom(curves, low, high)
      bisect(band, curves, start, cut, false, edit pieces[0][row])
      bisect(band, curves, cut, end, true, edit pieces[1][row])
    }
    else => {
      (early, late) = cuts_at_turns(curves, low, high)
      bisect(band, curves, start, early, true, edit pieces[0][row])
      bisect(band, curves, early, late, false, edit pieces[1][row])
      bisect(band, curves, late, end, true, edit pieces[2][row])
    }
  }
}

// Returns the first point after the lowest, for curves that bend upward all through the band. Here
// and below, a turn that's outside the band leaves a piece of one point.
inline fn cut_at_bottom(curves: Curves, low: F32, high: F32) -> Row {
  var cut = blank_row
  for k in 0..lane_count {
    (b, c) = (curves.b[k], curves.c[k])
    bottom = -c / (b + greater((-3.0 * curves.a).mul_add(c, b * b), 0.0).sqrt())
    cut[k] = clamped(bottom.ceil(), low + 1.0, high)
  }

  cut
}

// Returns the first points after the curves stop rising, and after they start again.
inline fn cuts_at_turns(curves: Curves, low: F32, high: F32) -> (Row, Row) {
  lead = 3.0 * greater(curves.a, 1e-18)  // This changes a value by far less than the tolerance.
  var early = blank_row, late = blank_row
  for k in 0..lane_count {
    // This form of the quadratic formula never subtracts numbers that nearly cancel.
    (b, c) = (curves.b[k], curves.c[k])
    square = (-lead).mul_add(c, b * b)
    root = greater(square, 0.0).sqrt()
    sum = (if b < 0.0 { root } else { -root }) - b
    (far, quotient) = (sum / lead, c / sum)
    near = if square > 0.0 { quotient } else { far }

    cut = clamped(lesser(far, near).ceil(), low + 1.0, high - 1.0)
    (early[k], late[k]) = (cut, clamped(greater(far, near).ceil(), cut + 1.0, high))
  }

  (early, late)
}

// Finds the crossings of the piece from `start` up to `end`.
inline fn bisect(band: Band, curves: Curves, start: Row, end: Row, rises: Bool, edit found: Row) {
  tolerance = band.tolerance
  var last = blank_row, clearances = blank_row
  for k in 0..lane_count {
    last[k] = end[k] - 1.0
    (at_start, at_last) = (curves.at(k, start[k]), curves.at(k, last[k]))
    clearances[k] = if rises { greater(at_start, -at_last) } else { greater(-at_start, at_last) }
    found[k] = F32(band.middle) + if is_short(at_last, 0.0, rises) { end[k] } else { start[k] }
  }

  // Often no lane's piece reaches zero at all.
  if all_above(clearances, tolerance) { return }

  // The points up to `behind` surely haven't crossed.
  var behind = blank_row
  for k in 0..lane_count { behind[k] = start[k] - 1.0 }

  step_count = (band.end - band.start).bit_width()
  var stride = F32(1 << step_count)
  for _ in 0..step_count {
    stride *= 0.5
    for k in 0..lane_count {
      x = lesser(behind[k] + stride, last[k])
      behind[k] = if is_short(curves.at(k, x), tolerance, rises) { x } else { behind[k] }
    }
  }

  for k in 0..lane_count {
    has_crossed = is_short(curves.at(k, behind[k] + 1.0), tolerance, not rises)
    is_sure = (behind[k] == last[k]) | has_crossed
    found[k] = if is_sure { behind[k] + F32(band.middle + 1) } else { F32.nan() }
  }
}

inline fn all_above(row: Row, bar: F32) -> Bool {
  var least = [F32(0); 16]
  for k in 0..16 {
    least[k] = lesser(lesser(row[k], row[k + 16]), lesser(row[k + 32], row[k + 48]))
  }

  masks.bitmask_x16(k => least[k] > bar) == 0xffff
}

// True if a piece that's going this way surely hasn't reached zero.
inline fn is_short(value: F32, tolerance: F32, rises: Bool) -> Bool {
  if rises { value < -tolerance } else { value > tolerance }
}
