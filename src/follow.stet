// Finds the crossings of a band that only rises, with one evaluation for each line.
//
// From row to row, a lane's crossing moves along a smooth curve, so a parabola predicts it well.
// The margin is evaluated at the point that's nearest to the prediction. If its size there is less
// than the least that it can rise in a step, the next point toward zero has the other sign. So a
// poor prediction only leaves a lane in doubt, and never gives a wrong answer.
import ./band { Band, Planes, horner }
import ./tile { Patch, Row, Sheet, all_above, blank_row, clamped, lane_count, lesser }

// A crossing that's outside the band may be far away, where a correction would do harm. So it's
// corrected as if it were at most this many steps off.
const max_correction: F32 = 48.0

// A lane's crossing is near `at + drift t + bend t^2`. Within a step of that, as far as it's in the
// band, the margin rises by more than `least_rise` at each step, with room for rounding. If
// `stay_inside` is true, no prediction comes within a step of the band's ends.
data Paths { at: Row, drift: Row, bend: Row, least_rise: Row, stay_inside: Bool }

inline fn Paths.of(band: Band, planes: Planes, reach: F32) -> Paths {
  (low, high) = (band.low(), band.high())
  Planes { xtt, xxt, xxx, .. } = planes
  var at = blank_row, drift = blank_row, bend = blank_row, least_rise = blank_row, room = blank_row
  for k in 0..lane_count {
    // Expand the margin about a first guess at the crossing, in the middle row.
    x = clamped(-planes.one[k] / planes.x[k], low, high)
    inner = xxx.mul_add(x, planes.xx[k])
    outer = inner.mul_add(x, planes.x[k])
    middle = xxx.mul_add(x, inner)
    value = outer.mul_add(x, planes.one[k])
    on_x = middle.mul_add(x, outer)
    on_xx = xxx.mul_add(x, middle)
    half_xt = xxt.mul_add(x, planes.xt[k])
    on_t = half_xt.mul_add(x, planes.t[k])
    on_xt = xxt.mul_add(x, half_xt)
    on_tt = xtt.mul_add(x, planes.tt[k])

    // Solve the linear terms, and then correct for those of degree 2.
    per_value = -1.0 / on_x
    (shift, speed) = (value * per_value, on_t * per_value)
    near = clamped(shift, -max_correction, max_correction)
    turn = on_xx.mul_add(speed, on_xt)
    at[k] = (on_xx * near * near).mul_add(per_value, x + shift)
    drift[k] = (on_xx.mul_add(speed, turn) * near).mul_add(per_value, speed)
    bend[k] = turn.mul_add(speed, on_tt) * per_value

    // Bound the slope as far from x as a prediction and its neighbor can be.
    offset = (clamped(at[k], low, high) - x).abs() + 2.0
    radius = bend[k].abs().mul_add(reach, drift[k].abs()).mul_add(reach, offset)
    loss_by_x = (3.0 * xxx.abs()).mul_add(radius, on_xx.abs().mul_add(2.0, 2.0 * xxt.abs() * reach))
    loss_by_t = on_xt.abs().mul_add(reach, xtt.abs() * reach * reach + 8.0 * band.tolerance)
    least_rise[k] = on_x - loss_by_x.mul_add(radius, loss_by_t)
    room[k] = lesser(x - low, high - x) - radius
  }

  Paths { at, drift, bend, least_rise, stay_inside: all_above(room, 0.0) }
}

// Fills in the crossings, and returns their sum for each lane.
pub simd fn follow(band: Band, planes: Planes, patch: Patch, edit crossings: Sheet) -> Row {
  require band.piece_count == 1

  paths = Paths.of(band, planes, patch.reach)

  // Each case gets a loop of its own, without the work that it doesn't need.
  match (band.is_quadratic, paths.stay_inside) {
    (true, true) => confirm(band, planes, paths, patch, true, true, edit crossings)
    (true, false) => confirm(band, planes, paths, patch, true, false, edit crossings)
    (false, true) => confirm(band, planes, paths, patch, false, true, edit crossings)
    (false, false) => confirm(band, planes, paths, patch, false, false, edit crossings)
  }
}

inline fn confirm(
  band: Band,
  planes: Planes,
  paths: Paths,
  patch: Patch,
  is_quadratic: Bool,
  stay_inside: Bool,
  edit crossings: Sheet,
) -> Row {
  (low, high, tolerance) = (band.low(), band.high(), band.tolerance)
  (start, middle, end) = (F32(band.start), F32(band.middle), F32(band.end))
  var sums = blank_row, t = -patch.reach
  for edit row in crossings[..patch.row_count] {
    for k in 0..lane_count {
      predicted = paths.bend[k].mul_add(t, paths.drift[k]).mul_add(t, paths.at[k])
      nearest = predicted.round_half_even()
      x = if stay_inside { nearest } else { clamped(nearest, low, high) }
      value = if is_quadratic {
        c = planes.xt[k].mul_add(t, planes.x[k])
        d = planes.tt[k].mul_add(t, planes.t[k]).mul_add(t, planes.one[k])
        planes.xx[k].mul_add(x, c).mul_add(x, d)
      } else {
        (b, c, d) = planes.on_line(k, t)
        horner(planes.xxx, b, c, d, x)
      }

      // At either end of the band, there may be no next point to worry about.
      crossing = x + if value < 0.0 { middle + 1.0 } else { middle }
      has_next = stay_inside | ((start < crossing) & (crossing < end))
      is_far = has_next & (not (value.abs() < paths.least_rise[k]))
      row[k] = if (value.abs() > tolerance) & (not is_far) { crossing } else { F32.nan() }
      sums[k] += row[k]
    }

    t += 1.0
  }

  sums
}
