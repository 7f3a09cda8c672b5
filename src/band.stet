// Finds where a cubic margin changes sign, on all of a tile's lines, in vectors of 32-bit floats.
//
// A band is a stretch of the lines where bounds can't tell the sign. There each line is cut into
// one, two or three pieces on which the margin only rises or only falls. A piece crosses zero at
// most once, so the signs of two neighboring points settle all of its points.
//
// The margin is negated if need be, so that the last piece rises. A piece's crossing is its first
// point that has the sign that it's heading for, or else the point after its end.
import masks
import ./cubic { Cubic, Profile, Scales, Segments, first_cube, first_square, line_about, place }
import ./cubic { term_count }
import ./tile { Patch, Row, Sheet, Tile, greater, lane_count, lesser, max_rows }

// Values are scaled so that the terms' sizes add up to 1. Each term is then rounded at most 8
// times: once to 32 bits, and by Horner's rule once for each of four axes and each of three powers.
const rounding: F32 = 10.0 / 16_777_216.0

// The turns that cut a line in three are just those of a slightly different cubic, which this
// allows for.
const rounding_with_two_turns: F32 = 32.0 / 16_777_216.0

// A curvature of this share of the slope's terms puts a lone turn within a tenth of a step. Half a
// step would do, since the step from one piece to the next may go either way.
const clear_curvature = 1.0 / 65_536.0

pub type PieceCount = Int where 1 <= it <= 3

// The band has the points from `start` up to `end`, in steps along the line. x is measured from its
// `middle`. A value within `tolerance` of zero isn't trusted.
pub type Band {
  pub readonly start: Size,
  pub readonly end: Size,
  pub readonly piece_count: PieceCount,
  is_negated: Bool,
  middle: Size,
  tolerance: F32,
  lines: [[F32; 4]; term_count],
}

// Makes a band of the segments from `first` up to `end`. The cubic is about the tile's center.
pub inline fn Band.new(
  cubic: Cubic,
  tile: Tile,
  scales: Scales,
  segments: Segments,
  profile: Profile,
  first: Size,
  end: Size,
) -> Band {
  (start, stop) = (segments.start(first), segments.start(end))
  middle = (start + stop) / 2
  radius = F64(middle - start)
  origin = F64(tile.layout.region.low[tile.layout.bits] + middle)
  var lines = cubic.lines, sizes = [0.0; 4]
  for at in 0..first_cube { lines[at] = line_about(lines[at], origin) }
  lines[0][0] += 0.5  // The margin is whole, so this changes no sign, and avoids ties.
  for at in 0..term_count {
    for k in 0..4 { sizes[k] = lines[at][k].abs().mul_add(scales[at], sizes[k]) }
  }

  // The curvature is linear, so it's least at a corner.
  least_curvature = 2.0 * lines[0][2].abs() - sizes[2] - 3.0 * sizes[3] * radius
  slope_size = sizes[1] + (2.0 * sizes[2] + 3.0 * sizes[3] * radius) * radius
  wanted = (u32(1) << end) - (u32(1) << first)
  (piece_count, is_negated) = if (profile.rising & wanted) == wanted {
    (PieceCount(1), false)
  } else if (profile.falling & wanted) == wanted {
    (PieceCount(1), true)
  } else if least_curvature > clear_curvature * slope_size + 16.0 * cubic.noise {
    (PieceCount(2), lines[0][2] < 0.0)
  } else {
    (PieceCount(3), cubic.leads_down)
  }

  size = sizes[0] + (sizes[1] + (sizes[2] + sizes[3] * radius) * radius) * radius + cubic.noise
  scale = if is_negated { -1.0 / size } else { 1.0 / size }
  var rounded = [[F32(0); 4]; term_count]
  for at in 0..term_count {
    for k in 0..4 { rounded[at][k] = F32(lines[at][k] * scale) }
  }

  tolerance = if piece_count == 3 { rounding_with_two_turns } else { rounding }
  Band {
    start,
    end: stop,
    piece_count,
    is_negated,
    middle,
    tolerance: tolerance + F32(cubic.noise / size),
    lines: rounded,
  }
}

// A band's polynomial in x and t, for each lane. Its fields are named for their monomials.
data Planes { one: Row, t: Row, tt: Row, x: Row, xt: Row, xx: Row }

inline fn Band.planes(self, patch: Patch) -> Planes {
  blank = [F32(0); lane_count]
  var planes = Planes { one: blank, t: blank, tt: blank, x: blank, xt: blank, xx: blank }
  for k in 0..lane_count {
    (y, z) = (patch.y[k], patch.z[k])
    planes.one[k] = @coefficient<0, 0>(y, z)
    planes.t[k] = @coefficient<0, 1>(y, z)
    planes.tt[k] = @coefficient<0, 2>(y, z)
    planes.x[k] = @coefficient<1, 0>(y, z)
    planes.xt[k] = @coefficient<1, 1>(y, z)
    planes.xx[k] = @coefficient<2, 0>(y, z)
  }

  planes
}

inline fn Band.coefficient<x, t>(self, y: F32, z: F32) -> F32 {
  degree = 3 - x - t
  var sum = @lines[place(degree, 0, t)][x]
  for y_power in reverse 0..degree {
    var on_z = @lines[place(y_power, degree - y_power, t)][x]
    for z_power in reverse 0..degree - y_power {
      on_z = on_z.mul_add(z, @lines[place(y_power, z_power, t)][x])
    }

    sum = sum.mul_add(y, on_z)
  }

  sum
}

// a x^3 + b x^2 + c x + d
data Curve { a: F32, b: F32, c: F32, d: F32 }

inline fn Band.curve(self, planes: Planes, t: F32, k: Size) -> Curve {
  Curve {
    a: @lines[0][3],
    b: @lines[place(0, 0, 1)][2].mul_add(t, planes.xx[k]),
    c: @lines[place(0, 0, 2)][1].mul_add(t, planes.xt[k]).mul_add(t, planes.x[k]),
    d: @lines[place(0, 0, 3)][0]
      .mul_add(t, planes.tt[k])
      .mul_add(t, planes.t[k])
      .mul_add(t, planes.one[k]),
  }
}

inline fn Curve.at(self, x: F32) -> F32 { @a.mul_add(x, @b).mul_add(x, @c).mul_add(x, @d) }

// The curves of one row's lanes.
data Curves { a: F32, b: Row, c: Row, d: Row }

inline fn Band.curves(self, planes: Planes, t: F32) -> Curves {
  blank = [F32(0); lane_count]
  var curves = Curves { a: @lines[0][3], b: blank, c: blank, d: blank }
  for k in 0..lane_count {
    Curve { b, c, d, .. } = @curve(planes, t, k)
    (curves.b[k], curves.c[k], curves.d[k]) = (b, c, d)
  }

  curves
}

inline fn Curves.lane(self, k: Size) -> Curve { Curve { a: @a, b: @b[k], c: @c[k], d: @d[k] } }

// Returns where a curve that bends upward all through the band is lowest.
inline fn Curve.bottom(self) -> F32 {
  -@c / (@b + greater((-3.0 * @a).mul_add(@c, @b * @b), 0.0).sqrt())
}

// Returns where the curve stops rising, and where it starts again. They're equal if it never falls.
inline fn Curve.turns(self) -> (F32, F32) {
  lead = 3.0 * greater(@a, 1e-18)  // This changes a value by far less than the tolerance.
  square = (-lead).mul_add(@c, @b * @b)
  root = greater(square, 0.0).sqrt()
  sum = if @b < 0.0 { root - @b } else { -root - @b }
  far = sum / lead
  near = if square > 0.0 { @c / sum } else { far }
  (lesser(far, near), greater(far, near))
}

// True if the margin is met before the band's first crossing.
pub inline fn Band.starts_met(self) -> Bool { (@piece_count % 2 == 0) != @is_negated }

// Fills in a sheet of crossings for each piece, in steps along the line. If floats can't be sure of
// them all, it returns a mask for each row, of the lanes that are in doubt.
pub simd fn Band.find_crossings(
  self,
  tile: Tile,
  patch: Patch,
  edit pieces: [Sheet],
) -> [u64; max_rows]? {
  require pieces.size == @piece_count

  var doubts = [u64(0); max_rows]
  planes = @planes(patch)
  (low, high) = (F32(@start - @middle), F32(@end - 1 - @middle))
  for row in 0..tile.row_count() {
    curves = @curves(planes, F32(row) - F32(tile.radius[2]))

    // Each piece runs from one cut up to the next.
    var cuts = [[low; lane_count]; 4]
    cuts[@piece_count] = [high + 1.0; lane_count]
    if @piece_count == 2 {
      for k in 0..lane_count {
        cuts[1][k] = cut_after(curves.lane(k).bottom(), low + 1.0, high)
      }
    } else if @piece_count == 3 {
      for k in 0..lane_count {
        (top, bottom) = curves.lane(k).turns()
        cuts[1][k] = cut_after(top, low + 1.0, high - 1.0)
        cuts[2][k] = cut_after(bottom, cuts[1][k] + 1.0, high)
      }
    }

    for piece in 0..@piece_count {
      edit crossings = pieces[piece][row]
      doubts[row] |= if (@piece_count - piece) % 2 == 1 {
        @bisect(curves, cuts[piece], cuts[piece + 1], 1.0, edit crossings)
      } else {
        @bisect(curves, cuts[piece], cuts[piece + 1], -1.0, edit crossings)
      }
    }
  }

  if doubts.any(lanes => lanes != 0) { doubts } else { none }
}

inline fn cut_after(turn: F32, least: F32, most: F32) -> F32 {
  lesser(greater(turn.ceil(), least), most)
}

// Finds the crossings of a piece that rises if `heading` is 1, and falls if it's -1. Returns the
// lanes that are in doubt.
inline fn Band.bisect(
  self,
  curves: Curves,
  start: Row,
  end: Row,
  heading: F32,
  edit crossings: Row,
) -> u64 {
  // The points up to `behind` surely haven't crossed.
  var behind = start, last = end
  for k in 0..lane_count { (behind[k], last[k]) = (behind[k] - 1.0, last[k] - 1.0) }

  var stride = F32(1 << ((@end - @start).bit_width() - 1))
  for _ in 0..(@end - @start).bit_width() {
    for k in 0..lane_count {
      x = lesser(behind[k] + stride, last[k])
      behind[k] = if heading * curves.lane(k).at(x) < -@tolerance { x } else { behind[k] }
    }

    stride *= 0.5
  }

  for k in 0..lane_count { crossings[k] = behind[k] + F32(@middle + 1) }
  masks.bitmask_x64(k => {
    (behind[k] < last[k]) & (heading * curves.lane(k).at(behind[k] + 1.0) <= @tolerance)
  })
}
