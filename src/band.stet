// A stretch of a tile's lines where bounds can't tell a cubic margin's sign, made ready for vectors
// of 32-bit floats.
//
// There each line is cut into one, two or three pieces on which the margin only rises or only
// falls. A piece crosses zero at most once, so the signs of two neighboring points settle all of
// its points.
//
// The margin is negated if need be, so that the last piece rises. A piece's crossing is its first
// point that has the sign that it's heading for, or else the point after its end. It's kept as a
// number of steps along the line, or as a NaN if floats can't be sure of it.
import ./cubic {
  Cubic, Profile, Scales, Segments, first_cube, first_square, line_about, place, term_count,
}
import ./grid { axis_count }
import ./tile { Patch, Row, Tile, blank_row, lane_count }

// The most that one rounding to 32 bits changes a number by, as a share of its size.
const one_rounding: F32 = 1.0 / 16_777_216.0

// Values are scaled so that the terms' sizes add up to 1. Each term is then rounded at most 8
// times: once to 32 bits, and by Horner's rule once for each of four axes and each of three powers.
const rounding: F32 = 10.0 * one_rounding

claim rounding > F32(1 + axis_count + 3) * F32.epsilon() / 2.0

// The turns that cut a line in three are just those of a slightly different cubic, which this
// allows for.
const rounding_with_two_turns: F32 = 32.0 * one_rounding

claim rounding_with_two_turns >= 3.0 * rounding

// A line is only cut in two if its curvature is over this share of the slope's terms.
const clear_curvature = 1.0 / 65_536.0

// Rounding then moves its turn by less than a tenth of a step. Half a step would do, since the step
// from one piece to the next may go either way.
claim F64(rounding) < 0.1 * clear_curvature

pub type PieceCount = Int where 1 <= it <= 3

// The band has the points from `start` up to `end`, in steps along the line. x is measured from its
// `middle`. A value within `tolerance` of zero isn't trusted.
pub type Band {
  pub readonly start: Size,
  pub readonly end: Size,
  pub readonly piece_count: PieceCount,
  is_negated: Bool,
  pub readonly is_quadratic: Bool,
  pub readonly middle: Size,
  pub readonly tolerance: F32,
  lines: [[F32; 4]; term_count],
}

// Makes a band of the segments from `first` up to `end`. The cubic is about the tile's center.
pub inline fn Band.new(
  cubic: Cubic,
  tile: Tile,
  scales: Scales,
  segments: Segments,
  profile: Profile,
  first: Size,
  end: Size,
) -> Band {
  (start, stop) = (segments.start(first), segments.start(end))
  middle = (start + stop) / 2
  radius = F64(middle - start)
  origin = F64(tile.layout.region.low[tile.layout.bits] + middle)
  var lines = cubic.lines, sizes = [0.0; 4]
  for at in 0..first_cube { lines[at] = line_about(lines[at], origin) }
  lines[0][0] += 0.5  // The margin is whole, so this changes no sign, and avoids ties.
  for at in 0..term_count {
    for k in 0..4 { sizes[k] = lines[at][k].abs().mul_add(scales[at], sizes[k]) }
  }

  // The curvature is linear, so it's least at a corner.
  least_curvature = 2.0 * lines[0][2].abs() - sizes[2] - 3.0 * sizes[3] * radius
  slope_size = sizes[1] + (2.0 * sizes[2] + 3.0 * sizes[3] * radius) * radius
  wanted = (u32(1) << end) - (u32(1) << first)
  (piece_count, is_negated) = if (profile.rising & wanted) == wanted {
    (PieceCount(1), false)
  } else if (profile.falling & wanted) == wanted {
    (PieceCount(1), true)
  } else if least_curvature > clear_curvature * slope_size + 16.0 * cubic.noise {
    (PieceCount(2), lines[0][2] < 0.0)
  } else {
    (PieceCount(3), cubic.leads_down)
  }

  size = sizes[0] + (sizes[1] + (sizes[2] + sizes[3] * radius) * radius) * radius + cubic.noise
  scale = if is_negated { -1.0 / size } else { 1.0 / size }
  var rounded = [[F32(0); 4]; term_count]
  for at in 0..term_count {
    for k in 0..4 { rounded[at][k] = F32(lines[at][k] * scale) }
  }

  tolerance = if piece_count == 3 { rounding_with_two_turns } else { rounding }
  Band {
    start,
    end: stop,
    piece_count,
    is_negated,
    is_quadratic: cubic.is_quadratic,
    middle,
    tolerance: tolerance + F32(cubic.noise / size),
    lines: rounded,
  }
}

// The band's first and last points.
pub inline fn Band.low(self) -> F32 { F32(@start - @middle) }

pub inline fn Band.high(self) -> F32 { F32(@end - 1 - @middle) }

// True if the margin is met before the band's first crossing.
pub inline fn Band.starts_met(self) -> Bool { (@piece_count % 2 == 0) != @is_negated }

// A band's polynomial in x and t, for each lane. The fields are named for their monomials. Those of
// degree 3 are the same in all lanes.
pub data Planes {
  one: Row,
  t: Row,
  tt: Row,
  x: Row,
  xt: Row,
  xx: Row,
  ttt: F32,
  xtt: F32,
  xxt: F32,
  xxx: F32,
}

pub inline fn Band.planes(self, patch: Patch) -> Planes {
  var one = blank_row, t = blank_row, tt = blank_row, x = blank_row, xt = blank_row, xx = blank_row
  for k in 0..lane_count {
    (y, z) = (patch.y[k], patch.z[k])
    one[k] = @cubic_part(0, 0, y, z)
    t[k] = @square_part(0, 1, y, z)
    x[k] = @square_part(1, 0, y, z)
    tt[k] = @linear_part(0, 2, y, z)
    xt[k] = @linear_part(1, 1, y, z)
    xx[k] = @linear_part(2, 0, y, z)
  }

  Planes {
    one,
    t,
    tt,
    x,
    xt,
    xx,
    ttt: @term(0, 0, 0, 3),
    xtt: @term(1, 0, 0, 2),
    xxt: @term(2, 0, 0, 1),
    xxx: @term(3, 0, 0, 0),
  }
}

inline fn Band.term(self, x: Size, y: Size, z: Size, t: Size) -> F32 { @lines[place(y, z, t)][x] }

// Each of these adds up the terms that have the given powers of x and t.
inline fn Band.linear_part(self, x: Size, t: Size, y: F32, z: F32) -> F32 {
  @term(x, 1, 0, t).mul_add(y, @term(x, 0, 1, t).mul_add(z, @term(x, 0, 0, t)))
}

inline fn Band.square_part(self, x: Size, t: Size, y: F32, z: F32) -> F32 {
  @term(x, 2, 0, t)
    .mul_add(y, @term(x, 1, 1, t).mul_add(z, @term(x, 1, 0, t)))
    .mul_add(y, @term(x, 0, 2, t).mul_add(z, @term(x, 0, 1, t)).mul_add(z, @term(x, 0, 0, t)))
}

inline fn Band.cubic_part(self, x: Size, t: Size, y: F32, z: F32) -> F32 {
  on_z = horner(@term(x, 0, 3, t), @term(x, 0, 2, t), @term(x, 0, 1, t), @term(x, 0, 0, t), z)
  @term(x, 3, 0, t)
    .mul_add(y, @term(x, 2, 1, t).mul_add(z, @term(x, 2, 0, t)))
    .mul_add(y, @term(x, 1, 2, t).mul_add(z, @term(x, 1, 1, t)).mul_add(z, @term(x, 1, 0, t)))
    .mul_add(y, on_z)
}

pub inline fn horner(a: F32, b: F32, c: F32, d: F32, x: F32) -> F32 {
  a.mul_add(x, b).mul_add(x, c).mul_add(x, d)
}

// Returns the coefficients of x^2, x and 1 on one lane's line.
pub inline fn Planes.on_line(self, k: Size, t: F32) -> (F32, F32, F32) {
  (
    @xxt.mul_add(t, @xx[k]),
    @xtt.mul_add(t, @xt[k]).mul_add(t, @x[k]),
    horner(@ttt, @tt[k], @t[k], @one[k], t),
  )
}
