// A margin of degree 3 at most, in a tile's coordinates, and bounds on it along the tile's lines.
import masks
import ./layout { Layout }
import ./margin { Margin }
import ./tile { Tile }

// The coefficients of 1, x, x^2 and x^3.
pub type Line = [F64; 4]

pub const term_count = 20

// The powers of y, z and t that each of a Cubic's lines is multiplied by, in order of degree.
const monomials: [[Size; 3]; term_count] = [
  [0, 0, 0],
  [1, 0, 0],
  [0, 1, 0],
  [0, 0, 1],
  [2, 0, 0],
  [1, 1, 0],
  [1, 0, 1],
  [0, 2, 0],
  [0, 1, 1],
  [0, 0, 2],
  [3, 0, 0],
  [2, 1, 0],
  [2, 0, 1],
  [1, 2, 0],
  [1, 1, 1],
  [1, 0, 2],
  [0, 3, 0],
  [0, 2, 1],
  [0, 1, 2],
  [0, 0, 3],
]

// Where the monomials of degree 2 and of degree 3 start.
pub const first_square = 4
pub const first_cube = 10

// Returns a monomial's position in that list.
pub inline fn place(y: Size, z: Size, t: Size) -> Size {
  (degree, rest) = (y + z + t, z + t)
  degree * (degree + 1) * (degree + 2) / 6 + rest * (rest + 1) / 2 + t
}

// `noise` bounds what rounding in doubles does to a value, or to a slope along x. `leads_down` is
// true if the coefficient of x^3 is negative, even if it's too small for a double.
pub data Cubic { lines: [Line; term_count], noise: F64, leads_down: Bool, is_quadratic: Bool }

pub fn Cubic.of(margin: Margin, layout: Layout) -> Cubic {
  require margin.total_degree <= 3

  var lines = [[0.0; 4]; term_count]
  for index, term in margin.terms {
    at = place(term.powers[layout.outer], term.powers[layout.inner], term.powers[layout.lanes])
    lines[at][term.powers[layout.bits]] = margin.rounded[index]
  }

  leads_down = margin.terms.any(term => term.powers[layout.bits] == 3 and term.exact.negative)
  Cubic { lines, noise: margin.noise, leads_down, is_quadratic: margin.total_degree <= 2 }
}

// Adds one line, times the origin's coordinate on y, z or t, to another.
data Step { from: Size, to: Size }

const steps_by_axis = [steps_on(0), steps_on(1), steps_on(2)]

// Lists the steps of repeated synthetic division.
fn steps_on(axis: Size) -> [Step; 15] {
  var steps = [Step { from: 0, to: 0 }; 15], count = 0
  for lowest in 1..=3 {
    for from, powers in reverse monomials {
      if powers[axis] < lowest { continue }

      var lower = copy powers
      lower[axis] -= 1
      steps[count] = Step { from, to: place(lower[0], lower[1], lower[2]) }
      count += 1
    }
  }

  steps
}

// Returns the same polynomial, with y, z and t measured from `origin`.
pub inline fn Cubic.about(self, origin: [F64; 3]) -> Cubic {
  var lines = @lines
  for axis in 0..3 {
    for index in 0..15 {
      Step { from, to } = steps_by_axis[axis][index]
      for k in 0..4 {
        lines[to][k] = lines[from][k].mul_add(origin[axis], lines[to][k])
      }
    }
  }

  Cubic { lines, noise: @noise, leads_down: @leads_down, is_quadratic: @is_quadratic }
}

// Returns the same polynomial, with x measured from `origin`.
pub inline fn line_about(line: Line, origin: F64) -> Line {
  [d, c, b, a] = line
  inner = a.mul_add(origin, b)
  outer = inner.mul_add(origin, c)
  middle = a.mul_add(origin, inner)
  [outer.mul_add(origin, d), middle.mul_add(origin, outer), a.mul_add(origin, middle), a]
}

// The largest size of each monomial on a tile.
pub type Scales = [F64; term_count]

pub inline fn scales_on(tile: Tile) -> Scales {
  var scales = [1.0; term_count]
  for axis in 0..3 {
    radius = tile.radius[axis]
    powers = [1.0, radius, radius * radius, radius * radius * radius]
    for at in 0..term_count { scales[at] *= powers[monomials[at][axis]] }
  }

  scales
}

const max_segments = 16

// A band needs a point for each of its pieces.
pub const min_segment_length = 3

// Cuts a block's lines into nearly equal segments. Each one reaches halfway to its neighbors.
pub type Segments {
  pub readonly count: Size,
  starts: [Size; max_segments + 1],
  centers: [F64; max_segments],
  radii: [F64; max_segments],
}

pub fn Segments.of(layout: Layout) -> Segments {
  length = layout.region.length(layout.bits)
  count = min(length / min_segment_length, max_segments)
  var starts: [Size; max_segments + 1] = [0; max_segments + 1]
  var centers = [0.0; max_segments], radii = [0.0; max_segments]
  for index in 0..count {
    starts[index + 1] = (index + 1) * length / count
    radii[index] = F64(starts[index + 1] - starts[index]) / 2.0
    centers[index] = F64(layout.region.low[layout.bits] + starts[index]) + radii[index] - 0.5
  }

  Segments { count, starts, centers, radii }
}

// Returns how many steps along the line a segment starts. The one after the last starts at its end.
pub inline fn Segments.start(self, index: Size) -> Size { @starts[index] }

pub inline fn Segments.mask(self) -> u32 { (u32(1) << @count) - 1 }

// Each mask has a bit for the segments where that's sure to be so, on all of a tile's lines.
pub data Profile { met: u32, missed: u32, rising: u32, falling: u32 }

// Returns none if the margin may change sign in the segment.
pub inline fn Profile.is_met(self, segment: Size) -> Bool? {
  bit = u32(1) << segment
  if ((@met | @missed) & bit) == 0 { none } else { (@met & bit) != 0 }
}

// Returns the first segment after this one for which `is_met` differs.
pub inline fn Profile.end_of_run(self, segment: Size, segments: Segments) -> Size {
  alike = match @is_met(segment) {
    some(true) => @met
    some(false) => @missed
    none => segments.mask() & ~(@met | @missed)
  }

  segment + (~(alike >> segment)).trailing_zeros()
}

// The cubic has to be about the tile's center.
pub inline fn Cubic.profile(self, scales: Scales, segments: Segments) -> Profile {
  // How far the other lines' values, slopes and curvatures can be from the center line's, apart
  // from what depends on x.
  var steady = [@noise, @noise, 0.0]
  for at in 1..first_square { steady[2] += @lines[at][2].abs() * scales[at] }
  for at in first_square..first_cube { steady[1] += @lines[at][1].abs() * scales[at] }
  for at in first_cube..term_count { steady[0] += @lines[at][0].abs() * scales[at] }

  var values = [0.0; max_segments], slopes = [0.0; max_segments]
  var spreads = [0.0; max_segments], wobbles = [0.0; max_segments]
  for k in 0..max_segments {
    (x, radius) = (segments.centers[k], segments.radii[k])
    var spread = steady[0], wobble = steady[1]
    for at in 1..first_square {
      [c, b, a, _] = @lines[at]
      inner = a.mul_add(x, b)
      spread = inner.mul_add(x, c).abs().mul_add(scales[at], spread)
      wobble = a.mul_add(x, inner).abs().mul_add(scales[at], wobble)
    }

    for at in first_square..first_cube {
      spread = @lines[at][1].mul_add(x, @lines[at][0]).abs().mul_add(scales[at], spread)
    }

    [value, slope, curve, lead] = line_about(@lines[0], x)
    (bend, twist) = ((curve.abs() + steady[2]) * radius, lead.abs() * radius * radius)
    values[k] = value + 0.5  // The margin is whole, so this changes no sign, and avoids ties.
    slopes[k] = slope
    spreads[k] = (slope.abs() + wobble + bend + twist).mul_add(radius, spread)
    wobbles[k] = twist.mul_add(3.0, bend.mul_add(2.0, wobble))
  }

  in_use = segments.mask()
  Profile {
    met: u32(masks.bitmask_x16(k => values[k] > spreads[k])) & in_use,
    missed: u32(masks.bitmask_x16(k => values[k] < -spreads[k])) & in_use,
    rising: u32(masks.bitmask_x16(k => slopes[k] > wobbles[k])) & in_use,
    falling: u32(masks.bitmask_x16(k => slopes[k] < -wobbles[k])) & in_use,
  }
}
