// Chooses the points within drift at which a margin is most likely to be missed.
//
// A safe set point meets the margin at any point within its drift, so a poor choice costs time but
// can't change an answer.
import ./bounds { Expansion, Shape }
import ./drift { is_within_drift, widened }
import ./grid { Point, Region, axis_count }

// That's enough to halve the largest grid down to a point, and then to try some other places.
const usual_tries = 128

// A probe that overlooks a miss leaves unsafe set points to be tried one by one, so that's worth
// far more tries. They have a limit because bounds never settle a valley that touches zero.
const max_tries = 4096

// A probe has a point within drift of each set point. On each axis, it either moves with the set
// point, or stays at one coordinate that they all reach.
pub spec fn is_probe(probe: Region, set_points: Region, drift: Point) -> Bool {
  every axis in 0..axis_count {
    (probe.high[axis] - probe.low[axis] == set_points.high[axis] - set_points.low[axis]
        and (probe.low[axis] - set_points.low[axis]).abs() <= drift[axis])
      or (probe.low[axis] == probe.high[axis]
        and set_points.high[axis] - drift[axis] <= probe.low[axis]
        and probe.low[axis] <= set_points.low[axis] + drift[axis])
  }
}

// The first probe goes through the lowest point that the sample set point reaches. The second is
// opposite, since a margin that peaks falls both ways.
pub fn probes_for(
  expansion: Expansion,
  set_points: Region,
  sample: Point,
  drift: Point,
) -> List<Region> {
  claim every probe in result { is_probe(probe, set_points, drift) }

  lowest = lowest_point(expansion, widened(Region { low: sample, high: sample }, drift))
  var opposite = sample
  for axis in 0..axis_count { opposite[axis] -= lowest[axis] - sample[axis] }

  points: List<Point> = if opposite == lowest { [lowest] } else { [lowest, opposite] }
  points.map(point => probe_through(point, set_points, sample, drift))
}

fn probe_through(point: Point, set_points: Region, sample: Point, drift: Point) -> Region {
  proved require is_within_drift(point, sample, drift)
  claim is_probe(result, set_points, drift)

  var low = point, high = point
  for axis in 0..axis_count {
    (first, last) = (set_points.low[axis], set_points.high[axis])
    if last - drift[axis] < point[axis] < first + drift[axis] { continue }

    offset = point[axis] - sample[axis]
    (low[axis], high[axis]) = (first + offset, last + offset)
  }

  Region { low, high }  // allow(slow-guard): it only loops over four axes.
}

// Returns the lowest point of the region that it finds in a limited number of tries. After the
// usual number, it only goes on to look for a first miss.
fn lowest_point(expansion: Expansion, region: Region) -> Point {
  claim region.has(result)

  var parts: List<Region> = [region], lowest = region.low, least = Int.max_value()
  for tries in 0..max_tries {
    invariant region.has(lowest) and every part in parts { region.covers(part) }

    is_extra = tries >= usual_tries
    if is_extra and least < 0 { break }

    part = parts.pop() else break
    shape = expansion.shape_on(part)
    if shape.floor() >= (if is_extra { 0 } else { least }) { continue }

    rest = downhill(shape, part)
    if part.low == part.high {
      (lowest, least) = (part.low, shape.floor())
    } else if rest != part {
      parts.push(rest)
    } else {
      axis = part.steepest_axis(shape.swings)
      (early, late) = part.halves(axis, 1)
      parts.extend(if shape.tilts[axis] > 0 { [late, early] } else { [early, late] })
    }
  }

  lowest
}

// Moves to the low end of each axis on which the slope keeps its sign.
fn downhill(shape: Shape, region: Region) -> Region {
  claim region.covers(result)

  var rest = region
  for axis, tilt in shape.tilts {
    if 2 * i128(tilt.abs()) < shape.swings[axis] { continue }

    end = if tilt < 0 { region.high[axis] } else { region.low[axis] }
    rest = rest.slice(axis, end, end)
  }

  rest
}
