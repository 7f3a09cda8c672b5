// Settles a line that 32-bit floats can't. It evaluates the band in doubles, and then
// exactly if need be.
import masks
import ./band { Band }
import ./cubic { Cubic, Line, line_about }
import ./grid { Axis, Point }
import ./layout { Layout, bits_between, word_bits }
import ./margin { Margin }
import ./whole { exactly_met }

// Returns the band's crossings on the line that begins at `start`. `cubic` is the margin's.
pub simd fn exact_crossings(
  margin: Margin,
  cubic: Cubic,
  band: Band,
  layout: Layout,
  start: Point,
) -> [Size; 3] {
  origin = [F64(start[layout.outer]), F64(start[layout.inner]), F64(start[layout.lanes])]
  line = cubic.about(origin).lines[0]
  var crossings = [band.end; 3], count = 0, was_met = u64(Int(band.starts_met()))
  for at in band.start..band.end by word_bits {
    var first = copy start
    first[layout.bits] += at
    width = min(band.end - at, word_bits)
    met = points_met(margin, line, first, layout.bits, width)

    var changes = bits_between(0, width - 1) & (met ^ ((met <<% 1) | was_met))
    while changes != 0 {
      if count == band.piece_count { panic("a piece of a line crosses zero at most once") }
      crossings[count] = at + masks.first_set_bit(changes)
      count += 1
      changes = masks.clear_first_set_bit(changes)
    }

    was_met = met >> (word_bits - 1)
  }

  crossings
}

// Returns a bit for each of `width` points from `first` on. Any higher bits mean nothing.
inline fn points_met(margin: Margin, line: Line, first: Point, axis: Axis, width: Size) -> u64 {
  radius = F64(width - 1) / 2.0
  [value, slope, curve, lead] = line_about(line, F64(first[axis]) + radius)
  spread = (slope.abs() + (curve.abs() + lead.abs() * radius) * radius) * radius + margin.noise
  if value > spread { return u64.max_value() }
  if value < -spread { return 0 }

  [d, c, b, a] = line
  var values = [0.0; word_bits]
  for k in 0..word_bits {
    x = F64(first[axis]) + bit_offsets[k]
    values[k] = a.mul_add(x, b).mul_add(x, c).mul_add(x, d)
  }

  met = masks.bitmask_x64(k => values[k] >= margin.tolerance)
  missed = masks.bitmask_x64(k => values[k] < -margin.tolerance)
  doubtful = bits_between(0, width - 1) & ~(met | missed)
  if doubtful == 0 { met } else { met | exactly_met(margin.terms, first, axis, doubtful) }
}

const bit_offsets = offsets()

fn offsets() -> [F64; word_bits] {
  var row = [0.0; word_bits]
  for k in 0..word_bits { row[k] = F64(k) }
  row
}
