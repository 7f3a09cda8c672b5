// Settles a line that 32-bit floats can't. It evaluates each point of the band in doubles, and then
// exactly if need be.
import masks
import ./band { Band }
import ./cubic { Cubic }
import ./grid { Point }
import ./layout { Layout, bits_between, word_bits }
import ./margin { Margin }

// Returns the band's crossings on the line that begins at `start`. `cubic` is the margin's.
pub simd fn exact_crossings(
  margin: Margin,
  cubic: Cubic,
  band: Band,
  layout: Layout,
  start: Point,
) -> [Size; 3] {
  origin = [F64(start[layout.outer]), F64(start[layout.inner]), F64(start[layout.lanes])]
  [d, c, b, a] = cubic.about(origin).lines[0]
  tolerance = margin.tolerance
  var crossings = [band.end; 3], count = 0, was_met = u64(Int(band.starts_met()))
  for at in band.start..band.end by word_bits {
    var first = copy start, values = [0.0; word_bits]
    first[layout.bits] += at
    for k in 0..word_bits {
      x = F64(first[layout.bits]) + bit_offsets[k]
      values[k] = a.mul_add(x, b).mul_add(x, c).mul_add(x, d)
    }

    in_use = bits_between(0, min(band.end - at, word_bits) - 1)
    var met = masks.bitmask_x64(k => values[k] >= tolerance)
    doubtful = in_use & ~met & masks.bitmask_x64(k => values[k] >= -tolerance)
    if doubtful != 0 { met |= margin.exactly_met(first, layout.bits, doubtful) }

    var changes = in_use & (met ^ ((met <<% 1) | was_met))
    while changes != 0 {
      if count == band.piece_count { panic("a piece of a line crosses zero at most once") }
      crossings[count] = at + masks.first_set_bit(changes)
      count += 1
      changes = masks.clear_first_set_bit(changes)
    }

    was_met = met >> (word_bits - 1)
  }

  crossings
}

const bit_offsets = offsets()

fn offsets() -> [F64; word_bits] {
  var row = [0.0; word_bits]
  for k in 0..word_bits { row[k] = F64(k) }
  row
}
