// Looks at every point of a small region, in fixed point, and then exactly where that's too near
// zero. It's slower than the sweep's vector code, but it's proved.
part proofs/scan

import ./fixed { Fixed, Share, error, is_share, one, product_error, share_of, times }
import ./grid { Axis, Point, Region, axis_count }
import ./layout { word_bits }
import ./polynomial { max_degree, monomial }
import ./whole { Term, degree_of, exactly_met, is_met_in, value_of }

// The most that a term's error grows by when one coordinate is multiplied in.
const error_per_axis = product_error * max_degree

// The most that a term is off by, once they all have been.
const term_error = 1 + axis_count * error_per_axis

// The lines run along `axis`, where the polynomial has this degree. `shares` has the coordinate of
// each of their points, from `first` on.
type Scan { fixed: read Fixed, axis: Axis, degree: Size, first: Size, shares: List<Share> }
  claim @degree <= max_degree and every term in @fixed.terms { term.powers[@axis] <= @degree }
  claim @shares.size <= word_bits
  claim every k, share in @shares { is_share(share, @first + k, @fixed.spans[@axis]) }

pub fn is_met_at_each_point(fixed: Fixed, region: Region) -> Bool {
  claim result == is_met_in(fixed.terms, region)

  axis = region.longest_axis()
  if region.length(axis) > word_bits { panic("a scan's lines fit in a word") }

  first = region.low[axis]
  shares = List.filled_by(region.length(axis), k => share_of(first + k, fixed.spans[axis]))
  scan = Scan { fixed, axis, degree: degree_of(fixed.terms, axis), first, shares }
  scan.is_met(region, 0, fixed.coefficients, proof_only(fixed.spans))
}

// The region has one coordinate on each axis before `next`, apart from the lines' own. Those have
// been multiplied into `values`, which are the terms' values at `corner`.
fn Scan.is_met(self, region: Region, next: Size, values: [Int], corner: ProofOnly<Point>) -> Bool {
  proved require next <= axis_count and @has_reached(region, next, corner)
  proved require are_near(@fixed, values, corner, 1 + next * error_per_axis)
  claim result == is_met_in(@fixed.terms, region)

  if next == axis_count { return @is_line_met(region, values, corner) }
  if next == @axis { return @is_met(region, next + 1, values, corner) }

  var scaled = copy values
  for x in region.low[next]..region.high[next] + 1 {
    invariant every point: Point {
      if region.has(point) and point[next] < x { value_of(@fixed.terms, point) >= 0 }
    }

    multiply_in(@fixed, values, next, x, edit scaled, corner, proof_only(1 + next * error_per_axis))
    part = region.slice(next, x, x)
    if not @is_met(part, next + 1, scaled, proof_only(corner.with_item_at(next, x))) {
      return false
    }
  }

  true
}

// Works out the terms' values where the coordinate on `axis` is x, from those at its far end.
inline fn multiply_in(
  fixed: Fixed,
  values: [Int],
  axis: Axis,
  x: Int,
  edit scaled: [Int],
  corner: ProofOnly<Point>,
  slack: ProofOnly<Int>,
) {
  proved require are_near(fixed, values, corner, slack) and corner[axis] == fixed.spans[axis]
  proved require scaled.size == values.size
  claim are_near(fixed, scaled, corner.with_item_at(axis, x), slack + error_per_axis)

  share = share_of(x, fixed.spans[axis])
  for done, term in fixed.terms {
    invariant every at in 0..done {
      is_near(
        fixed,
        fixed.terms[at],
        scaled[at],
        corner.with_item_at(axis, x),
        slack + error_per_axis,
      )
    }

    var value = values[done]
    proof before_multiplying(fixed, term, value, corner, axis, x, slack)
    for count in 0..term.powers[axis] {
      // Each product adds a little to the term's error.
      invariant is_partly_multiplied(fixed, term, value, corner, axis, x, slack, count)

      proof multiplying_once(fixed, term, value, corner, axis, x, slack, count, share)
      value = times(value, share)
    }

    proof after_multiplying(fixed, term, value, corner, axis, x, slack)
    scaled[done] = value
  }
}

fn Scan.is_line_met(self, region: Region, values: [Int], corner: ProofOnly<Point>) -> Bool {
  proved require @has_reached(region, axis_count, corner)
    and are_near(@fixed, values, corner, term_error)
  claim result == is_met_in(@fixed.terms, region)

  line = @line_of(values, corner)
  noise = values.size * term_error + error_per_axis
  var doubtful: u64 = 0
  for k, share in @shares {
    invariant every bit in 0..word_bits {
      if has_bit(doubtful, bit) { bit < k } else if bit < k { @value_at(region, bit) >= 0 }
    }

    value = @evaluate(line, share, proof_only(@first + k), corner)
    proof @shows_sign(region, corner, k, value, noise)
    if value + @fixed.unit > noise { continue }
    if value < -noise { return false }
    doubtful |= u64(1) << k
  }

  proof @line_is_region(region, corner)
  doubtful == 0 or exactly_met(@fixed.terms, region.low, @axis, doubtful) == doubtful
}

// The coefficients of a polynomial in one coordinate, with the constant first.
type Line = [Int; max_degree + 1]

inline fn Scan.line_of(self, values: [Int], corner: ProofOnly<Point>) -> Line {
  proved require are_near(@fixed, values, corner, term_error)
    and corner[@axis] == @fixed.spans[@axis]
  claim @is_line_of(@fixed.terms, result, corner)

  var line = [0; max_degree + 1]
  for done, term in @fixed.terms {
    // A coefficient's error is at most the sum of its terms' errors.
    invariant @is_line_of(@fixed.terms[..done], line, corner)

    proof @adding_a_term(done, line, values[done], corner)
    line[term.powers[@axis]] += values[done]
  }

  line
}

// Evaluates the line at x by Horner's rule.
inline fn Scan.evaluate(
  self,
  line: Line,
  share: Share,
  x: ProofOnly<Int>,
  corner: ProofOnly<Point>,
) -> Int {
  proved require @is_line_of(@fixed.terms, line, corner) and is_share(share, x, @fixed.spans[@axis])
  claim @is_horner_sum(result, 0, x, corner)

  var value = line[@degree]
  proof @horner_starts(line, x, corner)
  for power in reverse 0..@degree {
    // The value stands for the terms of this power or more.
    invariant @is_horner_sum(value, power, x, corner)

    proof @horner_steps(line, value, power, share, x, corner)
    value = times(value, share) + line[power]
  }

  value
}
