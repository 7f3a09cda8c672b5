// Finds the floor of a valley, by completing the square.
//
// Adding up the sizes of a polynomial's terms says little about a valley that runs across the axes.
// But a square is never negative, so one can be taken out first, and what's left is nearly flat.
import ./polynomial { Powers, monomial }

part proofs/valley

import ./fixed { product_at_most }
import ./grid { Point }

// The terms of degree 2 at most. The constant comes first, and then the term for each axis alone.
pub const first_powers: [Powers; 15] = [
  [0, 0, 0, 0],
  [1, 0, 0, 0],
  [0, 1, 0, 0],
  [0, 0, 1, 0],
  [0, 0, 0, 1],
  [2, 0, 0, 0],
  [1, 1, 0, 0],
  [1, 0, 1, 0],
  [1, 0, 0, 1],
  [0, 2, 0, 0],
  [0, 1, 1, 0],
  [0, 1, 0, 1],
  [0, 0, 2, 0],
  [0, 0, 1, 1],
  [0, 0, 0, 2],
]

// Each of those is a product of two factors. Factor 0 is the number 1, and then come the axes.
const factor_count = 5
pub type Factor = Int where 0 <= it < factor_count

const places: [[Size; factor_count]; factor_count] = [
  [0, 1, 2, 3, 4],
  [1, 5, 6, 7, 8],
  [2, 6, 9, 10, 11],
  [3, 7, 10, 12, 13],
  [4, 8, 11, 13, 14],
]

// An entry of the symmetric matrix whose quadratic form is twice the first terms.
inline fn entry(terms: [Int], row: Factor, column: Factor) -> Int {
  require terms.size >= first_powers.size
  claim result == exact_entry(terms, row, column)

  terms[places[row][column]] * if row == column { 2 } else { 1 }
}

pub inline fn most_curved(terms: [Int]) -> Factor {
  require terms.size >= first_powers.size

  var most: Factor = 1
  for factor in 2..factor_count {
    if entry(terms, factor, factor) > entry(terms, most, most) { most = factor }
  }

  most
}

// True if taking out a square along `pivot` shows that the first terms add up to more than `bar`,
// while each coordinate runs from -1 to 1.
pub fn has_floor_above(terms: [Int], pivot: Factor, bar: Int) -> Bool {
  require terms.size >= first_powers.size
  claim result == is_floor_above(terms, pivot, bar)

  curvature = entry(terms, pivot, pivot)
  if curvature <= 0 { return false }

  var size: i128 = 0
  for row in 0..factor_count {
    for column in 0..factor_count { size += remainder(terms, pivot, row, column).abs() }
  }

  middle = remainder(terms, pivot, 0, 0)
  middle - (size - middle.abs()) > 2 * i128(curvature) * bar
}

// An entry of what's left without the square, times the pivot's curvature.
inline fn remainder(terms: [Int], pivot: Factor, row: Factor, column: Factor) -> i128 {
  require terms.size >= first_powers.size
  claim result == exact_remainder(terms, pivot, row, column)

  i128(entry(terms, pivot, pivot)) * entry(terms, row, column)
    - i128(entry(terms, pivot, row)) * entry(terms, pivot, column)
}
