// Why a valley's floor is a lower bound.
part of valley

spec fn exact_entry(terms: [Int], row: Factor, column: Factor) -> Int {
  require terms.size >= first_powers.size

  terms[places[row][column]] * if row == column { 2 } else { 1 }
}

spec fn exact_remainder(terms: [Int], pivot: Factor, row: Factor, column: Factor) -> Int {
  opaque

  require terms.size >= first_powers.size

  exact_entry(terms, pivot, pivot) * exact_entry(terms, row, column)
    - exact_entry(terms, pivot, row) * exact_entry(terms, pivot, column)
}

spec fn row_size(terms: [Int], pivot: Factor, row: Factor) -> Int {
  require terms.size >= first_powers.size

  exact_remainder(terms, pivot, row, 0).abs()
    + exact_remainder(terms, pivot, row, 1).abs()
    + exact_remainder(terms, pivot, row, 2).abs()
    + exact_remainder(terms, pivot, row, 3).abs()
    + exact_remainder(terms, pivot, row, 4).abs()
}

pub spec fn is_floor_above(terms: [Int], pivot: Factor, bar: Int) -> Bool {
  require terms.size >= first_powers.size

  middle = exact_remainder(terms, pivot, 0, 0)
  size = row_size(terms, pivot, 0)
    + row_size(terms, pivot, 1)
    + row_size(terms, pivot, 2)
    + row_size(terms, pivot, 3)
    + row_size(terms, pivot, 4)
  exact_entry(terms, pivot, pivot) > 0
    and middle - (size - middle.abs()) > 2 * exact_entry(terms, pivot, pivot) * bar
}

// A point whose coordinates are from -1 to 1, as five factors over the first of them.
pub spec fn are_factors(z: [Int]) -> Bool {
  z.size == factor_count
    and z[0] > 0
    and every factor in 0..factor_count { z[factor].abs() <= z[0] }
}

// The two factors of each of the first terms.
const pairs: [(Factor, Factor); 15] = [
  (0, 0),
  (0, 1),
  (0, 2),
  (0, 3),
  (0, 4),
  (1, 1),
  (1, 2),
  (1, 3),
  (1, 4),
  (2, 2),
  (2, 3),
  (2, 4),
  (3, 3),
  (3, 4),
  (4, 4),
]

pub spec fn pair_product(z: [Int], place: Int) -> Int {
  require z.size == factor_count, 0 <= place < first_powers.size

  z[pairs[place].0] * z[pairs[place].1]
}

// The sum of the first `count` terms, times the square of the first factor.
pub spec fn form(terms: [Int], z: [Int], count: Int) -> Int {
  require z.size == factor_count, count <= first_powers.size <= terms.size

  if count <= 0 {
    0
  } else {
    form(terms, z, count - 1) + terms[count - 1] * pair_product(z, count - 1)
  }
}

spec fn line(terms: [Int], row: Factor, z: [Int]) -> Int {
  opaque

  require terms.size >= first_powers.size, z.size == factor_count

  exact_entry(terms, row, 0) * z[0]
    + exact_entry(terms, row, 1) * z[1]
    + exact_entry(terms, row, 2) * z[2]
    + exact_entry(terms, row, 3) * z[3]
    + exact_entry(terms, row, 4) * z[4]
}

proof fn form_by_lines(terms: [Int], z: [Int]) {
  require terms.size >= first_powers.size, z.size == factor_count
  claim 2 * form(terms, z, 15)
    == z[0] * line(terms, 0, z)
      + z[1] * line(terms, 1, z)
      + z[2] * line(terms, 2, z)
      + z[3] * line(terms, 3, z)
      + z[4] * line(terms, 4, z)

  unfold form(terms, z, 15) 16
}

proof fn row_at_least(terms: [Int], pivot: Factor, row: Factor, z: [Int]) {
  require terms.size >= first_powers.size, are_factors(z)

  spec left = exact_entry(terms, pivot, pivot) * line(terms, row, z)
    - exact_entry(terms, pivot, row) * line(terms, pivot, z)
  spec first = exact_remainder(terms, pivot, row, 0)
  claim left * z[row]
    >= ((if row == 0 { first + first.abs() } else { 0 }) - row_size(terms, pivot, row)) * z[0]
      * z[0]

  (a, b, c, d) = (
    exact_remainder(terms, pivot, row, 1),
    exact_remainder(terms, pivot, row, 2),
    exact_remainder(terms, pivot, row, 3),
    exact_remainder(terms, pivot, row, 4),
  )
  prove left == first * z[0] + a * z[1] + b * z[2] + c * z[3] + d * z[4]

  product_at_most(a, z[1], a.abs(), z[0])
  product_at_most(b, z[2], b.abs(), z[0])
  product_at_most(c, z[3], c.abs(), z[0])
  product_at_most(d, z[4], d.abs(), z[0])
  rest = a.abs() + b.abs() + c.abs() + d.abs()
  if row == 0 {
    product_at_most(left - first * z[0], z[0], rest * z[0], z[0])
  } else {
    product_at_most(left, z[row], (first.abs() + rest) * z[0], z[0])
  }
}

pub proof fn floor_holds(terms: [Int], pivot: Factor, bar: Int, z: [Int]) {
  require terms.size >= first_powers.size, are_factors(z), is_floor_above(terms, pivot, bar)
  claim form(terms, z, first_powers.size) > bar * z[0] * z[0]

  (curvature, square) =
    (exact_entry(terms, pivot, pivot), line(terms, pivot, z) * line(terms, pivot, z))
  form_by_lines(terms, z)
  row_at_least(terms, pivot, 0, z)
  row_at_least(terms, pivot, 1, z)
  row_at_least(terms, pivot, 2, z)
  row_at_least(terms, pivot, 3, z)
  row_at_least(terms, pivot, 4, z)
  middle = exact_remainder(terms, pivot, 0, 0)
  floor = middle + middle.abs() - (
    row_size(terms, pivot, 0) + row_size(terms, pivot, 1) + row_size(terms, pivot, 2)
      + row_size(terms, pivot, 3) + row_size(terms, pivot, 4)
  )
  prove square
    == line(terms, pivot, z) * (
      exact_entry(terms, pivot, 0) * z[0] + exact_entry(terms, pivot, 1) * z[1]
        + exact_entry(terms, pivot, 2) * z[2] + exact_entry(terms, pivot, 3) * z[3]
        + exact_entry(terms, pivot, 4) * z[4]
    )

  above_the_floor(curvature, form(terms, z, 15), line(terms, pivot, z), floor, bar, z[0])
}

proof fn above_the_floor(curvature: Int, value: Int, root: Int, floor: Int, bar: Int, unit: Int) {
  require curvature > 0, unit > 0, floor > 2 * curvature * bar
  require curvature * 2 * value - root * root >= floor * unit * unit
  claim value > bar * unit * unit
}

pub spec fn factors_of(point: Point) -> [Int] { [1, point[0], point[1], point[2], point[3]] }

proof fn monomial_is_pair(place: Int, point: Point) {
  require 0 <= place < first_powers.size
  claim monomial(first_powers[place], point) == pair_product(factors_of(point), place)

  cases place
}

// Offsets as shares of their radii, over a common denominator.
pub spec fn shares_of(offset: Point, radius: Point) -> [Int] {
  opaque

  claim result.size == factor_count

  (a, b, c, d) = (max(radius[0], 1), max(radius[1], 1), max(radius[2], 1), max(radius[3], 1))
  [
    a * b * c * d,
    offset[0] * (b * c * d),
    offset[1] * (a * c * d),
    offset[2] * (a * b * d),
    offset[3] * (a * b * c),
  ]
}

proof fn one_share(offset: Int, radius: Int, others: Int) {
  require offset.abs() <= radius, others > 0
  claim (offset * others).abs() <= max(radius, 1) * others
  claim offset * (max(radius, 1) * others) == radius * (offset * others)
}

pub proof fn shares_are_factors(offset: Point, radius: Point) {
  require every axis in 0..4 { offset[axis].abs() <= radius[axis] }

  spec z = shares_of(offset, radius)
  claim are_factors(z)
  claim every factor in 0..factor_count {
    factors_of(offset)[factor] * z[0] == factors_of(radius)[factor] * z[factor]
  }

  (a, b, c, d) = (max(radius[0], 1), max(radius[1], 1), max(radius[2], 1), max(radius[3], 1))
  one_share(offset[0], radius[0], b * c * d)
  one_share(offset[1], radius[1], a * c * d)
  one_share(offset[2], radius[2], a * b * d)
  one_share(offset[3], radius[3], a * b * c)
}

pub proof fn first_term_by_shares(place: Int, offset: Point, radius: Point) {
  require 0 <= place < first_powers.size, every axis in 0..4 { offset[axis].abs() <= radius[axis] }

  spec z = shares_of(offset, radius)
  claim monomial(first_powers[place], offset) * (z[0] * z[0])
    == monomial(first_powers[place], radius) * pair_product(z, place)
  claim pair_product(z, place).abs() <= z[0] * z[0]

  shares_are_factors(offset, radius)
  monomial_is_pair(place, offset)
  monomial_is_pair(place, radius)
  (j, k) = pairs[place]
  (near, far) = (factors_of(offset), factors_of(radius))
  prove near[j] * z[0] == far[j] * z[j] and near[k] * z[0] == far[k] * z[k]
  product_at_most(z[j], z[k], z[0], z[0])
}
