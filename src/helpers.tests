// Slow and obvious ways to make the values that several modules' tests need.
import scan
import sim
import ./counts { Counts }
import ./formula
import ./fraction { Fraction }
import ./grid { Point, Region, axis_count }
import ./layout { Layout }
import ./margin { Margin }
import ./polynomial { Polynomial }
import ./tile { Tile }

pub fn points_of(region: Region) -> List<Point> {
  var points = List<Point>()
  for a in region.low[0]..=region.high[0] {
    for b in region.low[1]..=region.high[1] {
      for c in region.low[2]..=region.high[2] {
        for d in region.low[3]..=region.high[3] { points.push([a, b, c, d]) }
      }
    }
  }

  points
}

// Any one of the region's axes may span a few words, and another a few vectors.
pub fn any_region() -> Region {
  var low = [0; axis_count], high = [0; axis_count]
  (longest, long) = (Sim.below(axis_count), Sim.below(axis_count))
  for axis in 0..axis_count {
    max_length = if axis == longest { 140 } else if axis == long { 20 } else { 3 }
    low[axis] = Sim.below(3)
    high[axis] = low[axis] + Sim.below(max_length)
  }

  Region { low, high }
}

pub fn any_point_in(region: Region) -> Point {
  var point = region.low
  for axis in 0..axis_count { point[axis] += Sim.below(region.length(axis)) }
  point
}

// Returns the polynomial for a formula in the coordinates a, b, c and d.
pub fn polynomial_of(text: Str) -> Polynomial {
  var names: formula.Names = Map(), input = scan.new(text)
  for axis, name in ["a", "b", "c", "d"] {
    names[name] = Polynomial.linear(axis, Fraction.of(0), Fraction.of(1))
  }

  polynomial = formula.read_formula(edit input, names)
  input.expect_end()
  polynomial
}

// Returns margins that all points meet but these.
pub fn margins_without(grid: Region, failures: [Point]) -> List<Margin> {
  failures.map(([a, b, c, d]) => {
    Margin.new(polynomial_of("(a - {a})^2 + (b - {b})^2 + (c - {c})^2 + (d - {d})^2 - 1"), grid)
  })
}

// A coefficient times some coordinates, whose axes may repeat.
pub data Product { coefficient: Int, axes: List<Int> }

fn any_product() -> Product {
  degree = Sim.below(sim.one_of([3, 3, 9]))
  favorite = Sim.below(4)
  axes = List.filled_by(degree, _ => sim.one_of([favorite, favorite, Sim.below(4)]))
  Product { coefficient: Sim.below(2001) - 1000, axes }
}

fn value_at(products: [Product], point: Point) -> i128 {
  var sum: i128 = 0
  for product in products {
    var value = i128(product.coefficient)
    for axis in product.axes { value *= point[axis] }
    sum += value
  }

  sum
}

// A margin that's worked out a point at a time, in whole numbers. It's met where the products add
// up to `limit` or more. A positive scale changes no sign, and a long one makes floats round.
pub data PlainMargin { products: List<Product>, limit: i128, scale: Text }

// Returns a margin that's zero at some point of the region.
pub fn any_plain_margin(region: Region) -> PlainMargin {
  margin_of(List.filled_by(1 + Sim.below(5), _ => any_product()), any_point_in(region))
}

fn margin_of(take products: List<Product>, zero: Point) -> PlainMargin {
  PlainMargin {
    limit: value_at(products, zero),
    products,
    scale: sim.one_of(["1", "0.1", "1.2345678901234567891", "7e300"]),
  }
}

// Returns a product of up to three planes that cut through the region, so that a line can cross
// zero up to three times. Half the time it's then bent by another term, and moved up or down.
pub fn any_cubic_margin(region: Region) -> PlainMargin {
  var products: List<Product> = [Product { coefficient: sim.one_of([1, -1]), axes: [] }]
  var zero = region.low
  for _ in 0..sim.one_of([1, 2, 2, 3, 3, 3]) {
    zero = any_point_in(region)
    plane = any_plane_through(zero)
    products = products.flat_map(left => plane.map(right => Product {
      coefficient: left.coefficient * right.coefficient,
      axes: left.axes + right.axes,
    }))
  }

  if Sim.below(2) == 0 { return margin_of(products, zero) }

  products.push(Product { coefficient: 1, axes: List.filled_by(Sim.below(4), _ => Sim.below(4)) })
  margin_of(products, any_point_in(region))
}

fn any_plane_through(point: Point) -> List<Product> {
  var plane = List<Product>(), steepest = sim.one_of([1, 9, 999])
  for axis in 0..axis_count {
    plane.push(Product { coefficient: Sim.below(2 * steepest + 1) - steepest, axes: [axis] })
  }

  plane.push(Product { coefficient: -Int(value_at(plane, point)), axes: [] })
  plane
}

pub fn PlainMargin.at(self, point: Point) -> i128 { value_at(@products, point) - @limit }

pub fn PlainMargin.is_met(self, point: Point) -> Bool { @at(point) >= 0 }

pub fn PlainMargin.polynomial(self) -> Polynomial {
  names = ["a", "b", "c", "d"]
  sum = @products
    .map(product => "{product.coefficient}" + product.axes.map(axis => "*{names[axis]}").join(""))
    .join(" + ")
  polynomial_of("{@scale} * ({sum} - {@limit})")
}

pub fn any_part_of(region: Region) -> Region {
  low = any_point_in(region)
  Region { low, high: any_point_in(Region { low, high: region.high }) }
}

// Returns a tile of up to some 6,000 points, in any of its shapes.
pub fn any_tile() -> Tile {
  var high = [0; axis_count]
  high[Sim.below(axis_count)] = 1
  layout = Layout.of(Region { low: [0; axis_count], high })
  [y, z, t, x] = sim.one_of([[16, 16, 2, 10], [2, 2, 16, 40], [1, 2, 3, 400], [3, 3, 3, 80]])
  low = layout.by_axis(Sim.below(9), Sim.below(9), Sim.below(9), Sim.below(900))
  high = layout.by_axis(Sim.below(y), Sim.below(z), Sim.below(t), 2 + Sim.below(x))
  for axis in 0..axis_count { high[axis] += low[axis] }
  Tile.of(layout.for_part(Region { low, high }))
}

// The plain version of a sweep, which asks `is_met` about one margin and point at a time.
pub fn plain_counts(region: Region, margin_count: Size, is_met: fn(Int, Point) -> Bool) -> Counts {
  var counts = Counts.none_yet(margin_count)
  for point in points_of(region) {
    var passes = true
    for index in 0..margin_count {
      if is_met(index, point) { continue }
      counts.misses[index] += 1
      passes = false
    }

    if passes { counts.passing += 1 } else { counts.failing += 1 }
  }

  counts
}
