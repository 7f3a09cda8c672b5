// The steps that move a polynomial's origin to a new center, by repeated synthetic division, and
// the proof that they leave its value alone.
//
// Write each coordinate x as center + offset. A term starts as a product of x's. Each step turns
// one of them into an offset, and adds the part with the center to the term that's one power lower.
import ./grid { Axis, Point, axis_count }
import ./polynomial { Powers, max_degree, monomial }

// `from` and `to` are positions in the list of terms.
pub data Step { from: u16, to: u16, axis: u8 } where axis < axis_count

// With each term's powers, it holds all the lower ones, since moving the origin fills those in.
pub type Schedule { pub readonly powers: List<Powers>, pub readonly steps: List<Step> }
  claim is_legal(@powers, @steps) and is_complete(@powers, @steps)

// The schedule's powers start with these, in the same order.
pub fn Schedule.new(take powers: List<Powers>) -> Schedule {
  claim powers.is_prefix_of(result.powers)

  steps = propose_steps(edit powers)
  if not check_steps(powers, steps) { panic("synthetic division moves every term") }
  Schedule { powers, steps }
}

// Lists the steps on each axis, and adds the terms that they need.
fn propose_steps(edit powers: List<Powers>) -> List<Step> {
  claim (old powers).is_prefix_of(powers)

  var places = Map<Powers, Size>()
  for place, term in powers { places[term] = place }

  var by_power = List.filled(axis_count * (max_degree + 1), List<Step>()), from = 0
  while from < powers.size {
    term = powers[from]
    for axis, power in term {
      if power == 0 { continue }

      var lower = copy term
      lower[axis] -= 1
      to = places.get_or_insert(lower, powers.size)
      if to == powers.size { powers.push(lower) }
      step = Step { from: u16(from), to: u16(to), axis: u8(axis) }
      by_power[axis * (max_degree + 1) + power].push(step)
    }

    from += 1
  }

  var steps = List<Step>()
  for on_axis in by_power.chunks(max_degree + 1) {
    for lowest in 1..on_axis.size {
      for same_power in reverse on_axis[lowest..] { steps.extend(same_power) }
    }
  }

  steps
}

fn check_steps(powers: [Powers], steps: [Step]) -> Bool {
  claim if result { is_legal(powers, steps) and is_complete(powers, steps) }

  var turned = List<Powers>.filled(powers.size, [0; axis_count])
  for done, Step { from, to, axis } in steps {
    invariant turned.size == powers.size and is_legal(powers, steps[..done])
    invariant every place in 0..powers.size {
      every each_axis in 0..axis_count {
        turned[place][each_axis] == turns(steps[..done], place, each_axis)
      }
    }

    var higher = copy powers[to]
    higher[axis] += 1
    if powers[from] != higher or turned[from] != turned[to] or turned[to][axis] > powers[to][axis] {
      return false
    }

    turned[from][axis] += 1
  }

  turned == powers
}

// How many of a term's coordinates on this axis the steps turn into offsets.
spec fn turns(steps: [Step], place: Int, axis: Int) -> Int {
  steps.count(step => step.from == place and step.axis == axis)
}

// True if the step's two terms differ by just one coordinate, which isn't an offset yet.
spec fn may_follow(powers: [Powers], done: [Step], step: Step) -> Bool {
  step.from < powers.size
    and step.to < powers.size
    and turns(done, step.to, step.axis) <= powers[step.to][step.axis]
    and every axis in 0..axis_count {
      powers[step.from][axis] == powers[step.to][axis] + (if axis == step.axis { 1 } else { 0 })
        and turns(done, step.from, axis) == turns(done, step.to, axis)
    }
}

pub spec fn is_legal(powers: [Powers], steps: [Step]) -> Bool {
  last = steps.last() else return true
  done = steps[..steps.size - 1]
  is_legal(powers, done) and may_follow(powers, done, last)
}

spec fn is_complete(powers: [Powers], steps: [Step]) -> Bool {
  every place in 0..powers.size {
    every axis in 0..axis_count { turns(steps, place, axis) == powers[place][axis] }
  }
}

spec fn factor(offset: Int, x: Int, turned: Int, power: Int) -> Int {
  opaque
  offset.power(turned) * x.power(power - turned)
}

// What a term's coefficient is multiplied by, after these steps.
pub spec fn basis(powers: Powers, steps: [Step], place: Int, offset: Point, x: Point) -> Int {
  opaque
  factor(offset[0], x[0], turns(steps, place, 0), powers[0])
    * factor(offset[1], x[1], turns(steps, place, 1), powers[1])
    * factor(offset[2], x[2], turns(steps, place, 2), powers[2])
    * factor(offset[3], x[3], turns(steps, place, 3), powers[3])
}

pub proof fn basis_at_start(powers: Powers, place: Int, offset: Point, x: Point) {
  claim basis(powers, [], place, offset, x) == monomial(powers, x)
}

pub proof fn Schedule.basis_at_end(self, place: Int, offset: Point, x: Point) {
  require 0 <= place < @powers.size
  claim basis(@powers[place], @steps, place, offset, x) == monomial(@powers[place], offset)
}

proof fn basis_of_another(
  powers: Powers,
  done: [Step],
  step: Step,
  place: Int,
  offset: Point,
  x: Point,
) {
  require place != step.from
  claim basis(powers, done + [step], place, offset, x) == basis(powers, done, place, offset, x)
}

proof fn basis_of_from(powers: [Powers], done: [Step], step: Step, offset: Point, x: Point) {
  require may_follow(powers, done, step)

  spec lower = basis(powers[step.to], done, step.to, offset, x)
  claim basis(powers[step.from], done, step.from, offset, x) == lower * x[step.axis]
  claim basis(powers[step.from], done + [step], step.from, offset, x) == lower * offset[step.axis]

  unfold basis(powers[step.to], done, step.to, offset, x)
  (axis, power) = (step.axis, powers[step.to][step.axis])
  turned = turns(done, step.to, axis)
  prove every other in 0..axis_count {
    turns(done + [step], step.from, other)
      == turns(done, step.to, other) + (if other == axis { 1 } else { 0 })
  }

  prove factor(offset[axis], x[axis], turned + 1, power + 1)
    == factor(offset[axis], x[axis], turned, power) * offset[axis]
  cases step.axis
}

// The terms' values, after some steps.
pub spec fn values(
  powers: [Powers],
  steps: [Step],
  coefficients: [Int],
  offset: Point,
  x: Point,
) -> [Int] {
  opaque

  require coefficients.size == powers.size
  claim result.size == powers.size
  claim every place in 0..powers.size {
    result[place] == coefficients[place] * basis(powers[place], steps, place, offset, x)
  }

  range_list(0, powers.size)
    .map(place => coefficients[place] * basis(powers[place], steps, place, offset, x))
}

// The coefficients after one more step.
pub spec fn stepped(coefficients: [Int], step: Step, center: Point) -> [Int] {
  if step.from >= coefficients.size or step.to >= coefficients.size { return coefficients }
  coefficients.with_item_at(
    step.to,
    coefficients[step.to] + coefficients[step.from] * center[step.axis],
  )
}

pub spec fn recentered(coefficients: [Int], steps: [Step], center: Point) -> [Int] {
  claim result.size == coefficients.size

  last = steps.last() else return coefficients
  stepped(recentered(coefficients, steps[..steps.size - 1], center), last, center)
}

// A step splits its term's value, which is `share` times x, between that term and the lower one.
pub proof fn step_splits(
  powers: [Powers],
  done: [Step],
  step: Step,
  coefficients: [Int],
  center: Point,
  offset: Point,
  x: Point,
) {
  require coefficients.size == powers.size, may_follow(powers, done, step)

  spec was = values(powers, done, coefficients, offset, x)
  spec share = coefficients[step.from] * basis(powers[step.to], done, step.to, offset, x)
  claim step.from != step.to and was[step.from] == share * x[step.axis]
  claim values(powers, done + [step], stepped(coefficients, step, center), offset, x)
    == was
      .with_item_at(step.to, was[step.to] + share * center[step.axis])
      .with_item_at(step.from, share * offset[step.axis])

  basis_of_from(powers, done, step, offset, x)
  now = values(powers, done + [step], stepped(coefficients, step, center), offset, x)
  basis_of_another(powers[step.to], done, step, step.to, offset, x)
  prove every place in 0..powers.size {
    place == step.from or place == step.to or now[place] == was[place]
  } by {
    basis_of_another(powers[place], done, step, place, offset, x)
  }
}

pub proof fn value_is_kept(
  powers: [Powers],
  steps: [Step],
  coefficients: [Int],
  center: Point,
  offset: Point,
  x: Point,
) {
  require coefficients.size == powers.size, is_legal(powers, steps)
  require every axis in 0..axis_count { x[axis] == center[axis] + offset[axis] }
  claim values(powers, steps, recentered(coefficients, steps, center), offset, x).sum()
    == values(powers, [], coefficients, offset, x).sum()

  if steps.last() is some(last) {
    done = steps[..steps.size - 1]
    value_is_kept(powers, done, coefficients, center, offset, x)
    step_splits(powers, done, last, recentered(coefficients, done, center), center, offset, x)
  }
}

pub proof fn each_step_may_follow(powers: [Powers], steps: [Step], at: Int) {
  require is_legal(powers, steps), 0 <= at < steps.size
  claim may_follow(powers, steps[..at], steps[at])

  if at < steps.size - 1 { each_step_may_follow(powers, steps[..steps.size - 1], at) }
}
