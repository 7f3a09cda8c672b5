// Where the values that the press's panel takes meet those of a setting's grid.
part proofs/panel

import big { Integer }
import ./fraction { power_of_ten }
import ./grid { Point, axis_count }
import ./lattice { Lattice, Marks }
import ./multiples { exact_quotient, extended_gcd, is_no_multiple }
import ./plan { Plan, Setting }
import ./ratio { Ratio, Unbounded }

// True if these digits, with the card's places, are the coordinate's value.
pub spec fn shows(setting: Setting, digits: Int, coordinate: Int) -> Bool {
  Ratio.decimal(digits, setting.card_places()).is_same(setting.value(coordinate))
}

pub spec fn is_on_grid(setting: Setting, digits: Int) -> Bool {
  any coordinate: Unbounded { shows(setting, digits, coordinate.value) }
}

// A setting's usual places show all of its grid, so only a panel's own places leave any out.
pub spec fn takes(setting: Setting, coordinate: Int) -> Bool {
  any digits: Unbounded { shows(setting, digits.value, coordinate) }
}

pub spec fn can_key_in(point: Point, plan: Plan) -> Bool {
  every axis in 0..axis_count { takes(plan.settings[axis], point[axis]) }
}

// A setting's values, scaled until they're whole. A coordinate is at `start` plus that many times
// `step`, and the panel's values are `tick` apart.
data Scale { start: Integer, step: Integer, tick: Integer }

spec fn Scale.shows(self, digits: Int, coordinate: Int) -> Bool {
  digits * @tick.value() == @start.value() + coordinate * @step.value()
}

fn Scale.of(setting: Setting) -> Scale {
  claim result.step.value() > 0 and result.tick.value() > 0
  claim every digits: Unbounded {
    every coordinate: Unbounded {
      result.shows(digits.value, coordinate.value) == shows(setting, digits.value, coordinate.value)
    }
  }

  (start, step, power) = (setting.start, setting.step, power_of_ten(setting.card_places()))
  Scale {
    start: start.numerator().mul(step.denominator()).mul(power),
    step: step.numerator().mul(start.denominator()).mul(power),
    tick: start.denominator().mul(step.denominator()),
  }
}

// Returns the coordinate whose value has these digits, or none if they fall between two.
fn coordinate_of(setting: Setting, digits: Integer) -> Integer? {
  claim if result is some(coordinate) {
    shows(setting, digits.value(), coordinate.value())
  } else {
    not is_on_grid(setting, digits.value())
  }

  scale = Scale.of(setting)
  offset = digits.mul(scale.tick).sub(scale.start)
  division = offset.div_rem_floor(scale.step) else never
  spec keyed = Unbounded { value: digits.value() }
  spec found = Unbounded { value: division.quotient.value() }
  prove scale.shows(keyed.value, found.value) == shows(setting, keyed.value, found.value)
  if division.remainder.is_zero() { division.quotient } else { none }
}

// True if no value from the first digits to the last falls between the setting's grid points.
pub fn are_on_grid(setting: Setting, first: Integer, last: Integer) -> Bool {
  require first.compare(last) <= 0
  claim result == every digits: Unbounded {
    if first.value() <= digits.value <= last.value() { is_on_grid(setting, digits.value) }
  }

  // The values are evenly spaced, so the first two settle it.
  at_first = coordinate_of(setting, first) else return false
  if first.compare(last) == 0 { return true }

  at_second = coordinate_of(setting, first.add_int(1)) else return false
  prove every digits: Unbounded { is_on_grid(setting, digits.value) } by {
    evenly_spaced(setting, first.value(), at_first.value(), at_second.value(), digits.value)
  }

  true
}

// Returns the grid points that can be keyed in, if there are any.
pub fn panel_points(plan: Plan) -> Lattice? {
  claim every point: Point {
    if plan.has(point) {
      can_key_in(point, plan) == (result is some(lattice) and lattice.has(point))
    }
  }

  [a, b, c, d] = plan.settings else never
  Lattice { marks: [try marks_of(a), try marks_of(b), try marks_of(c), try marks_of(d)] }
}

// Returns the coordinates that the panel takes, if there are any.
fn marks_of(setting: Setting) -> Marks? {
  claim every coordinate in 0..=setting.steps {
    takes(setting, coordinate) == (result is some(marks) and marks.has(coordinate))
  }

  scale = Scale.of(setting)
  prove every coordinate: Int { takes(setting, coordinate) == scale.takes(coordinate) }

  (first, stride) = try scale.coordinates_on_ticks()
  end = Integer.from_int(setting.steps + 1)
  if first.compare(end) >= 0 { return none }

  // A stride that's longer than the grid leaves just the first coordinate, whatever its size.
  shortened = if stride.compare(end) < 0 { stride } else { end }
  Marks { first: first.to_int() else never, stride: shortened.to_int() else never }
}

spec fn Scale.takes(self, coordinate: Int) -> Bool {
  any digits: Unbounded { @shows(digits.value, coordinate) }
}

// Returns the first coordinate that lands on a tick, and how far apart those are.
fn Scale.coordinates_on_ticks(self) -> (Integer, Integer)? {
  proved require @step.value() > 0 and @tick.value() > 0
  claim if result is some((first, stride)) { 0 <= first.value() < stride.value() }
  claim every coordinate: Int {
    @takes(coordinate)
      == (result is some((first, stride)) and coordinate.floor_mod(stride.value()) == first.value())
  }

  (common, steps, ticks) = extended_gcd(@step, @tick)
  (rise, stride) = (exact_quotient(@step, common), exact_quotient(@tick, common))
  start = @start.div_rem_floor(common) else never
  first = start.quotient.mul(steps).neg().div_rem_floor(stride) else never
  if not start.remainder.is_zero() {
    prove every coordinate: Int {
      every digits: Unbounded { not @shows(digits.value, coordinate) }
    } by {
      count = digits.value * stride.value() - coordinate * rise.value()
      is_no_multiple(common.value(), start.quotient.value(), start.remainder.value(), count)
    }

    return none
  }

  spec reduced = Scale { start: start.quotient, step: rise, tick: stride }
  prove every coordinate: Int {
    @takes(coordinate) == (coordinate.floor_mod(stride.value()) == first.remainder.value())
  } by {
    @is_multiple_of(reduced, common.value(), coordinate)
    reduced.is_solved_by(
      steps.value(),
      ticks.value(),
      first.quotient.value(),
      first.remainder.value(),
      coordinate,
    )
  }

  (first.remainder, stride)
}
