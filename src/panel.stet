// Where the values that the press's panel takes meet those of a setting's grid.
import big { Integer }
import ./fraction { power_of_ten }
import ./plan { Setting }
import ./ratio { Ratio, Whole }

// True if these digits, with the card's places, are the coordinate's value.
pub spec fn shows(setting: Setting, digits: Int, coordinate: Int) -> Bool {
  Ratio.decimal(digits, setting.card_places()).is_same(setting.value(coordinate))
}

pub spec fn is_on_grid(setting: Setting, digits: Int) -> Bool {
  any coordinate: Whole { shows(setting, digits, coordinate.value) }
}

// A setting's values, scaled until they're whole. A coordinate is at `start` plus that many times
// `step`, and the panel's values are `tick` apart.
data Scale { start: Integer, step: Integer, tick: Integer }

spec fn Scale.shows(self, digits: Int, coordinate: Int) -> Bool {
  digits * @tick.value() == @start.value() + coordinate * @step.value()
}

fn Scale.of(setting: Setting) -> Scale {
  claim result.step.value() > 0 and result.tick.value() > 0
  claim every digits: Whole {
    every coordinate: Whole {
      result.shows(digits.value, coordinate.value) == shows(setting, digits.value, coordinate.value)
    }
  }

  (start, step, power) = (setting.start, setting.step, power_of_ten(setting.card_places()))
  Scale {
    start: start.numerator().mul(step.denominator()).mul(power),
    step: step.numerator().mul(start.denominator()).mul(power),
    tick: start.denominator().mul(step.denominator()),
  }
}

// Returns the coordinate whose value has these digits, or none if they fall between two.
fn coordinate_of(setting: Setting, digits: Integer) -> Integer? {
  claim if result is some(coordinate) {
    shows(setting, digits.value(), coordinate.value())
  } else {
    not is_on_grid(setting, digits.value())
  }

  scale = Scale.of(setting)
  spec keyed = Whole { value: digits.value() }
  prove every coordinate: Whole {
    scale.shows(keyed.value, coordinate.value) == shows(setting, keyed.value, coordinate.value)
  }

  offset = digits.mul(scale.tick).sub(scale.start)
  division = offset.div_rem_floor(scale.step) else never
  spec found = Whole { value: division.quotient.value() }
  prove scale.shows(keyed.value, found.value) == shows(setting, keyed.value, found.value)
  if division.remainder.is_zero() { division.quotient } else { none }
}

// True if no value from the first digits to the last falls between the setting's grid points.
pub fn are_on_grid(setting: Setting, first: Integer, last: Integer) -> Bool {
  require first.compare(last) <= 0
  claim result == every digits: Whole {
    if first.value() <= digits.value <= last.value() { is_on_grid(setting, digits.value) }
  }

  spec one = Whole { value: first.value() }
  spec two = Whole { value: first.value() + 1 }
  prove is_on_grid(setting, one.value) == is_on_grid(setting, first.value())
  prove is_on_grid(setting, two.value) == is_on_grid(setting, first.value() + 1)

  // The values are evenly spaced, so the first two settle it.
  at_first = coordinate_of(setting, first) else return false
  proof is_on_grid_at(setting, first.value(), Whole { value: at_first.value() })
  if first.compare(last) == 0 { return true }

  at_second = coordinate_of(setting, first.add_int(1)) else return false
  prove every digits: Whole { is_on_grid(setting, digits.value) } by {
    evenly_spaced(setting, first.value(), at_first.value(), at_second.value(), digits.value)
  }

  true
}

proof fn is_on_grid_at(setting: Setting, digits: Int, coordinate: Whole) {
  require shows(setting, digits, coordinate.value)
  claim is_on_grid(setting, digits)
}

proof fn evenly_spaced(setting: Setting, first: Int, at_first: Int, at_second: Int, digits: Int) {
  require shows(setting, first, at_first), shows(setting, first + 1, at_second)
  claim is_on_grid(setting, digits)

  coordinate = Whole { value: at_first + (digits - first) * (at_second - at_first) }
  is_on_grid_at(setting, digits, coordinate)
}
