// Why the values that the panel and the grid share are evenly spaced.
part of panel

proof fn Scale.is_multiple_of(self, reduced: Scale, factor: Int, coordinate: Int) {
  require factor > 0, @start.value() == factor * reduced.start.value()
  require @step.value() == factor * reduced.step.value(),
    @tick.value() == factor * reduced.tick.value()
  claim @takes(coordinate) == reduced.takes(coordinate)
}

proof fn Scale.is_solved_by(self, steps: Int, ticks: Int, laps: Int, first: Int, coordinate: Int) {
  require @step.value() * steps + @tick.value() * ticks == 1
  require 0 <= first < @tick.value(), -@start.value() * steps == laps * @tick.value() + first
  claim @takes(coordinate) == (coordinate.floor_mod(@tick.value()) == first)

  (start, step, tick) = (@start.value(), @step.value(), @tick.value())
  if coordinate.floor_mod(tick) == first {
    found = Unbounded { value: start * ticks + (coordinate.floor_div(tick) - laps) * step }
    prove @shows(found.value, coordinate)
  } else {
    prove every digits: Unbounded {
      if @shows(digits.value, coordinate) { coordinate.floor_mod(tick) == first }
    } by {
      prove coordinate == (digits.value * steps + coordinate * ticks + laps) * tick + first
    }
  }
}

proof fn is_on_grid_at(setting: Setting, digits: Int, coordinate: Unbounded) {
  require shows(setting, digits, coordinate.value)
  claim is_on_grid(setting, digits)
}

proof fn evenly_spaced(setting: Setting, first: Int, at_first: Int, at_second: Int, digits: Int) {
  require shows(setting, first, at_first), shows(setting, first + 1, at_second)
  claim is_on_grid(setting, digits)

  coordinate = Unbounded { value: at_first + (digits - first) * (at_second - at_first) }
  is_on_grid_at(setting, digits, coordinate)
}
