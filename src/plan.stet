// What the engineers supply: the settings to try, and the limits that a tablet has to meet.
import parallel
import ./drift { is_within_drift, reach_of }
import ./formula { Number }
import ./fraction { Fraction }
import ./grid { Axis, Point, Region, axis_count }
import ./margin { Margin }
import ./polynomial { Polynomial }
import ./ratio { Ratio, same_differences, same_signs, same_sums, same_through }

pub const max_panel_places = 6

// How many digits after the point the press's panel takes for a setting.
pub type PanelPlaces = Int where 0 <= it <= max_panel_places

// A setting's values are `start` plus 0 to `steps` times `step`, which `grid_places` digits after
// the point show exactly. It wanders up to `drift_steps` either way. `panel_places` is what the
// plan calls `places`. The unit may be empty.
pub data Setting {
  name: Text,
  unit: Text,
  start: Fraction,
  step: Fraction,
  grid_places: Size,
  steps: Size,
  preferred_step: Size,
  drift_steps: Size,
  panel_places: PanelPlaces?,
} where step.sign() > 0

pub data Test { name: Text, unit: Text, formula: Polynomial, uncertainty: Number }

pub type Bound = min | max

// A test with both a minimum and a maximum has two Limits. An answer keeps a copy of a limit for
// each side that it blocks, so the copies share their test and its formula.
pub data Limit { test: Frozen<Test>, bound: Bound, threshold: Number }

pub data Plan { settings: List<Setting>, limits: List<Limit> } where settings.size == axis_count

pub spec fn Setting.value(self, coordinate: Int) -> Ratio {
  @start.value().plus(@step.value().times(Ratio.whole(coordinate)))
}

pub fn Setting.at(self, coordinate: Int) -> Fraction {
  claim result.value().is_same(@value(coordinate))

  @start.add(@step.mul(Fraction.of(coordinate)))
}

pub fn Setting.value_text(self, coordinate: Int) -> Text {
  @at(coordinate).to_fixed(@grid_places, :half_even)
}

pub fn Setting.card_places(self) -> Size { @panel_places else @grid_places }

pub fn Setting.card_value_text(self, coordinate: Int) -> Text {
  @at(coordinate).to_fixed(@card_places(), :half_even)
}

pub fn Setting.drift_text(self) -> Text {
  @step.mul(Fraction.of(@drift_steps)).to_fixed(@grid_places, :half_even)
}

// Returns the setting's value, in terms of the coordinate on its axis.
pub fn Setting.polynomial(self, axis: Axis) -> Polynomial {
  claim every point: Point {
    if 0 <= point[axis] <= @steps {
      result.value(point)
        .is_same(@start.value().plus(@step.value().times(Ratio.whole(point[axis]))))
    }
  }

  if @steps == 0 { Polynomial.constant(@start) } else { Polynomial.linear(axis, @start, @step) }
}

// The plan's own words: the formula less its uncertainty is at least the minimum, or the formula
// plus its uncertainty is at most the maximum.
pub spec fn Limit.is_met(self, point: Point) -> Bool {
  (prediction, uncertainty) = (@test.formula.value(point), @test.uncertainty.exact.value())
  match @bound {
    :min => @threshold.exact.value().is_at_most(prediction.minus(uncertainty))
    :max => prediction.plus(uncertainty).is_at_most(@threshold.exact.value())
  }
}

// Returns what there is to spare when the whole uncertainty counts against the tablet. The limit
// is met wherever that's zero or more.
pub fn Limit.margin(self) -> Polynomial {
  claim every point: Point { (result.value(point).top >= 0) == @is_met(point) }

  less_limit = Polynomial.constant(@threshold.exact.neg())
  less_uncertainty = Polynomial.constant(@test.uncertainty.exact.neg())
  excess = @test.formula.add(less_limit)
  spec above = excess
  spare = match @bound {
    :min => excess
    :max => excess.neg()
  }

  spec inside = spare
  margin = spare.add(less_uncertainty)
  prove every point: Point { (margin.value(point).top >= 0) == @is_met(point) } by {
    (prediction, limit) = (@test.formula.value(point), @threshold.exact.value())
    uncertainty = @test.uncertainty.exact.value()
    same_differences(prediction, prediction, less_limit.value(point), limit, above.value(point))
    if @bound is :max {
      same_through(
        inside.value(point),
        above.value(point).negated(),
        prediction.minus(limit).negated(),
      )
    }

    exact = if @bound is :min { prediction.minus(limit) } else { prediction.minus(limit).negated() }
    same_signs(margin.value(point), exact.minus(uncertainty))
  }

  margin
}

pub fn Plan.grid(self) -> Region {
  claim every point: Point { result.has(point) == @has(point) }

  [a, b, c, d] = @settings else never

  // allow(slow-guard): it only loops over four axes.
  Region { low: [0; axis_count], high: [a.steps, b.steps, c.steps, d.steps] }
}

// True if the point is on the grid.
pub spec fn Plan.has(self, point: Point) -> Bool {
  every axis in 0..axis_count { 0 <= point[axis] <= @settings[axis].steps }
}

// A point that's off the grid doesn't pass.
pub spec fn Plan.passes(self, point: Point) -> Bool {
  @has(point) and every limit in @limits { limit.is_met(point) }
}

// A set point is safe if every point within drift, on all the settings at once, is on the grid and
// passes.
pub spec fn Plan.is_safe(self, set_point: Point) -> Bool {
  every point: Point {
    if is_within_drift(point, set_point, @drift()) { @passes(point) }
  }
}

// The size of the move from the preferred point on one axis, as a share of the setting's span.
pub spec fn Plan.move(self, point: Point, axis: Axis) -> Ratio {
  setting = @settings[axis]
  Ratio { top: (point[axis] - setting.preferred_step).abs(), bottom: max(setting.steps, 1) }
}

pub spec fn Plan.distance(self, point: Point) -> Ratio {
  @move(point, 0).plus(@move(point, 1)).plus(@move(point, 2)).plus(@move(point, 3))
}

// True if there's a margin for each limit, in the same order, that's met just where the limit is.
pub spec fn Plan.has_margins(self, margins: [Margin]) -> Bool {
  margins.size == @limits.size and every index, limit in @limits {
    every point: Point { margins[index].is_met(point) == limit.is_met(point) }
  }
}

pub fn Plan.margins(self) -> List<Margin> {
  claim @has_margins(result)

  grid = @grid()
  parallel.map(@limits, limit => Margin.new(limit.margin(), grid))
}

pub fn Plan.has_panel(self) -> Bool { @settings.any(setting => setting.panel_places is not none) }

pub fn Plan.preferred(self) -> Point {
  claim every axis in 0..axis_count { result[axis] == @settings[axis].preferred_step }

  [a, b, c, d] = @settings else never
  [a.preferred_step, b.preferred_step, c.preferred_step, d.preferred_step]
}

// Returns how many steps each setting wanders, either way.
pub fn Plan.drift(self) -> Point {
  claim every axis in 0..axis_count { result[axis] == @settings[axis].drift_steps }

  [a, b, c, d] = @settings else never
  [a.drift_steps, b.drift_steps, c.drift_steps, d.drift_steps]
}

// Returns the points of the grid that are within drift of the preferred one.
pub fn Plan.reach(self) -> Region {
  claim every point: Point {
    result.has(point) == (@has(point) and is_within_drift(point, @preferred(), @drift()))
  }

  reach_of(@preferred(), @drift(), @grid())
}
