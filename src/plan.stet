// What the engineers supply: the settings to try, and the limits that a tablet has to meet.
import parallel
import ./formula { Number }
import ./fraction { Fraction }
import ./grid { Axis, Point, Region, axis_count }
import ./margin { Margin }
import ./polynomial { Polynomial }

// A setting's values are `start` plus 0 to `steps` times `step`, which `places` digits after the
// point show exactly. The unit may be empty.
pub data Setting {
  name: Text,
  unit: Text,
  start: Fraction,
  step: Fraction,
  places: Size,
  steps: Size,
  preferred_step: Size,
}

pub data Test { name: Text, unit: Text, formula: Polynomial, uncertainty: Number }

pub type Bound = min | max

// A test with both a minimum and a maximum has two Limits.
pub data Limit { test: Test, bound: Bound, value: Number }

pub data Plan { settings: List<Setting>, limits: List<Limit> } where settings.size == axis_count

pub fn Setting.value_text(self, coordinate: Int) -> Text {
  @start.add(@step.mul(Fraction.of(coordinate))).to_fixed(@places, :half_even)
}

// Returns the setting's value, in terms of the coordinate on its axis.
pub fn Setting.polynomial(self, axis: Axis) -> Polynomial {
  if @steps == 0 { Polynomial.constant(@start) } else { Polynomial.linear(axis, @start, @step) }
}

// Returns what there is to spare when the whole uncertainty counts against the tablet. The limit
// is met wherever that's zero or more.
pub fn Limit.margin(self) -> Polynomial {
  excess = @test.formula.add(Polynomial.constant(@value.value.neg()))
  spare = match @bound {
    :min => excess
    :max => excess.neg()
  }

  spare.add(Polynomial.constant(@test.uncertainty.value.neg()))
}

pub fn Plan.grid(self) -> Region {
  // allow(slow-guard): it only loops over four axes.
  Region { low: [0; axis_count], high: @point_from(setting => setting.steps) }
}

// Returns a margin for each limit, in the same order.
pub fn Plan.margins(self) -> List<Margin> {
  grid = @grid()
  parallel.map(@limits, limit => Margin.new(limit.margin(), grid))
}

pub fn Plan.preferred(self) -> Point { @point_from(setting => setting.preferred_step) }

fn Plan.point_from(self, coordinate: fn(Setting) -> Int) -> Point {
  var point = [0; axis_count]
  for axis, setting in @settings { point[axis] = coordinate(setting) }
  point
}
