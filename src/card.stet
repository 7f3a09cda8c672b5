// The operator's card: the safe set points, as values that can be keyed in at the press's panel.
import big { Integer }
import ./fraction { Fraction }
import ./grid { Axis, Point, Region, axis_count }
import ./panel { are_on_grid, can_key_in, is_on_grid, shows, takes }
import ./plan { Plan, Setting }
import ./range { is_operating_range, safe_set_points }
import ./ratio { Ratio, Unbounded, at_most_through }

// The values from `first` to `last`, each given by its digits. With one place, 145 is 14.5.
pub data Entry { first: Integer, last: Integer, places: Size }

pub data CardRow { entry: Entry?, needs_warning: Bool }

spec fn allows(entry: Entry?, digits: Int) -> Bool {
  entry is some(ends) and ends.first.value() <= digits <= ends.last.value()
}

spec fn is_between(value: Ratio, low: Ratio, high: Ratio) -> Bool {
  low.is_at_most(value) and value.is_at_most(high)
}

// True if the entry has the panel's places, and just the values that those can show from one
// coordinate's value to another's. An entry is never empty.
spec fn is_entry_for(entry: Entry?, setting: Setting, low: Int, high: Int) -> Bool {
  places = setting.card_places()
  (if entry is some(ends) { ends.places == places and allows(entry, ends.first.value()) })
    and every digits: Unbounded {
      allows(entry, digits.value)
        == is_between(Ratio.decimal(digits.value, places), setting.value(low), setting.value(high))
    }
}

// The same, from one side of the range to the other, less the drift on each.
spec fn is_safe_entry(entry: Entry?, setting: Setting, range: Region, axis: Axis) -> Bool {
  (low, high) = (range.low[axis] + setting.drift_steps, range.high[axis] - setting.drift_steps)
  is_entry_for(entry, setting, low, high)
}

// True if the setting can drift from `value` to less than a step from this coordinate. So a value
// between two grid points comes near both.
spec fn comes_near(setting: Setting, value: Ratio, coordinate: Int) -> Bool {
  not value.is_at_most(setting.value(coordinate - setting.drift_steps - 1))
    and not setting.value(coordinate + setting.drift_steps + 1).is_at_most(value)
}

// True if that can happen from some value that the entry allows.
spec fn leads_near(entry: Entry?, setting: Setting, coordinate: Int) -> Bool {
  entry is some(ends) and any digits: Unbounded {
    allows(entry, digits.value)
      and comes_near(setting, Ratio.decimal(digits.value, ends.places), coordinate)
  }
}

spec fn allows_coordinate(entry: Entry?, setting: Setting, coordinate: Int) -> Bool {
  any digits: Unbounded {
    allows(entry, digits.value) and shows(setting, digits.value, coordinate)
  }
}

spec fn allows_off_grid(entry: Entry?, setting: Setting) -> Bool {
  any digits: Unbounded {
    allows(entry, digits.value) and not is_on_grid(setting, digits.value)
  }
}

// True if there's a row for each setting, which has just the panel's values from its first safe set
// point to its last, and needs a warning just when one of those is off the grid.
pub spec fn is_card_for(rows: [CardRow], plan: Plan, range: Region) -> Bool {
  rows.size == axis_count and every axis in 0..axis_count {
    (row, setting) = (rows[axis], plan.settings[axis])
    is_safe_entry(row.entry, setting, range, axis)
      and row.needs_warning == allows_off_grid(row.entry, setting)
  }
}

pub fn card_rows(plan: Plan, range: Region) -> List<CardRow> {
  proved require is_operating_range(range, plan)
  claim is_card_for(result, plan, range)

  entries = card_entries(plan, range)
  List.filled_by(axis_count, axis => CardRow {
    entry: entries[axis],
    needs_warning: allows_unchecked(entries[axis], plan.settings[axis]),
  })
}

// Returns an entry for each setting, which is none if the panel can't take any of its safe values.
fn card_entries(plan: Plan, range: Region) -> List<Entry?> {
  proved require is_operating_range(range, plan)
  claim result.size == axis_count
  claim every axis in 0..axis_count {
    is_safe_entry(result[axis], plan.settings[axis], range, axis)
  }

  // Whatever the operator keys in from the card, the press never drifts near a point that fails or
  // is off the grid.
  claim every point: Point {
    if every axis in 0..axis_count { leads_near(result[axis], plan.settings[axis], point[axis]) } {
      plan.passes(point)
    }
  }

  // Any choice of its values that are all on the grid is a safe set point.
  claim every point: Point {
    if every axis in 0..axis_count {
      allows_coordinate(result[axis], plan.settings[axis], point[axis])
    } {
      plan.is_safe(point)
    }
  }

  // A preferred point that can be keyed in is on the card, so then no entry is none.
  claim if can_key_in(plan.preferred(), plan) {
    every axis in 0..axis_count {
      allows_coordinate(result[axis], plan.settings[axis], plan.preferred()[axis])
    }
  }

  safe = safe_set_points(plan, range)
  prove safe.has(plan.preferred())
  List.filled_by(
    axis_count,
    axis => entry_for(plan.settings[axis], safe.low[axis], safe.high[axis]),
  )
}

// `low` and `high` are coordinates.
fn entry_for(setting: Setting, low: Int, high: Int) -> Entry? {
  claim is_entry_for(result, setting, low, high)
  claim every coordinate: Int {
    if leads_near(result, setting, coordinate) {
      low - setting.drift_steps <= coordinate <= high + setting.drift_steps
    }
  }

  claim every coordinate: Int {
    allows_coordinate(result, setting, coordinate)
      == (takes(setting, coordinate) and low <= coordinate <= high)
  }

  places = setting.card_places()
  prove every digits: Unbounded {
    every coordinate: Int {
      value = Ratio.decimal(digits.value, places)
      if is_between(value, setting.value(low), setting.value(high))
          and comes_near(setting, value, coordinate) {
        low - setting.drift_steps <= coordinate <= high + setting.drift_steps
      }
    }
  } by {
    stays_within_drift(setting, Ratio.decimal(digits.value, places), low, high, coordinate)
  }

  prove every digits: Unbounded {
    every coordinate: Int {
      value = Ratio.decimal(digits.value, places)
      if shows(setting, digits.value, coordinate) {
        is_between(value, setting.value(low), setting.value(high)) == (low <= coordinate <= high)
      }
    }
  } by {
    stays_between(setting, Ratio.decimal(digits.value, places), low, high, coordinate)
  }

  rounded_inward(setting.at(low), setting.at(high), places)
}

// Rounding to the nearest could move an end outward, to a value that isn't safe.
fn rounded_inward(low: Fraction, high: Fraction, places: Size) -> Entry? {
  claim if result is some(entry) {
    entry.places == places and allows(result, entry.first.value())
  }

  claim every digits: Unbounded {
    allows(result, digits.value)
      == is_between(Ratio.decimal(digits.value, places), low.value(), high.value())
  }

  (first, last) = (low.digits(places, :ceiling), high.digits(places, :floor))
  if first.compare(last) > 0 { none } else { Entry { first, last, places } }
}

// True if the entry allows a value between the setting's grid points, where nothing was evaluated.
fn allows_unchecked(entry: Entry?, setting: Setting) -> Bool {
  claim result == allows_off_grid(entry, setting)

  entry is some(ends) and not are_on_grid(setting, ends.first, ends.last)
}

pub fn Entry.end_texts(self) -> List<Text> {
  [@first, @last].map(
    digits => Fraction.from_decimal(digits, -@places).to_fixed(@places, :half_even)
  )
}

proof fn stays_within_drift(setting: Setting, value: Ratio, low: Int, high: Int, coordinate: Int) {
  claim if is_between(value, setting.value(low), setting.value(high))
      and comes_near(setting, value, coordinate) {
    low - setting.drift_steps <= coordinate <= high + setting.drift_steps
  }

  (below, above) = (coordinate - setting.drift_steps - 1, coordinate + setting.drift_steps + 1)
  in_order(setting, above, below)
  in_order(setting, above, low)
  in_order(setting, high, below)
  at_most_through(setting.value(above), setting.value(low), value)
  at_most_through(value, setting.value(high), setting.value(below))
}

proof fn stays_between(setting: Setting, value: Ratio, low: Int, high: Int, coordinate: Int) {
  claim if value.is_same(setting.value(coordinate)) {
    is_between(value, setting.value(low), setting.value(high)) == (low <= coordinate <= high)
  }

  // Values are in the order of their coordinates, and equal values compare alike with each end.
  in_order(setting, low, coordinate)
  in_order(setting, coordinate, high)
  at_most_through(setting.value(low), value, setting.value(coordinate))
  at_most_through(setting.value(coordinate), value, setting.value(high))
  at_most_through(setting.value(low), setting.value(coordinate), value)
  at_most_through(value, setting.value(coordinate), setting.value(high))
}

proof fn in_order(setting: Setting, a: Int, b: Int) {
  claim setting.value(a).is_at_most(setting.value(b)) == (setting.step.value().top * (b - a) >= 0)
}
