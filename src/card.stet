// The operator's card: the safe set points, as values that can be keyed in at the press's panel.
import big { Integer }
import ./fraction { Fraction }
import ./grid { Axis, Region }
import ./plan { Plan }
import ./window { is_operating_range, safe_set_points }

// The values from `first` to `last`, each given by its digits. With one place, 145 is 14.5.
pub data Entry { first: Integer, last: Integer, places: Size }

// Returns a setting's entry, or none if the panel can't take any of its safe values.
pub fn card_entry(plan: Plan, box: Region, axis: Axis) -> Entry? {
  proved require is_operating_range(box, plan)

  (setting, set_points) = (plan.settings[axis], safe_set_points(plan, box))
  places = setting.panel_places else setting.places
  rounded_inward(setting.at(set_points.low[axis]), setting.at(set_points.high[axis]), places)
}

// Rounding to the nearest could move an end outward, to a value that isn't safe.
fn rounded_inward(low: Fraction, high: Fraction, places: Size) -> Entry? {
  (first, last) = (low.digits(places, :ceiling), high.digits(places, :floor))
  if first.compare(last) > 0 { none } else { Entry { first, last, places } }
}

pub fn Entry.end_texts(self) -> List<Text> {
  [@first, @last].map(
    digits => Fraction.from_decimal(digits, -@places).to_fixed(@places, :half_even)
  )
}
