import ./plan_file

// `ending` is what follows the preferred value.
fn setting_of(from: Str, to: Str, step: Str, ending: Str) -> Setting {
  held = ["b", "c", "d"].map(name => "setting {name} from 0 to 0 step 1 prefer 0\n").join("")
  first = "setting a from {from} to {to} step {step} prefer {from} {ending}"
  plan_file.parse("{first}\n{held}test t formula a uncertainty 0 min 0").settings[0]
}

test "the panel takes just the values that end in enough zeros" (start: i16, step: u8) {
  places = each(0..=3)
  stride = Int(step) + 1
  setting = setting_of("{start}e-3", "{start + 300 * stride}e-3", "{stride}e-3", "places {places}")
  marks = marks_of(setting)
  for coordinate in 0..=300 {
    expect (marks is some(taken) and taken.has(coordinate))
      == ((start + coordinate * stride) % Int(10).pow(3 - places) == 0)
  }
}

test "a setting without places takes all of its grid" {
  expect marks_of(setting_of("-1.25e-3", "0.59875", each("0.3", "6e-9"), ""))
    == Marks { first: 0, stride: 1 }
}

test "a grid may miss all of the panel's values, or meet just one" {
  expect marks_of(setting_of("0.25", "99.25", "0.5", "places 1")) is none
  expect marks_of(setting_of("1e-400", "9e-400", "1e-400", "places 6")) is none
  expect marks_of(setting_of("-7e-400", "9e-400", "1e-400", "places 6"))
    == Marks { first: 7, stride: 17 }
}
