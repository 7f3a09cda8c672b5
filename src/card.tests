fn thousandths(count: Int) -> Fraction { Fraction.from_decimal(Integer.from_int(count), -3) }

// `low` and `high` are in thousandths.
fn ends(low: Int, high: Int, places: Size) -> List<Text>? {
  rounded_inward(thousandths(low), thousandths(high), places)?.end_texts()
}

test "an end is rounded inward, even if the value beyond it is nearer" {
  expect ends(14_401, 16_599, 1) == ["14.5", "16.5"]
  expect ends(-16_599, -14_401, 1) == ["-16.5", "-14.5"]
  expect ends(34_500, 57_500, 0) == ["35", "57"]
}

test "an end that the panel takes stays where it is" {
  expect ends(14_500, 16_500, 1) == ["14.5", "16.5"]
  expect ends(45_000, 45_000, 2) == ["45.00", "45.00"]
}

test "zero has no minus sign" {
  expect ends(-99, 99, 1) == ["0.0", "0.0"]
  expect ends(-999, 0, 0) == ["0", "0"]
}

test "there's no entry if the panel takes no value between the ends" {
  expect ends(14_501, 14_599, 1) is none
  expect ends(950, 950, 1) is none
  expect ends(-999, -1, 0) is none
}

test "each end has exactly the panel's places" (low: i32, width: u16) {
  places = each(0..=6)
  texts = ends(low, Int(low) + width + 1000, places) else panic("there's room for a whole number")
  for text in texts {
    expect text.cut('.').1?.size == if places == 0 { none } else { places }
  }
}
