// Reads a plan's file: four settings, and then one or more tests. Line breaks count as spaces.
//
//     setting NAME ["UNIT"] from NUMBER to NUMBER step NUMBER prefer NUMBER [drift NUMBER]
//       [places NUMBER]
//     test NAME ["UNIT"] formula FORMULA uncertainty NUMBER [min NUMBER] [max NUMBER]
must only panic explicitly

import scan { Scanner }
import ./formula { Names, Number, name_chars, read_formula, read_number, token_start }
import ./fraction { Fraction }
import ./grid { axis_count, max_points }
import ./plan { Bound, Limit, PanelPlaces, Plan, Setting, Test, max_panel_places }

pub fn parse(bytes: [u8]) -> Plan {
  text = plain_text(bytes)
  var input = scan.new(text, scan.Comments { line: "#" })
  var settings = List<Setting>(), names: Names = Map(), point_count = 1
  for axis in 0..axis_count {
    if not input.eat_keyword("setting", name_chars) {
      fail input.error("expected \"setting\", since a plan starts with {axis_count} of them")
    }

    name = read_new_name(edit input, name => names.has(name))
    setting = read_setting(edit input, name, max_points / point_count)
    point_count *= setting.steps + 1
    names[name] = setting.polynomial(axis)
    settings.push(setting)
  }

  var limits = List<Limit>(), test_names = Set<Text>()
  while limits.is_empty() or input.skip_to_token() is not none {
    expect_keyword(edit input, "test")
    name = read_new_name(edit input, name => names.has(name) or test_names.has(name))
    test_names.add(name)
    limits.append(read_test(edit input, name, names))
  }

  Plan { settings, limits }
}

// Ends every line with LF, since that's the only place where a scanner ends a comment. It also
// drops the byte-order mark that editors on Windows may start a file with.
fn plain_text(bytes: [u8]) -> Text {
  valid_size = bytes.find_invalid_utf8() else bytes.size
  text = bytes[..valid_size].utf8() else panic("the bytes before the first invalid one are valid")
  plain = text.trim_prefix("\u{feff}").replace("\r\n", "\n").replace("\r", "\n")
  var input = scan.new(plain)
  _ = input.eat_chars_while(c => not is_rare_line_ending(c))
  if not input.is_at_end() {
    fail input.error("only some editors start a new line here, so use an ordinary line break")
  }

  if valid_size < bytes.size { fail input.error("the plan isn't UTF-8 text") }
  plain
}

fn is_rare_line_ending(c: Char) -> Bool {
  c is '\u{b}' | '\u{c}' | '\u{85}' | '\u{2028}' | '\u{2029}'
}

fn expect_keyword(edit input: Scanner, keyword: Str) {
  if not input.eat_keyword(keyword, name_chars) { fail missing_keyword(input, keyword) }
}

fn missing_keyword(input: Scanner, keyword: Str) -> scan.ParseError {
  input.error("expected \"{keyword}\"")
}

fn read_new_name(edit input: Scanner, is_taken: fn(Str) -> Bool) -> Text {
  start = token_start(edit input)
  name = input.eat_word(name_chars)
  if name.is_empty() or name[0].is_digit() { fail input.error_at(start, "expected a name") }
  if is_taken(name) {
    fail input.error_at(start, "the name \"{name}\" is already in use")
  }

  name
}

fn read_unit(edit input: Scanner) -> Text {
  if not input.eat_token("\"") { return "" }

  unit = input.eat_chars_while(c => c != '"' and c != '\n' and not c.is_unsafe_to_print())
  if not input.eat("\"") { fail input.error("expected the unit's closing quote") }
  unit
}

// A number with its offset in the file, for the checks that come after it has been read.
data Field { number: Number, offset: Size }

// Reads the keyword and its number, or returns none if something else comes next.
fn read_optional_field(edit input: Scanner, keyword: Str) -> Field? {
  if not input.eat_keyword(keyword, name_chars) { return none }

  offset = token_start(edit input)
  Field { number: read_number(edit input), offset }
}

fn read_field(edit input: Scanner, keyword: Str) -> Field {
  read_optional_field(edit input, keyword) else fail missing_keyword(input, keyword)
}

// The setting may have up to `max_values` values before the grid is too large.
fn read_setting(edit input: Scanner, name: Str, max_values: Int) -> Setting {
  require max_values <= max_points
  claim if succeeds { result.steps < max_values }

  unit = read_unit(edit input)
  start = read_field(edit input, "from").number
  end = read_field(edit input, "to")
  step = read_field(edit input, "step")
  preferred = read_field(edit input, "prefer")

  if step.number.exact.sign() <= 0 { fail input.error_at(step.offset, "a step has to be above 0") }
  if end.number.exact.is_below(start.exact) {
    fail input.error_at(end.offset, "the range ends below its start")
  }

  if preferred.number.exact.is_below(start.exact)
      or end.number.exact.is_below(preferred.number.exact) {
    fail input.error_at(preferred.offset, "the preferred value is outside the range")
  }

  steps = count_below(steps_to(input, end, start, step.number), max_values) else {
    message = "the grid would have over {max_points.with_commas()} points"
    fail input.error_at(step.offset, message)
  }

  Setting {
    name,
    unit,
    start: start.exact,
    step: step.number.exact,
    grid_places: max(start.places, step.number.places),
    steps,
    preferred_step: count_below(steps_to(input, preferred, start, step.number), max_values)
      else panic("the preferred value is inside the range"),
    drift_steps: read_drift(edit input, step.number, steps),
    panel_places: read_panel_places(edit input),
  }
}

// Returns the drift in whole steps, rounded up. From anywhere, a drift of `steps + 1` reaches all
// of the setting's values and passes both ends, so it stands for any larger one too.
fn read_drift(edit input: Scanner, step: Number, steps: Size) -> Size {
  require steps < max_points

  field = read_optional_field(edit input, "drift") else return 0
  drift = field.number.exact
  if drift.sign() < 0 {
    fail input.error_at(field.offset, "a drift can't be negative")
  }

  exact = in_steps(drift, step)
  whole = count_below(exact, steps + 1) else return steps + 1
  if exact.is_whole() { whole } else { whole + 1 }
}

fn read_panel_places(edit input: Scanner) -> PanelPlaces? {
  field = try read_optional_field(edit input, "places")
  number = field.number.exact
  if number.is_whole() and number.floor().to_int() is some(n) and 0 <= n <= max_panel_places {
    return n
  }

  fail input.error_at(
    field.offset,
    "expected a whole number of places from 0 to {max_panel_places}",
  )
}

fn in_steps(amount: Fraction, step: Number) -> Fraction {
  amount.mul(step.exact.inverse() else panic("a step is above 0"))
}

// Returns how many steps the field's value is from the start, and fails unless that's whole.
fn steps_to(input: Scanner, field: Field, start: Number, step: Number) -> Fraction {
  steps = in_steps(field.number.exact.sub(start.exact), step)
  if steps.is_whole() { return steps }

  message =
    "{field.number.text()} isn't {start.text()} plus a whole number of steps of {step.text()}"
  fail input.error_at(field.offset, message)
}

fn count_below(steps: Fraction, limit: Int) -> Size? {
  count = try steps.floor().to_int()
  if count < limit { Size.of(count) } else { none }
}

// Returns the test's limits, with the minimum first.
fn read_test(edit input: Scanner, name: Str, names: Names) -> List<Limit> {
  unit = read_unit(edit input)
  expect_keyword(edit input, "formula")
  formula = read_formula(edit input, names)
  uncertainty = read_optional_field(edit input, "uncertainty")
    else fail input.error("expected an operator such as \"*\", or \"uncertainty\"")
  if uncertainty.number.exact.sign() < 0 {
    fail input.error_at(uncertainty.offset, "an uncertainty can't be negative")
  }

  test = Frozen.of(Test { name, unit, formula, uncertainty: uncertainty.number })
  limits_start = token_start(edit input)
  var limits = List<Limit>()
  for bound in Bound.all {
    if read_optional_field(edit input, bound.name) is some(field) {
      limits.push(Limit { test, bound, threshold: field.number })
    }
  }

  if limits.is_empty() { fail input.error("expected \"min\" or \"max\"") }
  if limits is [low, high] and high.threshold.exact.is_below(low.threshold.exact) {
    fail input.error_at(limits_start, "the minimum is above the maximum")
  }

  start_of_next = token_start(edit input)
  if Bound.all.any(bound => input.eat_keyword(bound.name, name_chars)) {
    fail input.error_at(start_of_next, "a test has at most one \"min\", and then one \"max\"")
  }

  limits
}
