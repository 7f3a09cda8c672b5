import sim

const sample = """
  setting force "kN" from 8 to 24 step 0.5 prefer 15  # A comment.
  setting speed from -20 to 80 step 10 prefer -20 drift 15
  setting moisture "%" from 1.25 to 4.25 step 1 prefer 4.25
  setting lubricant "%" from 1 to 1 step 1 prefer 1
  test hardness "N" formula 10 * force
    - speed * lubricant uncertainty 4 min 80 max 130
  test crumbling formula moisture / 3 uncertainty 0 max 1
  """

// Returns the mistake that comes of replacing some of the sample's text.
fn mistake(from: Str, to: Str) -> Text {
  _ = parse(sample.replace(from, to)) catch e { return "{e.line}:{e.column}: {e.message}" }
  "accepted"
}

test "settings become a grid" {
  plan = parse(sample)
  expect plan.grid().high == [32, 10, 3, 0]
  expect plan.preferred() == [14, 0, 3, 0]
  expect plan.settings.map(setting => setting.value_text(0)) == ["8.0", "-20", "1.25", "1"]
  expect plan.settings.map(setting => setting.unit) == ["kN", "", "%", "%"]
}

// Force has 32 steps of 0.5.
fn force_drift(text: Str) -> Int {
  parse(sample.replace("prefer 15", "prefer 15 drift {text}")).drift()[0]
}

test "a drift is rounded up to whole steps, and is 0 if it's left out" {
  expect parse(sample).drift() == [0, 2, 0, 0]
  expect force_drift(each("0", "-0.0")) == 0
  expect force_drift(each("1e-400", "0.5")) == 1
  expect force_drift(each("1.500000000000000000000001", "1.7", "2")) == 4
  expect force_drift("16") == 32
}

test "all drifts beyond a setting's span are alike" {
  expect force_drift(each("16.1", "16.5", "17", "1e400")) == 33
}

test "a mistake in a drift is refused" {
  expect mistake("drift 15", each("drift -5", "drift -1e-400")) == "2:55: a drift can't be negative"
  expect mistake("drift 15", "drift") == "3:1: expected a number"
  expect mistake("drift 15", "drift 15 drift 5").starts_with(`2:58: expected "setting"`)
  expect mistake("prefer -20 drift 15", "drift 15 prefer -20") == `2:38: expected "prefer"`
}

fn panel_places(plan: Str) -> List<PanelPlaces?> {
  parse(plan).settings.map(setting => setting.panel_places)
}

test "a setting may end with its panel's places, after any drift" {
  places = each(0..=6)
  plan = sample
    .replace("prefer 15", "prefer 15 places {places}")
    .replace("drift 15", "drift 15 places 2")
  expect panel_places(plan) == [places, 2, none, none]
}

test "places go by the number's value" {
  plan = sample.replace("drift 15", "drift 15 places {each("2.0", "+2", "0.2e1")}")
  expect panel_places(plan) == [none, 2, none, none]
}

test "a mistake in the places is refused" {
  number = each("7", "-1", "1.5", "-0.5", "6.000000000000000000001", "1e-400", "1e400")
  expect mistake("drift 15", "drift 15 places {number}")
    == "2:65: expected a whole number of places from 0 to 6"
  expect mistake("drift 15", "drift 15 places") == "3:1: expected a number"
  expect mistake("drift 15", each("places 1 drift 15", "places 1 places 1"))
    .starts_with(`2:58: expected "setting"`)
}

test "the uncertainty counts against a minimum and against a maximum" {
  // Force is 10, speed is 10 and moisture is 2.25, so hardness is 90 and crumbling is 0.75.
  margins = parse(sample).limits.map(limit => limit.margin().at([4, 3, 1, 0]).to_fixed(2, :floor))
  expect margins == ["6.00", "36.00", "0.25"]
}

test "a file from Windows reads the same" {
  expect parse("\u{feff}" + sample.replace("\n", "\r\n")) == parse(sample)
}

// With LF and CR, these are all the characters at which Unicode ends a line.
const rare_endings = ["\u{b}", "\u{c}", "\u{85}", "\u{2028}", "\u{2029}"]

// Returns the sample with a word on each line, some with a comment, and the number of lines.
fn any_layout(remark: Str) -> (Text, Size) {
  var one_line = remark.replace("\n", "").replace("\r", "")
  for ending in rare_endings { one_line = one_line.replace(ending, "") }

  lines = sample.replace("# A comment.", "").words().map(word => {
    comment = sim.one_of(["", "#", " # max 1", " # \"{one_line}"])
    "{word}{comment}{sim.one_of(["\n", "\r\n", "\r"])}"
  })

  (lines.join(""), lines.size)
}

test "comments and line endings never change what a plan says" (remark: Text) {
  expect parse(any_layout(remark).0) == parse(sample)
}

test "a mistake is on the line that an editor shows" (remark: Text) {
  (text, line_count) = any_layout(remark)
  expect parse("{text} ?") fails scan.ParseError { line, column: 2, .. } and line == line_count + 1
}

test "a line ending that only some editors show is refused, even in a comment" {
  ending = each(rare_endings)
  expect mistake("max 130", each("# note{ending}max 130", "      {ending}max 130"))
    == "6:50: only some editors start a new line here, so use an ordinary line break"
}

test "a mistake in a setting is refused" {
  expect mistake("step 0.5", each("step 0", "step -1")) == "1:38: a step has to be above 0"
  expect mistake("to 24", "to 7") == "1:30: the range ends below its start"
  expect mistake("to 24", "to 24.2") == "1:30: 24.2 isn't 8 plus a whole number of steps of 0.5"
  expect mistake("prefer 15", "prefer 15.1")
    == "1:49: 15.1 isn't 8 plus a whole number of steps of 0.5"
  expect mistake("prefer 15", each("prefer 7.5", "prefer 1e99"))
    == "1:49: the preferred value is outside the range"
  expect mistake("step 0.5", "step 0,5") == `1:39: expected "prefer"`
  expect mistake("setting speed", "setting force") == `2:9: the name "force" is already in use`
  expect mistake("setting speed", "setting 2nd") == "2:9: expected a name"
  expect mistake(`"kN"`, each(`"kN`, "\"k\u{1b}N\"")).ends_with("expected the unit's closing quote")
  expect mistake("setting lubricant", "# ")
    == `5:1: expected "setting", since a plan starts with 4 of them`
}

test "a mistake in a test is refused" {
  expect mistake("10 * force", "10 force")
    == `5:30: expected an operator such as "*", or "uncertainty"`
  expect mistake("uncertainty 4", "uncertainty -4") == "6:35: an uncertainty can't be negative"
  expect mistake("min 80", "min 131") == "6:37: the minimum is above the maximum"
  expect mistake("min 80 max 130", "") == `7:1: expected "min" or "max"`
  expect mistake("min 80 max 130", each("max 130 min 80", "max 130 max 80"))
    == `6:45: a test has at most one "min", and then one "max"`
  expect mistake("max 130", "mx 130") == `6:44: expected "test"`
  expect mistake("test crumbling", "test hardness") == `7:6: the name "hardness" is already in use`
  expect parse(sample.cut_text("test").0) fails scan.ParseError { message: `expected "test"`, .. }
}

test "the grid may have ten billion points, and no more" {
  line = "from 1 to 100 step 1 prefer 1"
  start = "setting a {line} setting b {line} setting c {line} setting d from 1 to"
  end = "step 1 prefer 1 test t formula a uncertainty 0 min 0"
  expect parse("{start} 10000 {end}").grid().point_count() == max_points
  expect parse("{start} {each("10001", "1e300")} {end}") fails scan.ParseError {
    message: "the grid would have over 10,000,000,000 points",
    ..,
  }
}

test "a file that's cut after a limit, or inside its digits, is read as far as it goes" {
  minimum = each("80", "8")
  plan = parse("{sample.cut_text("min 80").0}min {minimum}")
  expect plan.limits.map(limit => limit.threshold.text()) == [minimum]
}

test "a damaged file is read or refused, without a panic" (position: u16, new_byte: u8?) {
  var bytes = copy sample.bytes
  at = Int(position) % bytes.size
  if new_byte is some(byte) { bytes[at] = byte } else { bytes.truncate(at) }
  plan = parse(bytes) catch _ { return }
  expect plan.grid().has(plan.preferred())
}
