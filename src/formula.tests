// Returns the formula's value where x is 3 and y is 0.5, or else the mistake and its column.
fn outcome(text: Str) -> Text {
  names: Names = Map.of_pairs([
    ("x", Polynomial.linear(0, Fraction.of(1), Fraction.of(1))),
    ("y", Polynomial.linear(1, Fraction.of(0), Fraction.from_decimal(Integer.from_int(1), -1))),
  ])

  var input = scan.new(text)
  {
    formula = read_formula(edit input, names)
    input.expect_end()
    formula.at([2, 5, 0, 0]).to_fixed(3, :half_even)
  } catch e {
    "{e.column}: {e.message}"
  }
}

fn rewritten(text: Str) -> Text {
  var input = scan.new(text)
  read_number(edit input).text()
}

test "a number keeps the places that it was written with" {
  expect rewritten("12") == "12"
  expect rewritten("-0.50") == "-0.50"
  expect rewritten("+.25") == "0.25"
  expect rewritten("1.5E-03") == "0.0015"
  expect rewritten("1.5e+2") == "150"
  expect rewritten("007.") == "7"
}

test "operators bind as they do in algebra" {
  expect outcome("1 + 2 * x ^ 2") == "19.000"
  expect outcome("-x^2") == "-9.000"
  expect outcome("10 - x - y") == "6.500"
  expect outcome("12 / 2 * x") == "18.000"
  expect outcome("12 / 2 / 3") == "2.000"
  expect outcome("((x - 1) / 4)^2 * -y") == "-0.125"
  expect outcome("+2.5e-1*x*y\n + -1") == "-0.625"
}

test "a mistake is refused with its place" {
  expect outcome("1 + z") == `5: no setting is named "z"`
  expect outcome("1 + * x") == `5: expected a number, a setting or "("`
  expect outcome("1 / x") == "5: a polynomial can't divide by a setting"
  expect outcome("x / (2 - 2)") == "5: this divides by zero"
  expect outcome(each("x^-1", "x^0.5", "x^y")) == "3: expected a whole power from 0 to 20"
  expect outcome(each("1e", "1e401", "1e-401")) == "2: expected an exponent from -400 to 400"
  expect outcome(".") == "1: expected a number"
  expect outcome("(x + 1").starts_with("7: ")
  expect outcome(each("2 x", "2 (x)")).starts_with("3: ")
  expect outcome("x^2^3").starts_with("4: ")
}

test "a formula that would exhaust the machine is refused" {
  expect outcome(each("x^20 * x", "(x^3)^7", "x^11 * y^10"))
    == "1: this formula's degree is above 20"
  expect outcome("((9^20)^20)^20") == "1: this formula's numbers grow too long"
  expect outcome("(".repeat(100_000)) == "1: this formula is nested too deeply"
  expect outcome("9".repeat(6000)) == "1: this number has too many digits"
}

test "a power that's too high is refused at the power, however long it is" {
  expect outcome(each("x^21", "x^100000000000000000", "x^9223372036854775807", "2^23"))
    == "3: expected a whole power from 0 to 20"
}

fn nested(levels: Size) -> Text { "(".repeat(levels) + "x" + ")".repeat(levels) }

test "a formula may have 200 levels of nesting" { expect outcome(nested(200)) == "3.000" }

test "a formula is read at each of its limits, and refused just beyond" {
  bits_16_381 = "(((2^20)^20)^20)^2 * (2^20)^19"
  (at_limit, beyond, refusal) = each(
    ("x^20", "x^20 * y", "1: this formula's degree is above 20"),
    ("2^20", "2^21", "3: expected a whole power from 0 to 20"),
    ("1e400", "1e401", "2: expected an exponent from -400 to 400"),
    ("1e-400", "1e-401", "2: expected an exponent from -400 to 400"),
    ("9".repeat(5000), "9".repeat(5001), "1: this number has too many digits"),
    ("{bits_16_381} * 8", "{bits_16_381} * 16", "1: this formula's numbers grow too long"),
    (nested(200), nested(201), "1: this formula is nested too deeply"),
    ("-".repeat(200) + "x", "-".repeat(201) + "x", "1: this formula is nested too deeply"),
  )

  expect not outcome(at_limit).contains(":")
  expect outcome(beyond) == refusal
}
