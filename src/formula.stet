// Reads numbers and formulas. A formula is expanded into a polynomial as it's read.
//
//     sum     = product { ("+" | "-") product }
//     product = factor { ("*" | "/") factor }
//     factor  = ("+" | "-") factor | operand [ "^" digits ]
//     operand = number | name | "(" sum ")"
must only panic explicitly

import big { Integer }
import scan { Scanner }
import ./fraction { Fraction }
import ./polynomial { Polynomial, TooLarge, max_degree }

const digits = ascii_set("0123456789")

pub const name_chars = ascii_set_where(c => c.is_letter() or c.is_digit() or c == '_')

// This is beyond anything that a statistics package prints.
const max_exponent = 400

// `places` is the number of digits after the point that it takes to show the number as written.
pub data Number { exact: Fraction, places: Size }

pub fn Number.text(self) -> Text { @exact.to_fixed(@places, :half_even) }

// What each name stands for.
pub type Names = Map<Text, Polynomial>

// Skips spaces and comments, and returns the offset of what follows them.
pub fn token_start(edit input: Scanner) -> Size {
  _ = input.skip_to_token()
  input.offset()
}

// Reads a number such as 12, -0.5, .25 or 1.5E-03.
pub fn read_number(edit input: Scanner) -> Number {
  start = token_start(edit input)
  sign = read_sign(edit input)
  whole = input.eat_while(digits)
  decimals = if input.eat(".") { input.eat_while(digits) } else { "" }
  if whole.is_empty() and decimals.is_empty() { fail input.error_at(start, "expected a number") }

  mantissa = Integer.parse_decimal("{sign}{whole}{decimals}")
    else fail input.error_at(start, "this number has too many digits")
  exponent = read_exponent(edit input) - decimals.size
  Number { exact: Fraction.from_decimal(mantissa, exponent), places: max(-exponent, 0) }
}

fn read_sign(edit input: Scanner) -> Text {
  if input.eat("-") { return "-" }
  _ = input.eat("+")
  ""
}

fn read_exponent(edit input: Scanner) -> Int {
  start = input.offset()
  if not (input.eat("e") or input.eat("E")) { return 0 }

  sign = read_sign(edit input)
  exponent = "{sign}{input.eat_while(digits)}".to_int()
  if exponent is some(n) and -max_exponent <= n <= max_exponent { return n }
  fail input.error_at(start, "expected an exponent from -{max_exponent} to {max_exponent}")
}

// Reads a formula, which ends at the first operand that no operator follows.
pub fn read_formula(edit input: Scanner, names: Names) -> Polynomial {
  start = token_start(edit input)
  read_sum(edit input, names) catch e {
    message = match take e {
      scan.ParseError(error) => fail error
      TooDeep(_) => "this formula is nested too deeply"
      TooLarge(:degree) => "this formula's degree is above {max_degree}"
      TooLarge(:coefficient) => "this formula's numbers grow too long"
    }

    fail input.error_at(start, message)
  }
}

fn read_sum(edit input: Scanner, names: Names) -> Polynomial {
  var sum = read_product(edit input, names)
  loop {
    if input.eat_token("+") {
      sum = sum.add(read_product(edit input, names))
    } else if input.eat_token("-") {
      sum = sum.add(read_product(edit input, names).neg())
    } else {
      return sum
    }
  }
}

fn read_product(edit input: Scanner, names: Names) -> Polynomial {
  var product = read_factor(edit input, names)
  loop {
    if input.eat_token("*") {
      product = product.mul(read_factor(edit input, names))
    } else if input.eat_token("/") {
      start = token_start(edit input)
      divisor = read_factor(edit input, names).as_constant()
        else fail input.error_at(start, "a polynomial can't divide by a setting")
      inverse = divisor.inverse() else fail input.error_at(start, "this divides by zero")
      product = product.mul(Polynomial.constant(inverse))
    } else {
      return product
    }
  }
}

fn read_factor(edit input: Scanner, names: Names) -> Polynomial {
  max_depth 201  // The formula itself, and 200 levels of parentheses or signs inside it.

  if input.eat_token("+") { return read_factor(edit input, names) }
  if input.eat_token("-") { return read_factor(edit input, names).neg() }

  base = read_operand(edit input, names)
  if not input.eat_token("^") { return base }

  start = token_start(edit input)
  power = input.eat_while(digits).to_int()
  has_decimals = input.eat(".")
  if power is some(n) and 0 <= n <= max_degree and not has_decimals { return base.pow(n) }
  fail input.error_at(start, "expected a whole power from 0 to {max_degree}")
}

fn read_operand(edit input: Scanner, names: Names) -> Polynomial {
  if input.eat_token("(") {
    inner = read_sum(edit input, names)
    input.expect_token(")")
    return inner
  }

  if input.skip_to_token() is some('0'..='9' | '.') {
    return Polynomial.constant(read_number(edit input).exact)
  }

  start = input.offset()
  name = input.eat_word(name_chars)
  if name.is_empty() { fail input.error("expected a number, a setting or \"(\"") }
  names.get(name) else fail input.error_at(start, "no setting is named \"{name}\"")
}
