data Line { axis: Axis, start: i8, step: i8 }

fn Line.polynomial(self) -> Polynomial {
  Polynomial.linear(@axis, Fraction.of(@start), Fraction.of(@step))
}

fn Line.at(self, point: Point) -> Int { @start + @step * point[@axis] }

test "expanding a formula doesn't change its value" (a: Line, b: Line, c: Line, at: [u8; 4]) {
  point: Point = [at[0], at[1], at[2], at[3]]
  expanded = a.polynomial().add(b.polynomial().neg()).pow(2).mul(c.polynomial())
  expect expanded.at(point) == Fraction.of((a.at(point) - b.at(point)).pow(2) * c.at(point))
}

test "terms that cancel leave a constant" {
  line = Line { axis: 2, start: 5, step: 3 }.polynomial()
  expect line.as_constant() is none
  expect line.add(line.neg()).as_constant() == Fraction.of(0)
  expect line.pow(0).as_constant() == Fraction.of(1)
}

test "a polynomial that would be too large is refused" {
  line = Line { axis: 0, start: 1, step: 1 }.polynomial()
  expect line.pow(20).terms.size == 21
  expect line.pow(20).mul(line) fails :degree
  expect line.pow(21) fails :degree
  expect Polynomial.constant(Fraction.of(9)).pow(20).pow(20).pow(20) fails :coefficient
}
