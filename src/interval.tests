// Returns the interval between two of the numbers, and one inside it.
fn sample(numbers: [i16; 3]) -> (Interval, F64) {
  sorted = numbers.sorted().map(n => F64(n) / 7.0)
  (Interval { low: sorted[0], high: sorted[2] }, sorted[1])
}

// Rounding keeps order, so if the rounded answer is strictly inside, the exact one is inside too.
fn Interval.surrounds(self, x: F64) -> Bool { @low < x < @high }

test "results surround the rounded answer" (first: [i16; 3], second: [i16; 3]) {
  (a, x) = sample(first)
  (b, y) = sample(second)
  expect a.plus(b).surrounds(x + y)
  expect a.minus(b).surrounds(x - y)
  expect a.times(b).surrounds(x * y)
  expect a.sin().surrounds(x.sin()) and a.cos().surrounds(x.cos())
  expect a.negated().has(-x)
  expect (x - a.middle()).abs() < a.radius() and x.abs() <= a.magnitude()
  if not b.has(0.0) { expect a.over(b).surrounds(x / y) }
  if x >= 0.0 { expect a.sqrt().surrounds(x.sqrt()) }
}

test "known answers are enclosed tightly" {
  half = pi.over(exactly(6.0)).sin()
  expect half.has(0.5) and half.radius() < 1e-14

  nothing = around(0.1).plus(around(0.2)).minus(around(0.3))
  expect nothing.has(0.0) and nothing.radius() < 1e-14
}
