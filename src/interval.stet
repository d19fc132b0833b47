// Interval arithmetic. Every result is rounded outward, so it contains the exact answer for any
// numbers in the operands.
import math

pub data Interval { low: F64, high: F64 }

// Covers results that underflow. It's far above the subnormal numbers, which are slow.
const tiny = 1e-30

// A little more than the relative distance from one float to the next.
const step = 2.5e-16

fn step_down(x: F64) -> F64 {
  claim if x.abs() <= 1e50 { result < x }

  x - (x.abs() * step + tiny)
}

fn step_up(x: F64) -> F64 {
  claim if x.abs() <= 1e50 { result > x }

  x + (x.abs() * step + tiny)
}

fn outward(low: F64, high: F64) -> Interval {
  Interval { low: step_down(low), high: step_up(high) }
}

pub fn exactly(x: F64) -> Interval { Interval { low: x, high: x } }

// Contains every number whose nearest float is x, such as the decimal that x was read from.
pub fn around(x: F64) -> Interval { outward(x, x) }

pub const pi = around(math.pi)

pub fn Interval.has(self, x: F64) -> Bool { @low <= x <= @high }

pub fn Interval.middle(self) -> F64 { (@low + @high) / 2.0 }

// Returns a bound on the distance from `middle` to any number in the interval.
pub fn Interval.radius(self) -> F64 { step_up(max(@high - @middle(), @middle() - @low)) }

// Returns the largest absolute value in the interval.
pub fn Interval.magnitude(self) -> F64 { max(@low.abs(), @high.abs()) }

pub fn Interval.widened(self, margin: F64) -> Interval { outward(@low - margin, @high + margin) }

pub fn Interval.negated(self) -> Interval { Interval { low: -@high, high: -@low } }

pub fn Interval.plus(self, other: Interval) -> Interval {
  outward(@low + other.low, @high + other.high)
}

pub fn Interval.minus(self, other: Interval) -> Interval {
  outward(@low - other.high, @high - other.low)
}

pub fn Interval.times(self, other: Interval) -> Interval {
  span_of(@low * other.low, @low * other.high, @high * other.low, @high * other.high)
}

pub fn Interval.over(self, other: Interval) -> Interval {
  require other.low > 0.0 or other.high < 0.0

  span_of(@low / other.low, @low / other.high, @high / other.low, @high / other.high)
}

fn span_of(a: F64, b: F64, c: F64, d: F64) -> Interval {
  outward(min(min(a, b), min(c, d)), max(max(a, b), max(c, d)))
}

pub fn Interval.squared(self) -> Interval { @times(self) }

// Returns the square roots of the part that isn't negative.
pub fn Interval.sqrt(self) -> Interval {
  require @high >= 0.0

  outward(max(@low, 0.0).sqrt(), @high.sqrt())
}

// A sine or a cosine changes no faster than its angle, and the library's are within one unit in the
// last place.
pub fn Interval.sin(self) -> Interval { exactly(@middle().sin()).widened(@trigonometric_error()) }
pub fn Interval.cos(self) -> Interval { exactly(@middle().cos()).widened(@trigonometric_error()) }

fn Interval.trigonometric_error(self) -> F64 { step_up(@radius() + F64.epsilon()) }

// A claim's floats are rounded too. But rounding keeps order, so when a rounded answer is strictly
// inside an interval, the exact answer is inside it as well.
spec fn surrounds(interval: Interval, x: F64) -> Bool { interval.low < x < interval.high }

spec fn holds(interval: Interval, x: F64) -> Bool {
  -1e20 <= interval.low <= x <= interval.high <= 1e20
}

pub proof fn sums_are_enclosed(a: Interval, x: F64, b: Interval, y: F64) {
  require holds(a, x), holds(b, y)
  claim surrounds(a.plus(b), x + y)
  claim surrounds(a.minus(b), x - y)
}

pub proof fn products_are_enclosed(a: Interval, x: F64, b: Interval, y: F64) {
  require holds(a, x), holds(b, y)
  claim surrounds(a.times(b), x * y)

  product_is_between(a, x, y)
  product_is_between(b, y, a.low)
  product_is_between(b, y, a.high)
}

proof fn product_is_between(a: Interval, x: F64, y: F64) {
  require holds(a, x), -1e20 <= y <= 1e20
  claim if y >= 0.0 { a.low * y <= x * y <= a.high * y } else { a.high * y <= x * y <= a.low * y }
  claim if y >= 0.0 { y * a.low <= y * x <= y * a.high } else { y * a.high <= y * x <= y * a.low }
}

pub proof fn quotients_are_enclosed(a: Interval, x: F64, b: Interval, y: F64) {
  require holds(a, x), holds(b, y), b.low >= 1e-20
  claim surrounds(a.over(b), x / y)

  prove a.low / y <= x / y <= a.high / y

  quotient_is_between(a.low, b, y)
  quotient_is_between(a.high, b, y)
}

proof fn quotient_is_between(x: F64, b: Interval, y: F64) {
  require -1e20 <= x <= 1e20, holds(b, y), b.low >= 1e-20
  claim if x >= 0.0 { x / b.high <= x / y <= x / b.low } else { x / b.low <= x / y <= x / b.high }
}

pub proof fn margins_are_enclosed(a: Interval, x: F64, margin: F64, offset: F64) {
  require holds(a, x), 0.0 <= offset <= margin <= 1e20
  claim surrounds(a.widened(margin), x + offset) and surrounds(a.widened(margin), x - offset)
  claim surrounds(around(x), x)

  prove a.low - margin <= x - offset <= x
  prove x <= x + offset <= a.high + margin
}

pub proof fn sizes_are_bounded(a: Interval, x: F64) {
  require holds(a, x)
  claim x - a.middle() < a.radius() and a.middle() - x < a.radius()
  claim x.abs() <= a.magnitude()
  claim a.negated().has(-x)
}
