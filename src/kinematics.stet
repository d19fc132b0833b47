// Proves that a Motion's bounds follow from the equations of motion in METHOD.md, whose letters the
// lemmas use. Deriving those equations takes calculus, which is done by hand.
part of run

// The track under a pivot: its curvature, and the sine of its angle to the wagon.
pub data Footing { curvature: F64, sine: F64 }

spec fn Footing.cosine(self) -> F64 { (1.0 - @sine * @sine).sqrt() }

// A wagon at one instant, anywhere between two poses.
pub data Instant { spacing: F64, rear: Footing, front: Footing }

// The instant could occur on track that's nowhere sharper than this. The ranges take in every wagon
// and curve that a file can give, unless the pivots are within a millionth of spanning its
// diameter.
pub spec fn Instant.is_possible(self, spacing: Interval, sharpest: F64) -> Bool {
  opaque
  1e-4 <= spacing.low <= @spacing <= spacing.high <= 2e6
    and 0.0 <= sharpest <= 2000.0
    and sharpest * (spacing.high / 2.0) <= 0.999999
    and @is_on_track(sharpest)
}

spec fn Instant.is_on_track(self, sharpest: F64) -> Bool {
  @rear.curvature.abs() <= sharpest
    and @front.curvature.abs() <= sharpest
    and @rear.sine.abs() <= sharpest * (@spacing / 2.0)
    and @front.sine.abs() <= sharpest * (@spacing / 2.0)
}

// These four are the equations, solved for t', φ', t'' and φ''.
spec fn Instant.front_speed(self) -> F64 { @rear.cosine() / @front.cosine() }

spec fn Instant.turn_rate(self) -> F64 { (@front_speed() * @front.sine - @rear.sine) / @spacing }

spec fn Instant.front_acceleration(self) -> F64 {
  front = @front_speed() * @front_speed() * @front.curvature * @front.sine
  (front - @rear.curvature * @rear.sine - @spacing * (@turn_rate() * @turn_rate()))
    / @front.cosine()
}

spec fn Instant.turn_acceleration(self) -> F64 {
  front = @front_speed() * @front_speed() * @front.cosine() * @front.curvature
  (@front_acceleration() * @front.sine + front - @rear.cosine() * @rear.curvature) / @spacing
}

// A claim's floats are rounded too, so each bound is given a little room. The drift makes up for
// it.
spec fn is_within(x: F64, bound: F64, relative: F64, absolute: F64) -> Bool {
  x.abs() <= bound * (1.0 + relative) + absolute
}

// The wagon is within the motion's bounds at this instant, and those are finite.
pub spec fn Motion.allows(self, now: Instant) -> Bool {
  opaque
  now.rear.curvature.abs() <= @curvature <= 2000.0
    and 0.0 <= @turn_rate <= 2e6
    and is_within(now.turn_rate(), @turn_rate, 1e-14, 1e-55)
    and 0.0 <= @turn_acceleration <= 1e27
    and is_within(now.turn_acceleration(), @turn_acceleration, 1e-9, 1e-42)
}

// A point, and any one direction to measure its acceleration in. `along` and `left` give the
// point's place from the rear pivot, facing that way. `normal` is the part that way of the track's
// unit normal.
pub data Probe { along: F64, left: F64, normal: F64 }

pub spec fn Probe.is_within(self, reach: F64) -> Bool {
  @along.abs() <= reach and @left.abs() <= reach and @normal.abs() <= 1.0
}

pub spec fn Instant.body_acceleration(self, probe: Probe) -> F64 {
  @rear.curvature * probe.normal
    - @turn_acceleration() * probe.left
    - @turn_rate() * @turn_rate() * probe.along
}

// This is seen from the wagon, which turns, so it has a Coriolis term.
pub spec fn Instant.scenery_acceleration(self, probe: Probe) -> F64 {
  (2.0 * @turn_rate() - @rear.curvature) * probe.normal
    + @turn_acceleration() * probe.left
    - @turn_rate() * @turn_rate() * probe.along
}

// The stretch and the reach are up to 100 km.
pub spec fn Motion.is_in_range(self, reach: F64) -> Bool {
  0.0 <= @travel <= 1e8 and 0.0 <= reach <= 1e8
}

// Keeping up this acceleration for the whole stretch takes a point no farther from its chord.
pub spec fn Motion.sags_at_most(self, acceleration: F64, drift: F64) -> Bool {
  acceleration.abs() * (@travel * @travel) / 8.0 <= drift + 1e-17
}

spec fn Instant.is_limited(self, k: F64, sine: F64, cosine: F64) -> Bool {
  1e-4 <= @spacing <= 2e6
    and 0.0 <= k <= 2000.0
    and @is_on_track(k)
    and @rear.sine.abs() <= sine <= 1.0
    and @front.sine.abs() <= sine
    and 1e-3 <= cosine <= @rear.cosine() <= 1.0
    and cosine <= @front.cosine() <= 1.0
}

proof fn angles_are_bounded(now: Instant, spacing: Interval, k: F64, sine: F64, cosine: F64) {
  require now.is_possible(spacing, k)
  require identical(sine, k * (spacing.high / 2.0))
  require least_cosine(k, spacing.high) is some(found) and identical(found, cosine)
  claim now.is_limited(k, sine, cosine)
  claim 1e-4 <= spacing.low <= now.spacing <= spacing.high <= 2e6

  prove now.spacing / 2.0 <= spacing.high / 2.0
  prove k * (now.spacing / 2.0) <= sine

  cosine_is_bounded(now.rear, k, spacing.high, cosine)
  cosine_is_bounded(now.front, k, spacing.high, cosine)
}

proof fn cosine_is_bounded(footing: Footing, k: F64, chord: F64, least: F64) {
  require 0.0 <= k <= 2000.0,
    1e-4 <= chord <= 2e6,
    footing.sine.abs() <= k * (chord / 2.0) <= 0.999999
  require least_cosine(k, chord) is some(found) and identical(found, least)
  claim 1e-3 <= least <= footing.cosine() <= 1.0

  sine = exactly(k).times(exactly(chord / 2.0))
  prove k * (chord / 2.0) <= sine.high
  prove sine.high <= 0.9999991
  prove -1e-20 <= sine.low <= sine.high
  square_grows(footing.sine, sine.high)
  prove footing.sine * footing.sine <= sine.squared().high <= 0.9999985
  square = exactly(1.0).minus(sine.squared())
  prove 1.4e-6 <= square.low <= 1.0 - footing.sine * footing.sine <= 1.0
  root_is_bounded(square, 1.0 - footing.sine * footing.sine)
}

proof fn root_is_bounded(square: Interval, x: F64) {
  require 1.4e-6 <= square.low <= x <= 1.0, square.high >= 0.0
  claim 1e-3 <= square.sqrt().low <= x.sqrt() <= 1.0
}

proof fn square_grows(x: F64, bound: F64) {
  require x.abs() <= bound <= 1.0
  claim x * x <= bound * bound
}

proof fn speeds_are_bounded(now: Instant, k: F64, sine: F64, cosine: F64, v: F64, w: F64) {
  require now.is_limited(k, sine, cosine),
    identical(v, 1.0 / cosine),
    identical(w, (v + 1.0) * k / 2.0)
  claim 0.0 <= now.front_speed() <= v and 1.0 <= v <= 1001.0
  claim 0.0 <= w <= 2e6 and is_within(now.turn_rate(), w, 1e-14, 1e-55)

  turn_is_bounded(now.front_speed(), v, now.front.sine, now.rear.sine, k, now.spacing)
}

proof fn turn_is_bounded(speed: F64, v: F64, front: F64, rear: F64, k: F64, spacing: F64) {
  require 0.0 <= speed <= v <= 1001.0, 0.0 <= k <= 2000.0, 1e-4 <= spacing <= 2e6
  require front.abs() <= k * (spacing / 2.0), rear.abs() <= k * (spacing / 2.0)
  claim is_within((speed * front - rear) / spacing, (v + 1.0) * k / 2.0, 1e-14, 1e-55)
}

proof fn front_acceleration_is_bounded(
  now: Instant,
  longest: F64,
  k: F64,
  sine: F64,
  cosine: F64,
  v: F64,
  w: F64,
  a: F64,
) {
  require now.is_limited(k, sine, cosine), now.spacing <= longest <= 2e6
  require identical(v, 1.0 / cosine), 0.0 <= now.front_speed() <= v, 1.0 <= v <= 1001.0
  require 0.0 <= w <= 2e6, is_within(now.turn_rate(), w, 1e-14, 1e-55)
  require identical(a, v * (longest * (w * w) + (v * v + 1.0) * k * sine))
  claim 0.0 <= a <= 1e22 and is_within(now.front_acceleration(), a, 1e-11, 1e-47)

  front = now.front_speed() * now.front_speed() * now.front.curvature * now.front.sine
  rear = now.rear.curvature * now.rear.sine
  spin = now.spacing * (now.turn_rate() * now.turn_rate())
  pulls_are_bounded(now.front_speed(), v, now.front, now.rear, k, sine)
  spin_is_bounded(now.spacing, longest, now.turn_rate(), w)
  pulls_add_up(front, rear, spin, v, k, sine, longest * (w * w))
  total = longest * (w * w) + (v * v + 1.0) * k * sine
  slant_is_bounded(front - rear - spin, total, now.front.cosine(), cosine)
}

proof fn pulls_are_bounded(speed: F64, v: F64, front: Footing, rear: Footing, k: F64, sine: F64) {
  require 0.0 <= speed <= v <= 1001.0, k <= 2000.0, sine <= 1.0
  require front.curvature.abs() <= k, front.sine.abs() <= sine
  require rear.curvature.abs() <= k, rear.sine.abs() <= sine
  claim is_within(speed * speed * front.curvature * front.sine, v * v * k * sine, 1e-14, 1e-60)
  claim is_within(rear.curvature * rear.sine, k * sine, 1e-14, 1e-60)
}

proof fn spin_is_bounded(spacing: F64, longest: F64, turn_rate: F64, w: F64) {
  require 1e-4 <= spacing <= longest <= 2e6, 0.0 <= w <= 2e6, is_within(turn_rate, w, 1e-14, 1e-55)
  claim 0.0 <= longest * (w * w) <= 9e18
  claim is_within(spacing * (turn_rate * turn_rate), longest * (w * w), 1e-12, 1e-53)

  square_is_bounded(turn_rate, w)
}

proof fn square_is_bounded(turn_rate: F64, w: F64) {
  require 0.0 <= w <= 2e6, is_within(turn_rate, w, 1e-14, 1e-55)
  claim is_within(turn_rate * turn_rate, w * w, 1e-13, 1e-60)

  if w < 1e-35 {
    prove turn_rate.abs() <= 2e-35
  } else {
    prove turn_rate.abs() <= w * (1.0 + 2e-14)
  }
}

proof fn pulls_add_up(front: F64, rear: F64, spin: F64, v: F64, k: F64, sine: F64, most_spin: F64) {
  require 1.0 <= v <= 1001.0, 0.0 <= k <= 2000.0, 0.0 <= sine <= 1.0, 0.0 <= most_spin <= 9e18
  require is_within(front, v * v * k * sine, 1e-14, 1e-60), is_within(rear, k * sine, 1e-14, 1e-60)
  require is_within(spin, most_spin, 1e-12, 1e-53)

  spec total = most_spin + (v * v + 1.0) * k * sine
  claim is_within(front - rear - spin, total, 2e-12, 2e-53)
  claim 0.0 <= total <= 9.1e18
}

proof fn slant_is_bounded(x: F64, bound: F64, cosine: F64, least: F64) {
  require 0.0 <= bound <= 9.1e18, is_within(x, bound, 2e-12, 2e-53), 1e-3 <= least <= cosine <= 1.0
  claim is_within(x / cosine, 1.0 / least * bound, 1e-11, 1e-47)
  claim 0.0 <= 1.0 / least * bound <= 1e22

  prove 1.0 / cosine <= 1.0 / least
}

proof fn turn_acceleration_is_bounded(
  now: Instant,
  shortest: F64,
  k: F64,
  sine: F64,
  cosine: F64,
  v: F64,
  a: F64,
  b: F64,
) {
  require now.is_limited(k, sine, cosine), 1e-4 <= shortest <= now.spacing
  require 0.0 <= now.front_speed() <= v, 1.0 <= v <= 1001.0
  require 0.0 <= a <= 1e22, is_within(now.front_acceleration(), a, 1e-11, 1e-47)
  require identical(b, (a * sine + (v + 1.0) * k) / shortest)
  claim 0.0 <= b <= 1e27 and is_within(now.turn_acceleration(), b, 1e-9, 1e-42)

  surge = now.front_acceleration() * now.front.sine
  front = now.front_speed() * now.front_speed() * now.front.cosine() * now.front.curvature
  rear = now.rear.cosine() * now.rear.curvature
  surge_is_bounded(now.front_acceleration(), a, now.front.sine, sine)
  swerves_are_bounded(
    now.rear.cosine(),
    now.front.cosine(),
    now.rear.curvature,
    now.front.curvature,
    v,
    k,
  )
  swerves_add_up(surge, front, rear, a * sine, v, k)
  leverage_is_bounded(surge + front - rear, a * sine + (v + 1.0) * k, now.spacing, shortest)
}

proof fn surge_is_bounded(acceleration: F64, a: F64, front_sine: F64, sine: F64) {
  require 0.0 <= a <= 1e22,
    is_within(acceleration, a, 1e-11, 1e-47),
    front_sine.abs() <= sine <= 1.0
  claim is_within(acceleration * front_sine, a * sine, 2e-11, 2e-47)
  claim 0.0 <= a * sine <= 2e22
}

// Only one factor of v is needed, since t' cos β = cos α.
proof fn swerves_are_bounded(
  rear_cosine: F64,
  front_cosine: F64,
  rear: F64,
  front: F64,
  v: F64,
  k: F64,
) {
  require 1e-3 <= rear_cosine <= 1.0, 1e-3 <= front_cosine <= 1.0
  require rear_cosine / front_cosine <= v <= 1001.0, rear.abs() <= k, front.abs() <= k <= 2000.0

  spec speed = rear_cosine / front_cosine
  claim is_within(speed * speed * front_cosine * front, v * k, 1e-13, 1e-50)
  claim is_within(rear_cosine * rear, k, 1e-13, 1e-60)
}

proof fn swerves_add_up(surge: F64, front: F64, rear: F64, most_surge: F64, v: F64, k: F64) {
  require 0.0 <= most_surge <= 2e22, 1.0 <= v <= 1001.0, 0.0 <= k <= 2000.0
  require is_within(surge, most_surge, 2e-11, 2e-47)
  require is_within(front, v * k, 1e-13, 1e-50), is_within(rear, k, 1e-13, 1e-60)
  claim is_within(surge + front - rear, most_surge + (v + 1.0) * k, 1e-10, 3e-47)
  claim 0.0 <= most_surge + (v + 1.0) * k <= 3e22
}

proof fn leverage_is_bounded(x: F64, bound: F64, spacing: F64, shortest: F64) {
  require 0.0 <= bound <= 3e22,
    1e-4 <= shortest <= spacing <= 2e6,
    is_within(x, bound, 1e-10, 3e-47)
  claim is_within(x / spacing, bound / shortest, 1e-9, 1e-42)
  claim 0.0 <= bound / shortest <= 1e27

  prove is_within(x / spacing, bound / spacing, 5e-10, 5e-43)
}

proof fn body_sag_is_bounded(motion: Motion, reach: F64, now: Instant, probe: Probe) {
  spec most = motion.curvature + reach * motion.swing()
  claim if motion.allows(now) and motion.is_in_range(reach) and probe.is_within(reach) {
    motion.sags_at_most(now.body_acceleration(probe), motion.drift(most))
  }

  if motion.allows(now) and motion.is_in_range(reach) and probe.is_within(reach) {
    spin = now.turn_rate() * now.turn_rate()
    square_is_bounded(now.turn_rate(), motion.turn_rate)
    swing_is_bounded(motion, reach, probe, now.turn_acceleration(), spin)
    parts_add_up(
      now.rear.curvature * probe.normal,
      motion.curvature,
      now.turn_acceleration() * probe.left,
      spin * probe.along,
      reach * motion.swing(),
    )
    sag_is_bounded(motion, now.body_acceleration(probe), most)
  }
}

proof fn scenery_sag_is_bounded(motion: Motion, reach: F64, now: Instant, probe: Probe) {
  spec farthest = reach + motion.travel
  spec most_push = motion.curvature + 2.0 * motion.turn_rate
  spec most = most_push + farthest * motion.swing()
  claim if motion.allows(now) and motion.is_in_range(reach) and probe.is_within(farthest) {
    motion.sags_at_most(now.scenery_acceleration(probe), motion.drift(most))
  }

  if motion.allows(now) and motion.is_in_range(reach) and probe.is_within(farthest) {
    spin = now.turn_rate() * now.turn_rate()
    push = (2.0 * now.turn_rate() - now.rear.curvature) * probe.normal
    square_is_bounded(now.turn_rate(), motion.turn_rate)
    pushes_are_bounded(motion, now.rear.curvature, now.turn_rate(), probe.normal)
    swing_is_bounded(motion, farthest, probe, now.turn_acceleration(), spin)
    parts_add_up(
      push,
      most_push,
      now.turn_acceleration() * probe.left,
      spin * probe.along,
      farthest * motion.swing(),
    )
    sag_is_bounded(motion, now.scenery_acceleration(probe), most)
  }
}

proof fn pushes_are_bounded(motion: Motion, curvature: F64, turn_rate: F64, normal: F64) {
  require curvature.abs() <= motion.curvature <= 2000.0, normal.abs() <= 1.0
  require 0.0 <= motion.turn_rate <= 2e6, is_within(turn_rate, motion.turn_rate, 1e-14, 1e-55)

  spec most = motion.curvature + 2.0 * motion.turn_rate
  claim is_within((2.0 * turn_rate - curvature) * normal, most, 1e-12, 1e-50)
  claim 0.0 <= most <= 1e7
}

proof fn swing_is_bounded(motion: Motion, reach: F64, probe: Probe, swerve: F64, spin: F64) {
  require 0.0 <= reach <= 3e8, probe.is_within(reach)
  require 0.0 <= motion.turn_acceleration <= 1e27, 0.0 <= motion.turn_rate <= 2e6
  require is_within(swerve, motion.turn_acceleration, 1e-9, 1e-42)
  require is_within(spin, motion.turn_rate * motion.turn_rate, 1e-13, 1e-60)

  spec most = reach * motion.swing()
  claim is_within((swerve * probe.left).abs() + (spin * probe.along).abs(), most, 1e-8, 2e-33)
  claim 0.0 <= most <= 1e36
  claim (swerve * probe.left).abs() <= 1e37 and (spin * probe.along).abs() <= 1e37

  arm_is_bounded(swerve, motion.turn_acceleration, probe.left, reach)
  arm_is_bounded(spin, motion.turn_rate * motion.turn_rate, probe.along, reach)
  prove is_within(
    reach * motion.turn_acceleration + reach * (motion.turn_rate * motion.turn_rate),
    most,
    1e-14,
    1e-50,
  )
}

proof fn arm_is_bounded(x: F64, bound: F64, arm: F64, reach: F64) {
  require 0.0 <= bound <= 1e27, is_within(x, bound, 1e-9, 1e-42), arm.abs() <= reach <= 3e8
  claim is_within(x * arm, reach * bound, 2e-9, 5e-34)
}

proof fn parts_add_up(push: F64, most_push: F64, swerve: F64, spin: F64, most_swing: F64) {
  require 0.0 <= most_push <= 1e7, is_within(push, most_push, 1e-12, 1e-50)
  require 0.0 <= most_swing <= 1e36, is_within(swerve.abs() + spin.abs(), most_swing, 1e-8, 2e-33)
  require swerve.abs() <= 1e37, spin.abs() <= 1e37
  claim is_within(push - swerve - spin, most_push + most_swing, 1e-7, 3e-33)
  claim is_within(push + swerve - spin, most_push + most_swing, 1e-7, 3e-33)
  claim 0.0 <= most_push + most_swing <= 2e36

  total = push.abs() + (swerve.abs() + spin.abs())
  prove is_within(push + swerve - spin, total, 1e-14, 1e-50) by { cases push + swerve >= 0.0 }
  prove is_within(push - swerve - spin, total, 1e-14, 1e-50) by { cases push - swerve >= 0.0 }
}

proof fn sag_is_bounded(motion: Motion, acceleration: F64, most: F64) {
  require 0.0 <= motion.travel <= 1e8,
    0.0 <= most <= 2e36,
    is_within(acceleration, most, 1e-7, 3e-33)
  claim motion.sags_at_most(acceleration, motion.drift(most))
}
