// The caller's limits on scale and rotation, their preset zoom levels, and how fast a glide slows.

import math { pi, tau }
import ./geometry { is_in_range, largest_number }

// Angles are in radians. With `free`, the view's rotation is kept from -pi to pi.
pub type RotationLimit = locked | between(F64, F64) | free

pub data Limits {
  min_scale: F64 = 1.0 / 64.0,
  max_scale: F64 = 64.0,
  rotation: RotationLimit = :locked,

  // The scales that a step can land on, in any order. A step to one outside the limits stops at the
  // limit.
  zoom_levels: List<F64> = powers_of_two,

  // How many pixels a second a glide slows by in each second, from 100 to 100,000.
  deceleration: F64 = 2000.0,
}

// These run across every scale that a limit can have.
const powers_of_two: List<F64> = List.filled_by(159, i => F64(1).ldexp(i - 79))

// This isn't written as 1 / largest_number, which rounds to a little more.
const smallest_scale = 1e-24

pub fn is_scale(number: F64) -> Bool { smallest_scale <= number <= largest_number }

pub fn is_deceleration(number: F64) -> Bool { 100.0 <= number <= 100_000.0 }

pub fn Limits.is_valid(self) -> Bool {
  is_scale(@min_scale)
    and is_scale(@max_scale)
    and @min_scale <= @max_scale
    and @zoom_levels.all(level => is_scale(level))
    and is_deceleration(@deceleration)
    and match @rotation {
      :between(low, high) => is_in_range(low) and is_in_range(high) and low <= high
      :locked | :free => true
    }
}

pub spec fn allows_scale(limits: Limits, scale: F64) -> Bool {
  limits.min_scale <= scale <= limits.max_scale
}

pub spec fn allows_rotation(limits: Limits, angle: F64) -> Bool {
  match limits.rotation {
    :locked => identical(angle, 0.0)
    :between(low, high) => low <= angle <= high
    :free => angle.abs() <= pi
  }
}

pub fn nearest_scale(limits: Limits, scale: F64) -> F64 {
  require not scale.is_nan()
  claim if limits.is_valid() { allows_scale(limits, result) }
  claim if allows_scale(limits, scale) { result == scale }

  scale.clamp(limits.min_scale, limits.max_scale)
}

pub fn nearest_rotation(limits: Limits, angle: F64) -> F64 {
  require not angle.is_nan()
  claim if limits.is_valid() { allows_rotation(limits, result) }
  claim if allows_rotation(limits, angle) { identical(result, angle) }

  match limits.rotation {
    :locked => 0.0
    :between(low, high) => angle.clamp(low, high)
    :free => within_half_turn(angle)
  }
}

// The prover knows nothing about `floor_mod`, so this is tested as each one is made.
pub type HalfTurn = F64 where it.abs() <= pi

// The same direction, as an angle from -pi to pi. One that's there already isn't even rounded.
pub fn within_half_turn(angle: F64) -> HalfTurn {
  if angle.abs() <= pi { angle } else { (angle + pi).floor_mod(tau) - pi }
}
