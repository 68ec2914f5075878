// Counts how far the fingers have twisted, whole turns included, so that it doesn't flip from pi to
// -pi, and says how much of that turns the view.
//
// A frame's moves arrive one at a time. Partway through a fast swipe's, one finger can seem to have
// passed another, and counting on from that angle could add a turn that was never made. But of as
// many moves in a row as there are fingers, one is the last of its frame. So the count only goes on
// from an angle that all of those agree with.

import math { pi }
import ./limits as limiting {
  Limits, RotationLimit, allows_rotation, nearest_rotation, within_half_turn,
}

// Angles agree if they're less than this far apart.
const agreement = pi / 2.0

// Fingers never spread along a perfect line, so this much of a twist is ignored.
const wobble = F64(5).to_radians()

// After that the view turns a little faster than the fingers, until it has caught up with them.
const caught_up = F64(30).to_radians()
const catch_up_rate = caught_up / (caught_up - wobble)

pub data Twist {
  angle: F64 = 0.0,
  agreed: F64 = 0.0,
  recent: List<F64> = [],  // The angle after each of the latest moves.
}

// `direction` is the fingers' turn since they took their grip, give or take whole turns.
pub fn Twist.follow(edit self, direction: F64, finger_count: Size) {
  angle = @agreed + within_half_turn(direction - @agreed)
  @angle = angle
  @recent.push(angle)
  if @recent.size < finger_count { return }
  if @recent.all(other => (other - angle).abs() < agreement) { @agreed = angle }
  _ = @recent.remove(0)
}

// How far to turn the view. It has no steps, since a tremor across one would make the picture leap.
pub fn Twist.turn(self) -> F64 {
  claim is_fair_turn(result, @angle)
  claim if @angle.abs() >= pi / 6.0 { result == @angle }

  size = @angle.abs()
  if size < wobble { return 0.0 }
  if size >= caught_up { return @angle }

  // The `min` only takes off rounding.
  part = min((size - wobble) * catch_up_rate, size)
  if @angle < 0.0 { -part } else { part }
}

// The turn is none for a twist of under 5 degrees, and never goes farther or the other way.
pub spec fn is_fair_turn(turn: F64, twist: F64) -> Bool {
  (if twist.abs() < pi / 36.0 { turn == 0.0 })
    and (if twist >= 0.0 { 0.0 <= turn <= twist })
    and (if twist <= 0.0 { twist <= turn <= 0.0 })
}

// A twist of under 5 degrees leaves the rotation as it was, and none takes it farther than the
// fingers went, or the other way. This leaves out a free rotation that may have wrapped around.
pub spec fn follows_twist(before: F64, after: F64, twist: F64, limit: RotationLimit) -> Bool {
  opaque

  whole = before + twist
  (limit is :free and before.abs() > pi)
    or ((if twist.abs() < pi / 36.0 { after == before })
      and (if limit is not :free or whole.abs() <= pi {
        (if twist >= 0.0 { before <= after <= whole })
          and (if twist <= 0.0 { whole <= after <= before })
      }))
}

pub proof fn limits_keep_turn_fair(limits: Limits, before: F64, turn: F64, twist: F64) {
  require limits.is_valid(), allows_rotation(limits, before), is_fair_turn(turn, twist)
  require not (before + turn).is_nan()
  claim follows_twist(before, nearest_rotation(limits, before + turn), twist, limits.rotation)
}
