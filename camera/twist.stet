// Counts how far the fingers have twisted, whole turns included, so that it doesn't flip from pi to
// -pi, and says how much of that turns the view.
//
// The twist is that of the line between the first two fingers to go down. An angle that was fitted
// to all of them would flip when one passed between the others.
//
// A frame's moves arrive one at a time. Partway through a fast swipe's, one finger can seem to have
// passed the other, and counting on from that angle could add a turn that was never made. But of
// two moves in a row, one is the last of its frame. So the count only goes on from an angle that
// both agree with.

import math { pi }
import ./hand { Hand, Pair, Parting, has_direction }
import ./limits as limiting {
  Limits, RotationLimit, allows_rotation, nearest_rotation, within_half_turn,
}

// Angles agree if they're less than this far apart.
const agreement = pi / 2.0

// Fingers never spread along a perfect line, so this much of a twist is ignored.
const wobble = F64(5).to_radians()

// After that the view turns a little faster than the fingers, until it has caught up with them.
const caught_up = F64(30).to_radians()
const catch_up_rate = caught_up / (caught_up - wobble)

pub type Twist {
  pub readonly start: F64,  // The view's rotation when the twist began.

  // A twist that began on one spot has no pair, and is started again once the fingers have parted.
  pair: Pair?,
  pub readonly parting: Parting = Parting(),

  pub readonly angle: F64 = 0.0,
  agreed: F64 = 0.0,
  previous: F64? = none,
}

// Measures from where the fingers are now, and from a rotation of `start`.
pub fn Twist.new(start: F64, hand: Hand) -> Twist {
  claim result.is_fresh(start)

  Twist { start, pair: hand.oldest_pair() }
}

pub spec fn Twist.is_fresh(self, rotation: F64) -> Bool {
  identical(@start, rotation) and @angle == 0.0
}

// One of the fingers has just moved.
pub fn Twist.note_move(edit self, id: Int, hand: Hand) {
  claim identical(@start, old @start)

  pair = @pair else return @parting.note_move(id, are_apart: hand.has_pair())
  if id != pair.first and id != pair.second { return }
  line = hand.fingers[pair.second].now - hand.fingers[pair.first].now
  if has_direction(line) { @count(pair.line.cross(line).atan2(pair.line.dot(line))) }
}

// `direction` is the pair's turn, give or take whole turns.
fn Twist.count(edit self, direction: F64) {
  @angle = @agreed + within_half_turn(direction - @agreed)
  if @previous is some(other) and (other - @angle).abs() < agreement { @agreed = @angle }
  @previous = @angle
}

// How far to turn the view. It has no steps, since a tremor across one would make the picture leap.
pub fn Twist.turn(self) -> F64 {
  claim is_fair_turn(result, @angle)
  claim if @angle.abs() >= pi / 6.0 { result == @angle }

  size = @angle.abs()
  if size < wobble { return 0.0 }
  if size >= caught_up { return @angle }

  // The `min` only takes off rounding.
  part = min((size - wobble) * catch_up_rate, size)
  if @angle < 0.0 { -part } else { part }
}

// The turn is none for a twist of under 5 degrees, and never goes farther or the other way.
pub spec fn is_fair_turn(turn: F64, twist: F64) -> Bool {
  (if twist.abs() < pi / 36.0 { turn == 0.0 })
    and (if twist >= 0.0 { 0.0 <= turn <= twist })
    and (if twist <= 0.0 { twist <= turn <= 0.0 })
}

// A twist of under 5 degrees leaves the rotation as it was, and none takes it farther than the
// fingers went, or the other way. This leaves out a free rotation that may have wrapped around.
pub spec fn follows_twist(before: F64, after: F64, twist: F64, limit: RotationLimit) -> Bool {
  opaque

  whole = before + twist
  (if twist.abs() < pi / 36.0 { after == before })
    and (if limit is not :free or whole.abs() <= pi {
      (if twist >= 0.0 { before <= after <= whole })
        and (if twist <= 0.0 { whole <= after <= before })
    })
}

pub proof fn limits_keep_turn_fair(limits: Limits, before: F64, turn: F64, twist: F64) {
  require limits.is_valid(), allows_rotation(limits, before), is_fair_turn(turn, twist)
  require not (before + turn).is_nan()
  claim follows_twist(before, nearest_rotation(limits, before + turn), twist, limits.rotation)
}
