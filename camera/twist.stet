// Counts how far the fingers have twisted, whole turns included, so that it doesn't flip from pi to
// -pi, and says how much of that turns the view.
//
// A frame's moves arrive one at a time. Partway through a fast swipe's, one finger can seem to have
// passed another, and counting on from that angle could add a turn that was never made. But of as
// many moves in a row as there are fingers, one is the last of its frame. So the count only goes on
// from an angle that all of those agree with.

import math { pi }
import ./limits { within_half_turn }

// Angles agree if they're less than this far apart.
const agreement = pi / 2.0

// Fingers never spread along a perfect line, so this much of a twist is ignored.
const wobble = F64(5).to_radians()

// After that the view turns this much faster than the fingers, until it catches up at 30 degrees.
const catch_up_rate = 1.2

pub data Twist {
  angle: F64 = 0.0,
  agreed: F64 = 0.0,
  recent: List<F64> = [],  // The angle after each of the latest moves.
}

// `direction` is the fingers' turn since they took their grip, give or take whole turns.
pub fn Twist.follow(edit self, direction: F64, finger_count: Size) {
  angle = @agreed + within_half_turn(direction - @agreed)
  @angle = angle
  @recent.push(angle)
  if @recent.size < finger_count { return }
  if @recent.all(other => (other - angle).abs() < agreement) { @agreed = angle }
  _ = @recent.remove(0)
}

// How far to turn the view. It has no steps, since a tremor across one would make the picture leap.
pub fn Twist.turn(self) -> F64 {
  size = @angle.abs()
  if size < wobble { return 0.0 }
  min((size - wobble) * catch_up_rate, size) * @angle.sign()
}
