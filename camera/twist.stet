// Counts how far the fingers have twisted, whole turns included, so that it doesn't flip from pi to
// -pi, and says how much of that turns the view.
//
// The twist is that of the line between the first two fingers to go down. An angle that was fitted
// to all of them would flip when one passed between the others.
//
// A frame's moves arrive one at a time. Partway through a fast swipe's, one finger can seem to have
// passed the other, and counting on from that angle could add a turn that was never made. But of
// two moves in a row, one is the last of its frame. So the count only goes on from an angle that
// both agree with.

import math { pi }
import ./geometry { Point }
import ./limits as limiting {
  Limits, RotationLimit, allows_rotation, nearest_rotation, within_half_turn,
}

// Angles agree if they're less than this far apart.
const agreement = pi / 2.0

// Fingers never spread along a perfect line, so this much of a twist is ignored.
const wobble = F64(5).to_radians()

// After that the view turns a little faster than the fingers, until it has caught up with them.
const caught_up = F64(30).to_radians()
const catch_up_rate = caught_up / (caught_up - wobble)

// The direction between fingers that are fewer pixels apart than this is noise.
const least_gap = 2.0

// The two fingers that twist, and the line that they began with.
data Pair { first: Int, second: Int, line: Point }

pub type Twist {
  pub readonly start: F64,           // The view's rotation when the twist began.
  fingers: Map<Int, Point> = Map(),  // In the order that they went down.

  // There's no pair while the fingers are on one spot. `parted` then has those whose moves have
  // since left them apart.
  pair: Pair? = none,
  parted: Set<Int> = Set(),

  pub readonly angle: F64 = 0.0,
  agreed: F64 = 0.0,
  previous: F64? = none,
}

pub fn Twist.new(start: F64) -> Twist { Twist { start } }

// A finger that's already down becomes the newest.
pub fn Twist.add(edit self, id: Int, at: Point, rotation: F64) {
  @fingers.retain((other, _) => other != id)
  @fingers[id] = at
  @restart(rotation)
}

pub fn Twist.remove(edit self, id: Int, rotation: F64) {
  @fingers.retain((other, _) => other != id)
  @restart(rotation)
}

// Measures from where the fingers are now, and from a rotation of `start`.
pub fn Twist.restart(edit self, start: F64) {
  claim @is_fresh(start)

  self = Twist { start, pair: @first_pair(), fingers: @fingers }
}

pub spec fn Twist.is_fresh(self, rotation: F64) -> Bool {
  identical(@start, rotation) and @angle == 0.0
}

// The first finger, and the next that isn't on its spot.
fn Twist.first_pair(self) -> Pair? {
  if @fingers.is_empty() { return none }
  for second, at in @fingers {
    line = at - @fingers.value_at(0)
    if line.length() >= least_gap { return Pair { first: @fingers.key_at(0), second, line } }
  }

  none
}

// Moves a finger that's down. Fingers on one spot have parted if they're still apart when one of
// them moves again.
pub fn Twist.follow(edit self, id: Int, at: Point) {
  claim identical(@start, old @start)

  if @parted.has(id) { @restart(@start) }
  @fingers[id] = at
  pair = @pair else {
    if @first_pair() is none { @parted.clear() } else { @parted.add(id) }
    return
  }

  if id != pair.first and id != pair.second { return }
  line = @fingers[pair.second] - @fingers[pair.first]
  if line.length() >= least_gap { @count(pair.line.cross(line).atan2(pair.line.dot(line))) }
}

// `direction` is the pair's turn, give or take whole turns.
fn Twist.count(edit self, direction: F64) {
  @angle = @agreed + within_half_turn(direction - @agreed)
  if @previous is some(other) and (other - @angle).abs() < agreement { @agreed = @angle }
  @previous = @angle
}

// How far to turn the view. It has no steps, since a tremor across one would make the picture leap.
pub fn Twist.turn(self) -> F64 {
  claim is_fair_turn(result, @angle)
  claim if @angle.abs() >= pi / 6.0 { result == @angle }

  size = @angle.abs()
  if size < wobble { return 0.0 }
  if size >= caught_up { return @angle }

  // The `min` only takes off rounding.
  part = min((size - wobble) * catch_up_rate, size)
  if @angle < 0.0 { -part } else { part }
}

// The turn is none for a twist of under 5 degrees, and never goes farther or the other way.
pub spec fn is_fair_turn(turn: F64, twist: F64) -> Bool {
  (if twist.abs() < pi / 36.0 { turn == 0.0 })
    and (if twist >= 0.0 { 0.0 <= turn <= twist })
    and (if twist <= 0.0 { twist <= turn <= 0.0 })
}

// A twist of under 5 degrees leaves the rotation as it was, and none takes it farther than the
// fingers went, or the other way. This leaves out a free rotation that may have wrapped around.
pub spec fn follows_twist(before: F64, after: F64, twist: F64, limit: RotationLimit) -> Bool {
  opaque

  whole = before + twist
  (if twist.abs() < pi / 36.0 { after == before })
    and (if limit is not :free or whole.abs() <= pi {
      (if twist >= 0.0 { before <= after <= whole })
        and (if twist <= 0.0 { whole <= after <= before })
    })
}

pub proof fn limits_keep_turn_fair(limits: Limits, before: F64, turn: F64, twist: F64) {
  require limits.is_valid(), allows_rotation(limits, before), is_fair_turn(turn, twist)
  require not (before + turn).is_nan()
  claim follows_twist(before, nearest_rotation(limits, before + turn), twist, limits.rotation)
}
